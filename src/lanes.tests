import ./spread { spread }

const width = 1600

// The dots are in order of bearing, and at least 40 below the top, as they are on a signboard.
fn leaders_to(dots: [(Int, Int)]) -> List<Leader> {
  entries = spread(dots.map(dot => dot.0), pitch, width)
  lanes = List.filled_by(dots.size, i => Lane {
    top: Point { x: entries[i], y: 0 },
    dot: Point { x: dots[i].0, y: dots[i].1 },
  })

  routes = route(lanes, -2 * pitch, width + 2 * pitch)
  List.filled_by(lanes.size, i => lanes[i].leader(routes[i]))
}

// Each column that's near an edge, and one that isn't, for the first of some dots this far apart.
fn each_column(span: Int) -> Int {
  inset = each(each(0..50), 700)
  each(inset, width - 1 - span - inset)
}

test "every pair with room for a dot between them is clear" {
  across = each(0..34)
  x = each_column(across)
  for down in 0..40 {
    if across * across + down * down < 16 * 16 { continue }
    for y in [40, 400] {
      expect ink.find_clash(leaders_to([(x, y), (x + across, y + down)])) is none
      expect ink.find_clash(leaders_to([(x, y + down), (x + across, y)])) is none
    }
  }
}

test "every stack of three is clear, in any order, even if rounding puts it in two columns" {
  (second, third) = each((0, 0), (0, 1), (1, 1))
  x = each_column(third)
  for high in [40, 400] {
    for upper_gap in [16, 17, 25, 300] {
      for lower_gap in [16, 17, 25, 300] {
        rows = [high, high + upper_gap, high + upper_gap + lower_gap]
        for (a, b, c) in [(0, 1, 2), (0, 2, 1), (1, 0, 2), (1, 2, 0), (2, 0, 1), (2, 1, 0)] {
          dots = [(x, rows[a]), (x + second, rows[b]), (x + third, rows[c])]
          expect ink.find_clash(leaders_to(dots)) is none
        }
      }
    }
  }
}

test "a crowd elsewhere doesn't spoil a stack" {
  leaders = leaders_to([(800, 90), (800, 70), (800, 50), (880, 50), (880, 52), (881, 50)])
  expect ink.find_clash(leaders[..4]) is none and ink.find_clash(leaders[3..]) is not none
}

test "a leader doesn't graze a dot when there's room to keep off it" {
  // Straight down from its entry at 16, the first would pass the second's dot at 5.
  expect ink.find_clash(leaders_to([(10, 130), (21, 50)]), breathing_room) is none
}

test "leaders close up to stay on the board" {
  leaders = leaders_to([(0, 200), (0, 150), (0, 100), (0, 50)])
  expect ink.find_clash(leaders) is none and leaders[0].map(point => point.x).min() == -30
}
