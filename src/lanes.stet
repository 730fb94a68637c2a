// Finds each leader a way down the signboard's picture that keeps off the other summits' dots.
import ./ink { Leader, Point }

// The least gap between leaders where they enter the picture.
pub const pitch = 16

// Leaders that are closer than this for long look like one.
const tight_pitch = 10

// How far above its dot a leader usually turns in.
const turn_height = 20

// Paper that should show between one summit's ink and another's, if there's room.
const breathing_room = 3

// A leader enters the picture at `top`, and has to end at `dot`.
pub data Lane { top: Point, dot: Point }

// Where a leader bends between those two.
pub type Bends = List<Point>

pub fn Lane.leader(self, bends: [Point]) -> Leader { [@top] + bends + [@dot] }

// The lanes are in order from left to right. No leader goes beyond `left` or `right`.
pub fn route(lanes: [Lane], left: Int, right: Int) -> List<Bends> {
  claim result.size == lanes.size

  var routes = List<Bends>()
  for end in 1..=lanes.size {
    if not ends_group(lanes, end) { continue }
    routes.append(route_group(lanes[routes.size..end], left, right))
  }

  routes
}

// Whether the leaders before `end` stay away from the rest, however they push each other aside.
fn ends_group(lanes: [Lane], end: Size) -> Bool {
  if end == lanes.size { return true }

  // With the room that they need taken out, the two sides only have to be in order.
  reaches = List.filled_by(lanes.size, i => {
    (entry, dot) = (lanes[i].top.x - i * pitch, lanes[i].dot.x - i * pitch)
    if i < end { max(entry, dot) } else { min(entry, dot) }
  })

  rightmost = reaches[..end].max() else return true
  reaches[end..].all(reach => rightmost <= reach)
}

// Takes the plainest layout that's clear. If none is, the leaders at least stay in their lanes.
fn route_group(lanes: [Lane], left: Int, right: Int) -> List<Bends> {
  claim result.size == lanes.size

  plain: List<Bends> = lanes.map(lane => [Point { x: lane.top.x, y: lane.dot.y - turn_height }])
  layouts = [plain, swerving(lanes, pitch), swerving(lanes, tight_pitch)]
  for gap in [breathing_room, 0] {
    for layout in layouts {
      if not layout.all(bends => bends.all(bend => left <= bend.x <= right)) { continue }
      leaders = List.filled_by(lanes.size, i => lanes[i].leader(layout[i]))
      if ink.find_clash(leaders, gap) is none { return layout }
    }
  }

  plain
}

// Goes down from dot to dot. As each leader slants in to its own, it pushes aside those that have
// farther to go, so they stay in order and `spacing` apart.
fn swerving(lanes: [Lane], spacing: Int) -> List<Bends> {
  claim result.size == lanes.size

  var routes = List.filled(lanes.size, List<Point>())
  var unfinished = List.filled_by(lanes.size, i => i), row: Int? = none
  for next in unfinished.sorted_by(i => lanes[i].dot.y) {
    dot = lanes[next].dot
    place = unfinished.find(next) else panic("each leader ends once")
    for other_place, i in unfinished {
      last = routes[i].last() else lanes[i].top
      limit = dot.x + (other_place - place) * spacing
      x = if i < next { min(last.x, limit) } else if i > next { max(last.x, limit) } else { dot.x }
      if x == last.x { continue }

      if row is some(y) and y > last.y { routes[i].push(Point { x: last.x, y }) }
      if i != next { routes[i].push(Point { x, y: dot.y }) }
    }

    _ = unfinished.remove(place)
    row = dot.y
  }

  routes
}
