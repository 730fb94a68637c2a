import random
import ./board_layout { margin, name_size }
import ./compass { Arc }
import ./helpers {
  add_line, add_named_peak, add_peak, at, bearing_of, board_of, elevation_of, is_in_column,
  scattered, spot_at, survey_of, view_of,
}
import ./sample
import ./survey { Names }
import ./svg_reader {
  all_but_land, attribute, captions, content, dots_of, elements, has_roof_color, number, points_of,
  sky, summit_groups,
}
import ./space

test "the terrace's board names just what it sees, from west of north to east of it" {
  source = board_of(sample.ghorepani())
  expect captions(source) == [
    "धौलागिरी | Dhaulagiri | 8,167 m",
    "टुकुचे | Tukuche | 6,920 m",
    "नीलगिरि | Nilgiri | 7,061 m",
    "अन्नपूर्ण | Annapurna I | 8,091 m",
    "अन्नपूर्ण दक्षिण | Annapurna South | 7,219 m",
    "हिउँचुली | Hiunchuli | 6,441 m",
  ]
  expect not source.contains("Fishtail") and board_of(sample.ghorepani(), 1).contains("Fishtail")
}

test "a leader ends at its summit's bearing" {
  // 45° is seven eighths of the way from 300° to 60°.
  expect board_of(survey_of([add_peak("A", at(9001, 9000, 5000))]))
    .contains("<circle cx=\"{margin + 1400}\"")
}

test "a name can't add markup" {
  source = board_of(survey_of([add_peak("<b>&", at(0, 9000, 5000))]))
  expect captions(source) == ["&lt;b&gt;&amp; Himal | Mount &lt;b&gt;&amp; | 5,000 m"]
}

test "a board holds any number of summits" {
  count = each(0, 1, 40)
  map = survey_of(List.filled_by(count, i => add_peak("{i}", at(i - 20, 9000, 5000))))
  expect captions(board_of(map)) == List.filled_by(count, i => "{i} Himal | Mount {i} | 5,000 m")
}

test "names run from left to right, and each one's leader ends on its own summit" (
  seed: u64,
  arc: Arc,
) {
  map = scattered(seed, arc)
  view = view_of(map)
  (source, picture) = (Board.new(map, view).svg, BoardLayout.new(map.title, view).picture)
  (left, width) = (number(sky(source), "x"), number(sky(source), "width"))
  groups = summit_groups(source)
  expect groups.size == view.labels.size and source.count("Mount") == view.labels.size

  var last_x = left
  for i, group in groups {
    (peak, texts) = (view.labels[i].peak, elements(group, "text"))
    expect texts[..2].map(content) == [peak.names.local, peak.names.visitor]
    x = number(texts[0], "x")
    expect last_x < x < left + width and texts.all(text => number(text, "x") == x)
    last_x = x

    (leader, dot) = (points_of(elements(group, "polyline")[0]), elements(group, "circle")[0])
    (dot_x, dot_y) = (number(dot, "cx"), number(dot, "cy"))
    expect leader[0].0 == F64(x) and 0.0 < leader[0].1 - F64(number(texts[2], "y")) < 20.0
    expect leader.last() == (F64(dot_x), F64(dot_y))
    expect is_in_column(bearing_of(peak.spot), arc, dot_x - left, width)
    expect (F64(dot_y) - picture.y(elevation_of(peak.spot))).abs() < 1.0
  }
}

test "a single name is written once, right above its height and its leader" {
  spot = at(0, 9000, 5000)
  one = board_of(survey_of([add_named_peak("Lhotse", "Lhotse", spot)]))
  two = board_of(survey_of([add_named_peak("ल्होत्से", "Lhotse", spot)]))
  expect captions(one) == ["Lhotse | 5,000 m"]
  expect elements(one, "polyline") == elements(two, "polyline")
  expect elements(one, "text")[2..4].map(text => number(text, "y"))
    == elements(two, "text")[3..5].map(text => number(text, "y"))
}

test "each dot is on a painted summit" {
  source = board_of(sample.ghorepani(), each(0, 1))
  outlines = elements(source, "polygon").flat_map(points_of)
  for (x, y) in dots_of(source) {
    expect outlines.any(point => point.0 == x and (point.1 - y).abs() < 2.0)
  }
}

test "a higher summit is drawn higher, and stretched by no more than two" {
  (low, high) = (at(-3000, 9000, 2500), at(3000, 9000, 3500))
  source = board_of(survey_of([add_peak("Low", low), add_peak("High", high)]))
  dots = dots_of(source).map(dot => dot.1)
  true_scale = (elevation_of(high) - elevation_of(low)) * F64(number(sky(source), "width")) / 120.0
  expect true_scale <= dots[0] - dots[1] <= 2.0 * true_scale + 1.0
}

test "the compass scale reads true across north" {
  source = board_of(survey_of([], Arc { facing: 10, width: 80 }))
  marks = elements(source, "text")[2..].map(text => "{content(text)} {number(text, "x") - margin}")
  expect marks == ["330° 0", "345° 300", "N 600", "15° 900", "30° 1200", "NE 1500"]
}

test "the board grows to hold either name in full" {
  long = "Himal".repeat(40)
  var map = survey_of([add_peak("A", at(0, 9000, 5000))])
  map.apply(
    :rename_peak(0, each(Names { local: long, visitor: "A" }, Names { local: "A", visitor: long }))
  )
  source = board_of(map)
  expect source.contains(">{long}<") and number(sky(source), "width") > long.size * name_size / 2
}

// Whether two leaders come down the picture so close together that they'd look like one.
fn has_merged_leaders(source: Str) -> Bool {
  var stretches = List<(F64, F64, F64)>()
  for leader in elements(source, "polyline").map(points_of) {
    others = stretches.size
    for i in 1..leader.size {
      (x, top, bottom) = (leader[i].0, leader[i - 1].1, leader[i].1)
      if leader[i - 1].0 != x { continue }
      for (other_x, other_top, other_bottom) in stretches[..others] {
        if (x - other_x).abs() < 10.0 and top < other_bottom and other_top < bottom { return true }
      }

      stretches.push((x, top, bottom))
    }
  }

  false
}

test "a summit that shows above another has a leader of its own" {
  source =
    board_of(survey_of([add_peak("Near", at(0, 6000, 2500)), add_peak("Far", at(0, 30_000, 7500))]))
  expect captions(source).size == 2 and not has_merged_leaders(source)
}

type Asides = List<i8> where it.size <= 12

test "however summits crowd, no two leaders run together" (asides: Asides) {
  // Each shows above the one before it, within a degree of north.
  peaks =
    List.filled_by(asides.size, i => add_peak("{i}", at(asides[i], 9000 + 100 * i, 3000 + 400 * i)))
  source = board_of(survey_of(peaks, Arc { facing: each(0, 59, 301) }))
  expect captions(source).size == asides.size and not has_merged_leaders(source)
}

type Position = (F64, F64)

fn distance_to_piece(place: Position, from: Position, to: Position) -> F64 {
  (run, fall) = (to.0 - from.0, to.1 - from.1)
  (across, down) = (place.0 - from.0, place.1 - from.1)
  if from == to { return across.hypot(down) }
  along = ((across * run + down * fall) / (run * run + fall * fall)).clamp(0.0, 1.0)
  (across - along * run).hypot(down - along * fall)
}

fn is_within(reach: F64, place: Position, line: [Position]) -> Bool {
  for i in 1..line.size {
    if distance_to_piece(place, line[i - 1], line[i]) <= reach + 1e-9 { return true }
  }

  false
}

// Leaders only go down, so this finds two that have changed places by the time either one bends.
fn ends_up_right_of(line: [Position], other: [Position]) -> Bool {
  for i in 1..other.size {
    (from, to) = (other[i - 1], other[i])
    for (x, y) in line {
      if from.1 < y <= to.1 and x > from.0 + (to.0 - from.0) * (y - from.1) / (to.1 - from.1) {
        return true
      }
    }
  }

  false
}

// The pairs of summits whose ink touches, measured from the SVG with none of the program's code.
fn clashes(source: Str) -> List<(Int, Int)> {
  (lines, circles) = (elements(source, "polyline"), elements(source, "circle"))
  expect lines.all(line => attribute(line, "stroke-width") == "1.5")
  expect circles.all(circle => number(circle, "r") == 4)
  leaders = lines.map(points_of)
  mirrored = leaders.map(leader => leader.map(((x, y)) => (-x, y)))
  dots = dots_of(source)

  var found = List<(Int, Int)>()
  for right in 0..dots.size {
    for left in 0..right {
      touches = [(left, right), (right, left)].any(((one, other)) => {
        is_within(8.0, dots[one], [dots[other], dots[other]])
          or is_within(4.75, dots[one], leaders[other])
          or leaders[one].any(bend => is_within(1.5, bend, leaders[other]))
      })

      crosses = ends_up_right_of(leaders[left], leaders[right])
        or ends_up_right_of(mirrored[right], mirrored[left])
      if touches or crosses { found.push((left, right)) }
    }
  }

  found
}

test "a leader keeps off the dots above its own, in the middle of the view and at its edges" {
  peaks: List<(Text, space.Spot)> = each(
    [("Near", at(0, 10_000, 4000)), ("Middle", at(0, 20_000, 5500)), ("Far", at(0, 30_000, 7500))],
    [("High", at(23_400, 14_250, 6600)), ("Low", at(15_600, 9350, 4800))],
    [("Low", at(-35_600, 21_200, 5800)), ("High", at(-39_900, 24_100, 7500))],
  )

  source = board_of(survey_of(peaks.map(((name, spot)) => add_peak(name, spot)), terrace: 2870))
  expect captions(source).map(caption => copy caption.cut(' ').0) == peaks.map(peak => peak.0)
  expect clashes(source) == []
}

test "leaders from long names don't run together on their way to the picture" {
  name = "Annapurna Dakshin, above the Sanctuary"
  spots = [at(-8600, 5000, 4000), at(-17_200, 10_000, 5500), at(-25_800, 15_000, 7500)]
  expect clashes(board_of(survey_of(spots.map(spot => add_peak(name, spot)), terrace: 2870))) == []
}

// A view with a summit at each of these bearings, which are in thousandths of the way across it.
// Each is farther than the one before, and shows above it by a little or a lot.
fn stacked(edit rng: random.Rng, arc: Arc, places: [F64]) -> Survey {
  name = "Himal".repeat([0, 3, 12][rng.below(3)])
  var elevation = 1.0, peaks = List<survey.Change>()
  for i, place in places {
    bearing = F64(arc.left()) + place * F64(arc.width) / 1000.0
    distance = 12_000.0 * (F64(i + 1) + rng.float()) / F64(places.size)
    peaks.push(add_peak("{i}{name}", spot_at(bearing, elevation, distance)))
    elevation += 0.01 + rng.float() * min(F64(arc.width) / [100.0, 20.0][rng.below(2)], 4.0)
  }

  survey_of(peaks, arc)
}

fn expect_clear_if_a_dot_fits_between(map: Survey) {
  source = board_of(map)
  dots = dots_of(source)
  expect dots.size == map.peaks.size
  for i, (x, y) in dots {
    if dots[..i].any(other => (other.0 - x).hypot(other.1 - y) < 16.0) { return }
  }

  expect clashes(source) == []
}

test "two summits come out clear anywhere in the view, if a dot fits between" (
  seed: u64,
  arc: Arc,
) {
  var rng = random.new(seed)
  for start in [0.1, 10.0, 490.0, 970.0, 984.9] {
    places = List.filled_by(2, _ => start + 15.0 * rng.float())
    expect_clear_if_a_dot_fits_between(stacked(edit rng, arc, places))
  }
}

test "three summits on one bearing come out clear, in whichever order rounding puts them" (
  seed: u64,
  arc: Arc,
) {
  var rng = random.new(seed)
  for start in [0.1, 10.0, 490.0, 980.0, 994.9] {
    place = start + 5.0 * rng.float()
    expect_clear_if_a_dot_fits_between(stacked(edit rng, arc, [place; 3]))
  }
}

test "a board is called crowded just when ink touches, and the pair that's named does" (
  seed: u64,
  arc: Arc,
) {
  var rng = random.new(seed)
  for start in [0.1, 480.0, 959.9] {
    reach = 40.0 * rng.float()
    places = List.filled_by(2 + rng.below(6), _ => start + reach * rng.float())
    map = stacked(edit rng, arc, places)
    view = view_of(map)
    made = Board.new(map, view)
    touching = clashes(made.svg).map(((left, right)) => Clash {
      left: view.labels[left].peak.names,
      right: view.labels[right].peak.names,
    })

    expect captions(made.svg).size == view.labels.size and not has_merged_leaders(made.svg)
    expect if made.clash is some(clash) { touching.has(clash) } else { touching.is_empty() }
  }
}

test "without roofs, the land is that of a map with none, and the rest of the board stays" (
  seed: u64,
  arc: Arc,
) {
  var map = scattered(seed, arc)
  ends = [-4.0, 4.0].map(turn => spot_at(F64(arc.facing) + turn, 6.0, 30.0))
  map.apply(add_line(:roof, "Straight ahead", ends))
  (usual, roofless) = (board_of(map), board_of(map, shows_roofs: false))
  expect (roofless != usual) == has_roof_color(usual)
  expect all_but_land(roofless) == all_but_land(usual)

  while map.lines.find_where(line => line.kind is :roof) is some(i) { map.apply(:remove_line(i)) }
  expect elements(roofless, "polygon") == elements(board_of(map), "polygon")
}

test "a roof that's wholly behind a ridge makes no difference" {
  // This map has a ridge a few meters north of the terrace.
  var map = scattered(120, Arc { facing: 0, width: 10 })
  map.apply(add_line(:roof, "Straight ahead", [-4.0, 4.0].map(turn => spot_at(turn, 6.0, 30.0))))
  expect board_of(map, shows_roofs: false) == board_of(map)
}

test "a summit behind a roof isn't named, even if the roof is left out" {
  roofless = board_of(sample.ghorepani(), shows_roofs: false)
  expect captions(roofless).size == 6 and not roofless.contains("Gurja")
}

test "a roof right overhead is left out too, and still hides every name" {
  open_air = survey_of([add_peak("A", at(0, 9000, 5000))])
  var map = copy open_air
  map.apply(add_line(:roof, "Porch", [at(-3, -7, 2003), at(6, 14, 2003)]))
  roofless = board_of(map, shows_roofs: false)
  expect elements(roofless, "polygon") == elements(board_of(open_air), "polygon")
  expect captions(roofless) == []
}
