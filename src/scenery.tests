import random
import extra/tui { Color, Frame }
import ./compass
import ./driver { Driver }
import ./helpers {
  add_line, add_peak, at, board_of, cells_where, header, sinking, survey_of, view_of,
}
import ./peak_list
import ./sample
import ./skyline
import ./survey { Change, Viewpoint }
import ./svg_reader { attribute, color_at_top, elements, far_hill, land_colors, number, rock, snow }

fn straight_ahead(map: Survey) -> List<Surface> {
  strip(map, view_of(map), 0.5).map(band => band.surface)
}

test "near things are painted below far ones, and cover those that they reach" {
  var map = survey_of([
    add_peak("Far", at(100, 20_000, 7000)),
    add_line(:ridge, "Near", [at(-500, 1000, 2100), at(500, 1000, 2100)]),
  ])

  expect straight_ahead(map) == [:forest, :rock, :snow]
  map.apply(add_line(:roof, "Shed", [at(-5, 12, 2004), at(5, 12, 2004)]))
  expect straight_ahead(map) == [:roof, :snow]
  map.apply(add_line(:roof, "Hotel", [at(-5, 8, 2009), at(5, 8, 2009)]))
  expect straight_ahead(map) == [:roof]
}

test "in the sample, the hill sees two summits that the terrace doesn't" {
  map = sample.ghorepani()
  expect view_of(map).labels.map(label => label.index) == [1, 2, 3, 4, 5, 6]
  expect view_of(map, 1).labels.size == 8
}

test "the picture and the labels agree on what's hidden" (seed: u64) {
  var rng = random.new(seed)
  spots = List.filled_by(
    12,
    i => at(rng.below(20_000) - 10_000, 1000 + rng.below(20_000), 2000 + i + 12 * rng.below(400)),
  )
  var map = survey_of(spots[..8].map(spot => add_peak("Any", spot)))
  map.apply(add_line(:ridge, "Zigzag", spots[8..]))
  view = view_of(map)
  for sighting in view.sightings {
    if sighting.status is :out_of_view { continue }
    summit = sighting.offset
    is_covered = hits(view, compass.bearing(summit)).any(
      hit => hit.cause != :peak(sighting.index)
        and hit.distance < summit.distance()
        and hit.up / hit.distance > F64(summit.up) / summit.distance()
    )
    expect is_covered == (sighting.status is :hidden(_))
  }
}

test "a roof right overhead fills the picture" {
  map = survey_of([add_line(:roof, "Porch", [at(-3, -7, 2003), at(6, 14, 2003)])])
  view = view_of(map)
  for percent in 0..100 {
    expect strip(map, view, F64(percent) / 100.0).any(band => band.top > 89.0)
  }
}

fn nagarkot() -> Survey {
  list = "{header},Dhaulagiri,28.695,83.4875,8167\n,Dorje Lakpa,28.174,85.779,6966"
  var owner = Driver.new(survey_of([], terrace: 2175))
  owner.press("a27.715\r85.521\r>")
  rows = peak_list.read(list, owner.app.anchor()).rows
  owner.app.map.after(rows.map(row => Change.add_peak(row.peak)))
}

test "from Nagarkot, Dhaulagiri and Dorje Lakpa are snow and rock on the board" {
  board = board_of(nagarkot())
  expect elements(board, "polyline").map(leader => attribute(leader, "points"))
    == ["179,362 179,368 111,400 111,528 111,548", "1184,267 1184,368 1184,400 1184,430 1184,450"]
  for dot in elements(board, "circle") {
    expect snow.has(color_at_top(board, number(dot, "cx")) else "sky")
  }

  expect land_colors(board).all(color => snow.has(color) or rock.has(color))
}

test "from Nagarkot, Dhaulagiri and Dorje Lakpa are snow and rock in the terminal" {
  map = nagarkot()
  view = view_of(map)
  var frame = Frame.new((each(80..=200), each(10, 24)))
  skyline.draw(edit frame, map, view, none)
  expect label_columns(view, frame.columns).all(column => columns_with(frame, :snow).has(column))
  expect [Surface.forest, :hill, :far_hill].all(hill => columns_with(frame, hill).is_empty())
}

fn columns_with(frame: Frame, wanted: Surface) -> List<Int> {
  colors = [wanted.sunny, wanted.shaded].map(((red, green, blue)) => Color.rgb(red, green, blue))
  cells = cells_where(frame, style => colors.has(style.color) or colors.has(style.background))
  cells.map(cell => cell.0)
}

test "a far peak that's above the snow line has snow" {
  spot = each(at(0, 110_000, 6000), at(0, 80_000, 5700), at(0, 160_000, 6993))
  colors = land_colors(board_of(survey_of([add_peak("Far", spot)], terrace: 2175)))
  expect colors.sorted() == [snow.sunny, snow.shaded, rock.sunny, rock.shaded].sorted()
}

test "a peak that's below the snow line is a hill, near or far" {
  peak = add_peak("Low", at(0, each(20_000, 110_000), 5000))
  expect land_colors(board_of(survey_of([peak], terrace: 2175)))
    == [far_hill.shaded, far_hill.sunny]
}

// These are in meters. The snow line is ragged, by less than 200 m either way.
type Altitude = Int where 0 <= it <= 9000
type Distance = Int where 100 <= it <= 480_000

test "snow starts at about 5,300 m at any distance, with rock below it" (
  terrace: Altitude,
  drawn: Altitude,
  distance: Distance,
  facing: compass.Degrees,
) {
  height = each(drawn, 5100 + drawn % 400)
  angle = F64(facing).to_radians()
  east = space.rounded(F64(distance) * angle.sin())
  north = space.rounded(F64(distance) * angle.cos())
  ends = [-1, 1].map(side => at(east + side * north / 50, north - side * east / 50, height))
  land = each(add_peak("Any", at(east, north, height)), add_line(:ridge, "Any", ends))
  map = survey_of([land], compass.Arc { facing }, terrace)

  // This looks right at it, and finds the height above sea level of each band's top.
  off_center = (F64(east).atan2(F64(north)) - angle).sin().asin().to_degrees()
  bands = strip(map, view_of(map), 0.5 + off_center / 120.0)
  away = F64(east).hypot(F64(north))
  tops = bands.map(band => F64(terrace) + 1.6 + sinking(away) + away * band.top.to_radians().tan())

  match bands.map(band => band.surface) {
    [:rock, :snow] => expect 5100.0 < tops[0] < 5500.0 and height > 5300
    [:rock] => expect 5300 < height < 5500
    [:forest | :hill | :far_hill] => expect height <= 5300
    else => panic("there's snow with no rock below it, or no land")
  }
}

test "land at the snow line has the same snow near and far" {
  (east, north, height) = (each(-1, 0, 1), each(1, 2, 3), 5100 + 50 * each(0..=8))
  has_snow = [1000, 20_000, 160_000].map(scale => {
    spot = at(east * scale, north * scale, height)
    map = survey_of([add_peak("Any", spot)])
    view = view_of(map)
    surfaces = strip(map, view, 0.5 + helpers.bearing_of(spot) / 120.0).map(band => band.surface)
    expect surfaces == [:rock, :snow] or not surfaces.has(:snow)
    surfaces.has(:snow)
  })

  expect has_snow.all(answer => answer == has_snow[0])
}
