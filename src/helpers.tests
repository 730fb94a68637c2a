// Short ways to build a map in a test, and to look at it. Lengths here are in meters.
import random
import extra/tui { Frame, Style }
import ./compass { Arc }
import ./panorama { Panorama }
import ./signboard { Board }
import ./space { Spot, meter }
import ./survey { Change, Kind, Line, Names, Peak, Survey, Viewpoint }

pub fn at(east: Int, north: Int, height: Int) -> Spot {
  Spot { east: east * meter, north: north * meter, height: height * meter }
}

pub fn add_peak(name: Str, spot: Spot) -> Change {
  add_named_peak("{name} Himal", "Mount {name}", spot)
}

pub fn add_named_peak(local: Str, visitor: Str, spot: Spot) -> Change {
  :add_peak(Peak { names: Names { local: copy local, visitor: copy visitor }, spot })
}

pub fn add_line(kind: Kind, name: Str, points: [Spot]) -> Change {
  :add_line(Line { kind, name: copy name, points: copy points })
}

// The terrace is at the origin, and `terrace` is its height.
pub fn survey_of(changes: [Change], arc: Arc = Arc {}, terrace: Int = 2000) -> Survey {
  var map = Survey.new("Test Lodge", [Viewpoint { name: "Terrace", spot: at(0, 0, terrace), arc }])
  for change in changes { map.apply(change) }
  map
}

// `viewpoint` is a position in the map's viewpoints, of which the terrace is the first.
pub fn view_of(map: Survey, viewpoint: Size = 0) -> Panorama {
  Panorama.new(map, map.viewpoints[viewpoint])
}

pub fn board_of(map: Survey, viewpoint: Size = 0, shows_roofs: Bool = true) -> Text {
  Board.new(map, view_of(map, viewpoint), shows_roofs).svg
}

// Thirty peaks all round the terrace, in no order, and lines that hide some of them. No name is
// part of another, or has a digit that could be taken for a pin.
pub fn scattered(seed: u64, arc: Arc) -> Survey {
  var rng = random.new(seed), changes = List<Change>()
  for i in 0..30 {
    name = "{["Ka", "Ma", "Ra"][i / 10]}{Char('a' + u8(i % 10))}"
    changes.push(add_peak(name, somewhere(edit rng, 40_000, 3200 + 170 * i)))
  }

  for i in 0..3 {
    changes.push(
      add_line(
        :ridge,
        "Ridge {i}",
        List.filled_by(3, j => somewhere(edit rng, 9000, 2200 + 200 * j)),
      )
    )
  }

  changes.push(add_line(:roof, "Shed", List.filled_by(2, _ => somewhere(edit rng, 50, 2006))))
  survey_of(changes, arc)
}

fn somewhere(edit rng: random.Rng, reach: Int, height: Int) -> Spot {
  at(rng.below(2 * reach) - reach, rng.below(2 * reach) - reach, height)
}

// The first row of a list of peaks.
pub const header = "local,visitor,latitude,longitude,height\n"

// What a name that's copied from the web can have at its ends.
pub type Stray = space | no_break_space | zero_width_space | left_to_right | right_to_left
pub type Strays = List<Stray> where it.size <= 4

pub fn strays_text(strays: Strays) -> Text {
  strays.map(stray => [" ", "\u{a0}", "\u{200b}", "\u{200e}", "\u{200f}"][Int(stray)]).join("")
}

// The column and row of each cell with such a style, in a frame that has one character in a cell.
pub fn cells_where(frame: Frame, is_wanted: fn(Style) -> Bool) -> List<(Int, Int)> {
  var cells = List<(Int, Int)>()
  for row, runs in frame.runs() {
    styles = runs.flat_map(run => List.filled(run.text.char_count(), run.style))
    for column, style in styles {
      if is_wanted(style) { cells.push((column, row)) }
    }
  }

  cells
}

// The rest is plain trigonometry from a terrace at 2,000 m, which shares no code with the program.
pub fn bearing_of(spot: Spot) -> F64 { F64(spot.east).atan2(F64(spot.north)).to_degrees() }

// How far the Earth's curve sinks something at this distance, less a seventh for refraction.
pub fn sinking(distance: F64) -> F64 { distance * distance / (2.0 * 6_371_000.0) * 6.0 / 7.0 }

pub fn elevation_of(spot: Spot) -> F64 {
  distance = F64(spot.east).hypot(F64(spot.north)) / 100.0
  (F64(spot.height) / 100.0 - 2001.6 - sinking(distance)).atan2(distance).to_degrees()
}

// The spot that's seen at this bearing and elevation, rounded to the centimeter as `g` does.
pub fn spot_at(bearing: F64, elevation: F64, distance: F64) -> Spot {
  height = 2001.6 + sinking(distance) + distance * elevation.to_radians().tan()
  Spot {
    east: space.rounded(100.0 * distance * bearing.to_radians().sin()),
    north: space.rounded(100.0 * distance * bearing.to_radians().cos()),
    height: space.rounded(100.0 * height),
  }
}

// Whether a bearing falls in this column, in a picture of the view.
pub fn is_in_column(bearing: F64, arc: Arc, column: Int, columns: Int) -> Bool {
  across = (F64(column) + 0.5) / F64(columns) - 0.5
  turns = (bearing - F64(arc.facing) - across * F64(arc.width)) / 360.0
  (turns - turns.round()).abs() * 360.0 <= 0.501 * F64(arc.width) / F64(columns)
}
