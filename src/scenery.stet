// The picture of a panorama, as upright strips of color. The screen and the signboard both paint
// it. It's in floating point, and has no say in which summits are labeled.
import ./compass { Columns }
import ./panorama { Cause, Panorama }
import ./space { Offset, Spot, kilometer, meter }
import ./survey { Survey }

const snow_line = 5300 * meter

pub type Rgb = (u8, u8, u8)

// These are near colors of the 256-color palette, so that they stay apart on an older terminal.
pub table Surface | sunny: Rgb      | shaded: Rgb {
  roof            | (186, 132, 72)  | (150, 102, 44)
  forest          | (30, 118, 44)   | (24, 98, 42)
  hill            | (92, 140, 100)  | (78, 124, 92)
  far_hill        | (108, 144, 146) | (96, 130, 138)
  rock            | (144, 158, 180) | (126, 138, 166)
  snow            | (252, 252, 255) | (204, 216, 238)
}

// `top` is in degrees above level. A band reaches down to the top of the one before it.
pub data Band { cause: Cause, surface: Surface, is_sunny: Bool, top: F64 }

pub fn Band.color(self) -> Rgb {
  if @is_sunny { @surface.sunny } else { @surface.shaded }
}

// Where a strip's bearing crosses a crest.
data Hit { cause: Cause, distance: F64, up: F64, falls_to_right: Bool }

// The land under a crest shows between these two elevations.
data Face { hit: Hit, bottom: F64, top: F64 }

// Returns what shows at `fraction` of the way across the view, from the bottom up.
pub fn strip(map: Survey, view: Panorama, fraction: F64, shows_roofs: Bool = true) -> List<Band> {
  claim if not shows_roofs {
    every band in result {
      band.surface is not :roof and not (band.cause is :line(i) and map.lines.get(i)?.kind == :roof)
    }
  }

  arc = view.viewpoint.arc
  bearing = F64(arc.left()) + fraction * F64(arc.width)
  var painted = hits(view, bearing)
  if not shows_roofs { painted.retain(hit => not is_roof(map, hit.cause)) }

  var bands = List<Band>()
  for Face { hit, bottom, top } in uncovered(painted) {
    band = Band { cause: hit.cause, surface: surface(map, hit), is_sunny: hit.falls_to_right, top }
    if band.surface is :rock {
      add_rock(edit bands, band, bottom, snow_elevation(view.viewpoint.spot, bearing, hit.distance))
    } else {
      bands.push(band)
    }
  }

  bands
}

// Decides what covers what. A crest shows only where it rises above all that are nearer.
fn uncovered(take crests: List<Hit>) -> List<Face> {
  claim every face in result {
    any hit in old crests { hit.cause == face.hit.cause }
  }

  crests.sort_by(hit => hit.distance)
  var faces = List<Face>(), covered = -90.0
  for hit in crests {
    top = hit.up.atan2(hit.distance).to_degrees()
    if top <= covered { continue }
    faces.push(Face { hit, bottom: covered, top })
    covered = top
  }

  faces
}

// The rock shows from `bottom` up, and whatever of it is above `snow_from` has snow.
fn add_rock(edit bands: List<Band>, rock: Band, bottom: F64, snow_from: F64) {
  if rock.top <= snow_from { return bands.push(rock) }
  if snow_from > bottom { bands.push(Band { ..rock, top: snow_from }) }
  bands.push(Band { ..rock, surface: :snow })
}

fn hits(view: Panorama, bearing: F64) -> List<Hit> {
  (east, north) = (bearing.to_radians().sin(), bearing.to_radians().cos())
  var found = List<Hit>()
  for obstacle in view.obstacles {
    for i in 1..obstacle.crest.size {
      (a, b) = (obstacle.crest[i - 1], obstacle.crest[i])
      a_side = north * F64(a.east) - east * F64(a.north)
      b_side = north * F64(b.east) - east * F64(b.north)
      if a_side * b_side > 0.0 or a_side == b_side { continue }

      along = a_side / (a_side - b_side)
      distance = east * mix(a.east, b.east, along) + north * mix(a.north, b.north, along)
      up = mix(a.up, b.up, along)
      falls_to_right = (a_side < b_side) == (a.up > b.up)

      // Rounding can put a crest that's right overhead a hair behind the eye.
      if distance < -0.001 { continue }
      found.push(Hit { cause: obstacle.cause, distance: max(distance, 0.0), up, falls_to_right })
    }
  }

  found
}

fn mix(from: Int, to: Int, along: F64) -> F64 { F64(from) + along * (F64(to) - F64(from)) }

// A range that reaches the snow is rock all along. Other land is hazier the farther it is.
fn surface(map: Survey, hit: Hit) -> Surface {
  if is_roof(map, hit.cause) { return :roof }
  if reaches_snow(map, hit.cause) { return :rock }
  if hit.distance < F64(4 * kilometer) { return :forest }
  if hit.distance < F64(14 * kilometer) { :hill } else { :far_hill }
}

fn is_roof(map: Survey, cause: Cause) -> Bool { cause is :line(i) and map.lines[i].kind is :roof }

fn reaches_snow(map: Survey, cause: Cause) -> Bool {
  match cause {
    :peak(i) => map.peaks[i].spot.height > snow_line
    :line(i) => map.lines[i].points.any(point => point.height > snow_line)
  }
}

// Where the snow starts on land at this bearing and distance, in degrees above level.
fn snow_elevation(stand: Spot, bearing: F64, distance: F64) -> F64 {
  up = space.above_eye(stand, snow_line, space.rounded(distance.powi(2)))
  (F64(up) + raggedness(bearing)).atan2(distance).to_degrees()
}

// This keeps the snow line from looking ruled.
fn raggedness(bearing: F64) -> F64 {
  ((bearing * 1.7).sin() + (bearing * 4.3).sin() * 0.6 + (bearing * 9.1).sin() * 0.3)
    * F64(90 * meter)
}

// In degrees above level.
pub fn elevation(a: Offset) -> F64 { F64(a.up).atan2(a.distance()).to_degrees() }

// The lowest and highest elevations that a picture needs, to hold the horizon and every summit
// that's in the view. Hidden ones count, so that the scale doesn't jump as one comes into sight.
pub fn extent(view: Panorama) -> (F64, F64) {
  var low = 0.0, high = 5.0
  for sighting in view.sightings {
    if sighting.status is :out_of_view { continue }
    low = min(low, elevation(sighting.offset))
    high = max(high, elevation(sighting.offset))
  }

  (low.floor() - 1.0, high.ceil())
}

// Returns the column of each label's summit. Two may share a column.
pub fn label_columns(view: Panorama, columns: Columns) -> List<Int> {
  claim result.size == view.labels.size
  claim every i, label in view.labels {
    result[i] == view.viewpoint.arc.column_of(label.offset, columns)
  }

  claim every i in 1..result.size { result[i - 1] <= result[i] }

  arc = view.viewpoint.arc
  prove every i in 1..view.labels.size {
    arc.column_of(view.labels[i - 1].offset, columns)
      <= arc.column_of(view.labels[i].offset, columns)
  } by {
    compass.columns_keep_order(arc, view.labels[i - 1].offset, view.labels[i].offset, columns)
  }

  view.labels.map(label => Int(arc.column_of(label.offset, columns)))
}
