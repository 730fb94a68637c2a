// Places on the map, and where they are from someone's eye. Every length is a whole number of
// centimeters, so that what hides what, and what is left of what, can be decided without rounding.
import json { Json }

pub const meter = 100
pub const kilometer = 1000 * meter

// No mountain has been seen from farther than about 500 km.
pub const map_reach = 500 * kilometer
pub const lowest = -500 * meter
pub const highest = 9000 * meter

const eye_height = 160

// Air bends light downward, which surveyors allow for by taking the Earth to be 7/6 of its size.
const apparent_earth_diameter = 12_742 * kilometer * 7 / 6

pub type Coordinate = Int where -map_reach <= it <= map_reach
pub type Height = Int where lowest <= it <= highest

// `east` and `north` are measured from the map's origin, and `height` from sea level.
pub data Spot { east: Coordinate, north: Coordinate, height: Height }

pub Spot is Json {
  east as "east_cm"
  north as "north_cm"
  height as "height_cm"
}

// A spot without its height, such as where the cursor is.
pub data Place { east: Coordinate, north: Coordinate }

pub fn place_of(spot: Spot) -> Place { Place { east: spot.east, north: spot.north } }

pub fn Place.at_height(self, height: Height) -> Spot { Spot { east: @east, north: @north, height } }

pub fn Place.toward(self, other: Place, fraction: F64) -> Place {
  Place {
    east: @east + rounded(F64(other.east - @east) * fraction),
    north: @north + rounded(F64(other.north - @north) * fraction),
  }
}

// Returns the place that's this far away, or none if it's off the map. `bearing` is in radians.
pub fn Place.along(self, bearing: F64, distance: F64) -> Place? {
  Place {
    east: try Coordinate.of(@east + rounded(distance * bearing.sin())),
    north: try Coordinate.of(@north + rounded(distance * bearing.cos())),
  }
}

// This is wide enough for the far side of a mountain in the opposite corner of the map.
pub type Span = Int where -4 * map_reach <= it <= 4 * map_reach

// A position relative to the eye. `up` is measured from the level plane through the eye.
pub data Offset { east: Span, north: Span, up: Span = 0 }

// The level way from here to `other`.
pub fn Place.offset_to(self, other: Place) -> Offset {
  Offset { east: other.east - @east, north: other.north - @north }
}

// Returns where `spot` is for a guest who stands on the ground at `stand`.
pub fn seen_from(stand: Spot, spot: Spot) -> Offset {
  claim result.east == spot.east - stand.east and result.north == spot.north - stand.north

  // Every claim about what's hidden rests on this. The eye is 1.6 m up, and a point at distance d
  // sinks by d² / 2R less a seventh, rounded down.
  claim result.up
    == spot.height
      - stand.height
      - 160
      - (result.east * result.east + result.north * result.north) / (2 * 637_100_000 * 7 / 6)

  level = Offset { east: spot.east - stand.east, north: spot.north - stand.north }
  Offset { ..level, up: above_eye(stand, spot.height, dot(level, level)) }
}

// Turns a height above sea level into an Offset's `up`, which is lower the farther away it is.
pub fn above_eye(stand: Spot, height: Height, distance_squared: Int) -> Int {
  curve_of_earth = distance_squared / apparent_earth_diameter
  height - stand.height - eye_height - curve_of_earth
}

// This is positive if `b` is to the right of `a`, and 0 if they're in line with the eye.
pub fn cross(a: Offset, b: Offset) -> Int { a.north * b.east - a.east * b.north }

// The dot product on the map, which leaves out heights.
pub fn dot(a: Offset, b: Offset) -> Int { a.east * b.east + a.north * b.north }

// A point that's straight above or below the eye has no bearing.
pub fn Offset.has_bearing(self) -> Bool { @east != 0 or @north != 0 }

pub fn Offset.distance(self) -> F64 { F64(dot(self, self)).sqrt() }

pub fn rounded(length: F64) -> Int { length.round().to_int() else panic("a length is finite") }

test "the eye is 1.6 m up, and the Earth curves away by 673 m in 100 km" {
  stand = Spot { east: 5, north: 7, height: 2000 * meter }
  expect seen_from(stand, stand) == Offset { east: 0, north: 0, up: -160 }
  far = Spot { east: 5 - 60 * kilometer, north: 7 + 80 * kilometer, height: 2000 * meter + 160 }
  expect seen_from(stand, far).up == -67_269
}

test "any spot can be seen from any other" (stand: Spot, spot: Spot) {
  expect seen_from(stand, spot).up < spot.height - stand.height
}
