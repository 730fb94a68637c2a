// Turns latitudes and longitudes into places on the map, and back.
import json { Json }
import ./angles { Latitude, Longitude, degree }
import ./space { Coordinate, Place, kilometer, rounded }

const earth_radius = F64(6371 * kilometer)

pub data Location { latitude: Latitude, longitude: Longitude }

// A pole has no north to take a bearing from.
pub type OffPole = Int where -90 * degree < it < 90 * degree

// One place on the map, and where that is on the Earth.
pub data Anchor { east: Coordinate, north: Coordinate, latitude: OffPole, longitude: Longitude }

pub Anchor is Json {
  east as "east_cm"
  north as "north_cm"
  latitude as "latitude_nanoarcseconds"
  longitude as "longitude_nanoarcseconds"
}

// Returns none if the location is on a pole.
pub fn Anchor.of(place: Place, location: Location) -> Anchor? {
  latitude = try OffPole.of(location.latitude)
  Anchor { east: place.east, north: place.north, latitude, longitude: location.longitude }
}

fn Anchor.own_place(self) -> Place { Place { east: @east, north: @north } }

// Returns the place at the location's great-circle distance and starting bearing from the anchor,
// or none if that's off the map.
pub fn Anchor.place(self, location: Location) -> Place? {
  (from, to) = (radians(@latitude), radians(location.latitude))
  turn = radians(wrapped(location.longitude - @longitude))

  // The location as seen from the Earth's center, along the anchor's own east, north and up.
  east = to.cos() * turn.sin()
  north = from.cos() * to.sin() - from.sin() * to.cos() * turn.cos()
  up = from.sin() * to.sin() + from.cos() * to.cos() * turn.cos()

  (distance, bearing) = (earth_radius * east.hypot(north).atan2(up), east.atan2(north))
  @own_place().along(bearing, distance)
}

pub fn Anchor.location(self, place: Place) -> Location {
  offset = @own_place().offset_to(place)
  (across, along) = (F64(offset.east), F64(offset.north))
  (arc, bearing) = (across.hypot(along) / earth_radius, across.atan2(along))
  (east, north, up) = (arc.sin() * bearing.sin(), arc.sin() * bearing.cos(), arc.cos())

  // Along the Earth's axis, and out from it through the anchor's meridian.
  from = radians(@latitude)
  axial = up * from.sin() + north * from.cos()
  outward = up * from.cos() - north * from.sin()
  Location {
    latitude: from_radians(axial.atan2(east.hypot(outward))),
    longitude: wrapped(@longitude + from_radians(east.atan2(outward))),
  }
}

// 180° W becomes 180° E.
fn wrapped(angle: Int) -> Longitude {
  180 * degree - (180 * degree - angle).floor_mod(360 * degree)
}

fn radians(angle: Int) -> F64 { (F64(angle) / F64(degree)).to_radians() }

// This is rounded to a millionth of a second, so that a float's last bit can't take it past a pole.
fn from_radians(angle: F64) -> Int { rounded(angle.to_degrees() * F64(degree / 1000)) * 1000 }
