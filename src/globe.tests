import ./angles { read_latitude, read_longitude }

fn typed(latitude: Str, longitude: Str) -> Location {
  Location { latitude: read_latitude(latitude), longitude: read_longitude(longitude) }
}

fn origin_at(latitude: Str, longitude: Str) -> Anchor {
  Anchor {
    east: 0,
    north: 0,
    latitude: read_latitude(latitude),
    longitude: read_longitude(longitude),
  }
}

test "places near Ghorepani are right to the centimeter" {
  terrace = origin_at("28.4", "83.7")
  expect terrace.place(typed("28.4", "83.7")) == Place { east: 0, north: 0 }
  expect terrace.place(typed("28.5", "83.7")) == Place { east: 0, north: 1_111_949 }
  expect terrace.place(typed("28.695", "83.4875")) == Place { east: -2_072_709, north: 3_282_084 }
}

test "the map goes on across the date line, and over a pole" {
  fiji = origin_at("16.8S", "179.95E")
  expect fiji.place(typed("-16.8", "-179.95")) == Place { east: 1_064_491, north: -268 }
  expect fiji.place(typed("-17", "180E")) == fiji.place(typed("-17", "180W"))

  camp = origin_at("89.9", "10")
  expect camp.place(typed("90", each("10", "-75", "180"))) == Place { east: 0, north: 1_111_949 }
  expect camp.place(typed("89.9", "-170")) == Place { east: 0, north: 2_223_899 }
}

test "the far side of the Earth is off the map" {
  expect origin_at("28.4", "83.7").place(typed("-28.4", "-96.3")) is none
  expect origin_at("0", "0").place(typed("0", "180")) is none
}

test "the map's edge is measured from its origin, and not from the anchor" {
  anchor = Anchor { ..origin_at("0", "0"), north: 400 * kilometer }
  expect anchor.place(typed("1", "0")) is none
  expect anchor.place(typed("-8", "0")) == Place { east: 0, north: -48_955_941 }
}

test "any place's latitude and longitude lead back to it" (anchor: Anchor, place: Place) {
  expect anchor.place(anchor.location(place)) == place
}

test "distances agree with the haversine formula" (anchor: Anchor, place: Place) {
  location = anchor.location(place)
  [from, to, turn] = [
    anchor.latitude,
    location.latitude,
    location.longitude - anchor.longitude,
  ].map(angle => (F64(angle) / 3.6e12).to_radians()) else panic("there are three")
  haversine = ((to - from) / 2.0).sin().powi(2) + from.cos() * to.cos() * (turn / 2.0).sin().powi(2)
  on_map = F64(place.east - anchor.east).hypot(F64(place.north - anchor.north))
  expect (2.0 * 637_100_000.0 * haversine.sqrt().asin() - on_map).abs() < 0.01
}
