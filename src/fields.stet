// The rules for reading a value. They're the same whether it's typed in a form or listed in a file.
import unicode
import ./angles
import ./globe { Location }
import ./measures { write_hundredths }
import ./space { Height, Spot }
import ./survey { Name, Names, looks_blank }

// A form shows a field's label, and a list's header gives its name.
pub table Field | label: Str {
  plain_name    | "Name"
  local         | "Local name"
  visitor       | "Visitor name"
  height        | "Height (m)"
  east          | "East (m)"
  north         | "North (m)"
  bearing       | "Bearing (°)"
  distance      | "Distance (m)"
  latitude      | "Latitude"
  longitude     | "Longitude"
  title         | "Title"
  file          | "File name"
  roofs         | "Roofs"
}

pub data Mistake { field: Field, message: Text }
pub data NoName {}

// The text in each field of a form or a list's row, just as it was given.
pub data Values { entries: List<(Field, Text)> }

// Every value is read through this, which drops the spaces at its ends. A name also loses the
// zero-width spaces and direction marks that come with text from the web.
pub fn Values.trimmed(self, field: Field) -> Str {
  entry = @entries.first_where(entry => entry.0 == field) else panic("that field was given")
  is_name = field is :plain_name | :local | :visitor | :title | :file
  unicode.trim_where(
    entry.1,
    char => char.is_space() or (is_name and char is '\u{200b}' | '\u{200e}' | '\u{200f}'),
  )
}

pub fn Values.are_empty(self) -> Bool { @entries.all(entry => @trimmed(entry.0).is_empty()) }

pub fn Values.name(self, field: Field) -> Name {
  typed = @trimmed(field)
  if not looks_blank(typed) and Name.of(copy typed) is some(name) { return name }
  fail Mistake { field, message: "can't be blank or have control characters" }
}

// A peak's names, of which one may be left blank.
pub fn Values.names(self) -> Names {
  spec local = @trimmed(:local)
  spec visitor = @trimmed(:visitor)

  // **A summit never has no name,** and none that's typed is dropped or put in the other's place.
  claim (fails NoName) == (looks_blank(local) and looks_blank(visitor))
  claim if succeeds {
    result.local == (if looks_blank(local) { visitor } else { local })
      and result.visitor == (if looks_blank(visitor) { local } else { visitor })
  }

  match (@name_if_any(:local), @name_if_any(:visitor)) {
    (some(first), some(second)) => Names { local: first, visitor: second }
    (some(only), none) | (none, some(only)) => Names { local: only, visitor: only }
    (none, none) => fail NoName {}
  }
}

fn Values.name_if_any(self, field: Field) -> Name? {
  typed = @trimmed(field)
  if looks_blank(typed) { return none }
  Name.of(copy typed) else fail Mistake { field, message: "can't have control characters" }
}

pub fn Values.is_yes(self, field: Field) -> Bool {
  match @trimmed(field).lower_ascii() {
    "yes" | "y" => true
    "no" | "n" => false
    else => fail Mistake { field, message: "needs you to type yes or no" }
  }
}

// The result and the limits are in hundredths, which are centimeters for a length.
fn Values.number(self, field: Field, low: Int, high: Int) -> Int {
  if measures.read_hundredths(@trimmed(field)) is some(number) and low <= number <= high {
    return number
  }

  limits = "from {write_hundredths(low)} to {write_hundredths(high)}"
  fail Mistake { field, message: "must be a number {limits}, with at most two decimals" }
}

// In degrees.
pub fn Values.bearing(self) -> F64 { F64(@number(:bearing, 0, 360 * 100)) / 100.0 }

// The limit is more than the way from one corner of the map to the opposite one.
pub fn Values.distance(self) -> Int { @number(:distance, 0, 3 * space.map_reach) }

// A height that starts with + is measured from `ground`.
pub fn Values.height(self, ground: Height) -> Height {
  base = if @trimmed(:height).starts_with("+") { ground } else { 0 }
  base + @number(:height, space.lowest - base, space.highest - base)
}

pub fn Values.spot(self, ground: Height) -> Spot {
  Spot {
    height: @height(ground),
    east: @number(:east, -space.map_reach, space.map_reach),
    north: @number(:north, -space.map_reach, space.map_reach),
  }
}

pub fn Values.location(self) -> Location {
  latitude = angles.read_latitude(@trimmed(:latitude)) catch bad {
    fail Mistake { field: :latitude, message: bad.message }
  }

  longitude = angles.read_longitude(@trimmed(:longitude)) catch bad {
    fail Mistake { field: :longitude, message: bad.message }
  }

  Location { latitude, longitude }
}
