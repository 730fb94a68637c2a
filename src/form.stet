// A few fields to fill in, and the checks on what's typed in them.
import unicode
import ./angles
import ./globe { Location }
import ./measures { meters }
import ./space { Height, Place, Spot }
import ./survey { Name, Names, looks_blank }

pub table Field | label: Str {
  plain_name    | "Name"
  local_name    | "Local name"
  visitor_name  | "Visitor name"
  height        | "Height (m)"
  east          | "East (m)"
  north         | "North (m)"
  bearing       | "Bearing (°)"
  distance      | "Distance (m)"
  latitude      | "Latitude"
  longitude     | "Longitude"
  title         | "Title"
  file          | "File name"
  roofs         | "Roofs"
}

// Drops the spaces at a value's ends. A name also loses the zero-width spaces and direction marks
// that come with text from the web.
pub fn Field.trim(self, value: Str) -> Str {
  is_name = self is :plain_name | :local_name | :visitor_name | :title | :file
  unicode.trim_where(
    value,
    char => char.is_space() or (is_name and char is '\u{200b}' | '\u{200e}' | '\u{200f}'),
  )
}

pub data Mistake { field: Field, message: Text }
pub data NoName {}
pub data Form { title: Text, entries: List<(Field, Text)>, problem: Text = "" }

pub fn spot_entries(place: Place, height: Height?) -> List<(Field, Text)> {
  [
    (:height, height.map(known => meters(known)) else ""),
    (:east, meters(place.east)),
    (:north, meters(place.north)),
  ]
}

// A single name goes in Local name alone, so that correcting it doesn't make two.
pub fn name_entries(names: Names) -> List<(Field, Text)> {
  shown = names.shown()
  [(:local_name, shown[0]), (:visitor_name, if shown is [_, visitor] { visitor } else { "" })]
}

pub fn Form.has(self, field: Field) -> Bool { @entries.any(entry => entry.0 == field) }

fn Form.typed(self, field: Field) -> Str {
  entry = @entries.first_where(entry => entry.0 == field) else panic("the form has that field")
  field.trim(entry.1)
}

pub fn Form.name(self, field: Field) -> Name {
  typed = @typed(field)
  if not looks_blank(typed) and Name.of(copy typed) is some(name) { return name }
  fail Mistake { field, message: "can't be blank or have control characters" }
}

// A peak's names, of which one may be left blank.
pub fn Form.names(self) -> Names {
  spec local = @typed(:local_name)
  spec visitor = @typed(:visitor_name)

  // **A summit never has no name,** and none that's typed is dropped or put in the other's place.
  claim (fails NoName) == (looks_blank(local) and looks_blank(visitor))
  claim if succeeds {
    result.local == (if looks_blank(local) { visitor } else { local })
      and result.visitor == (if looks_blank(visitor) { local } else { visitor })
  }

  match (@name_if_any(:local_name), @name_if_any(:visitor_name)) {
    (some(first), some(second)) => Names { local: first, visitor: second }
    (some(only), none) | (none, some(only)) => Names { local: only, visitor: only }
    (none, none) => fail NoName {}
  }
}

fn Form.name_if_any(self, field: Field) -> Name? {
  typed = @typed(field)
  if looks_blank(typed) { return none }
  Name.of(copy typed) else fail Mistake { field, message: "can't have control characters" }
}

pub fn Form.is_yes(self, field: Field) -> Bool {
  match @typed(field).lower_ascii() {
    "yes" | "y" => true
    "no" | "n" => false
    else => fail Mistake { field, message: "needs you to type yes or no" }
  }
}

// The result and the limits are in hundredths, which are centimeters for a length.
pub fn Form.number(self, field: Field, low: Int, high: Int) -> Int {
  if measures.read_hundredths(@typed(field)) is some(number) and low <= number <= high {
    return number
  }

  fail Mistake {
    field,
    message: "must be a number from {meters(low)} to {meters(high)}, with at most two decimals",
  }
}

// A height that starts with + is measured from `ground`.
pub fn Form.height(self, ground: Height) -> Height {
  base = if @typed(:height).starts_with("+") { ground } else { 0 }
  base + @number(:height, space.lowest - base, space.highest - base)
}

pub fn Form.spot(self, ground: Height) -> Spot {
  Spot {
    height: @height(ground),
    east: @number(:east, -space.map_reach, space.map_reach),
    north: @number(:north, -space.map_reach, space.map_reach),
  }
}

pub fn Form.location(self) -> Location {
  latitude = angles.read_latitude(@typed(:latitude)) catch bad {
    fail Mistake { field: :latitude, message: bad.message }
  }

  longitude = angles.read_longitude(@typed(:longitude)) catch bad {
    fail Mistake { field: :longitude, message: bad.message }
  }

  Location { latitude, longitude }
}

test "a height is read from sea level or from the ground" {
  (typed, height): (Str, Int?) = each(
    ("8848.86", 884_886),
    (" 8,091 ", 809_100),
    ("८०९१", 809_100),
    ("+4.5", 200_450),
    ("-500", -50_000),
    ("9000.01", none),
    ("+7001", none),
    ("2,5", none),
    ("1.234", none),
    ("", none),
    ("99999999999999999999", none),
  )

  form = Form { title: "", entries: [(:height, typed)] }
  if height is some(expected) {
    expect form.height(200_000) == expected
  } else {
    expect form.height(200_000) fails _
  }
}

test "a name needs something that shows, and then keeps what doesn't" {
  unseen = [
    "",
    " ",
    "\u{ad}",
    "\u{200b}",
    "\u{200c}",
    "\u{200d}",
    "\u{2060}",
    "\u{3164}",
    "\u{fe0f}",
    "\u{feff}",
  ]
  for first in unseen {
    for last in unseen {
      nothing = "{first} {last}"
      form = Form { title: "", entries: [(:local_name, nothing), (:visitor_name, "र्{nothing}य")] }
      expect form.name(:local_name) fails _
      expect form.name(:visitor_name) == "र्{nothing}य"
      expect form.names() == Names { local: "र्{nothing}य", visitor: "र्{nothing}य" }
    }
  }
}

test "a name with a control character is refused, and not taken for blank" {
  form = Form { title: "", entries: [(:local_name, "Seto"), (:visitor_name, "Whi\x01te")] }
  expect form.names() fails Mistake { field: :visitor_name, .. }
}
