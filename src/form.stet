// A few fields to fill in, and the checks on what's typed in them.
import unicode
import ./measures { meters }
import ./space { Coordinate, Height, Spot }
import ./survey { Name, looks_blank }

pub table Field | label: Str {
  plain_name    | "Name"
  local_name    | "Local name"
  visitor_name  | "Visitor name"
  height        | "Height (m)"
  east          | "East (m)"
  north         | "North (m)"
  bearing       | "Bearing (°)"
  distance      | "Distance (m)"
  title         | "Title"
  file          | "File name"
}

pub data Mistake { field: Field, message: Text }
pub data Form { title: Text, entries: List<(Field, Text)>, problem: Text = "" }

pub fn spot_entries(east: Coordinate, north: Coordinate, height: Height?) -> List<(Field, Text)> {
  [
    (:height, height.map(known => meters(known)) else ""),
    (:east, meters(east)),
    (:north, meters(north)),
  ]
}

pub fn Form.has(self, field: Field) -> Bool { @entries.any(entry => entry.0 == field) }

fn Form.typed(self, field: Field) -> Str {
  entry = @entries.first_where(entry => entry.0 == field) else panic("the form has that field")
  unicode.trim(entry.1)
}

pub fn Form.name(self, field: Field) -> Name {
  typed = @typed(field)
  if not looks_blank(typed) and Name.of(copy typed) is some(name) { return name }
  fail Mistake { field, message: "can't be blank or have control characters" }
}

// The result and the limits are in hundredths, which are centimeters for a length.
pub fn Form.number(self, field: Field, low: Int, high: Int) -> Int {
  if measures.read_hundredths(@typed(field)) is some(number) and low <= number <= high {
    return number
  }

  fail Mistake {
    field,
    message: "must be a number from {meters(low)} to {meters(high)}, with at most two decimals",
  }
}

// A height that starts with + is measured from `ground`.
pub fn Form.height(self, ground: Height) -> Height {
  base = if @typed(:height).starts_with("+") { ground } else { 0 }
  base + @number(:height, space.lowest - base, space.highest - base)
}

pub fn Form.spot(self, ground: Height) -> Spot {
  Spot {
    height: @height(ground),
    east: @number(:east, -space.map_reach, space.map_reach),
    north: @number(:north, -space.map_reach, space.map_reach),
  }
}

test "a height is read from sea level or from the ground" {
  (typed, height): (Str, Int?) = each(
    ("8848.86", 884_886),
    (" 8,091 ", 809_100),
    ("८०९१", 809_100),
    ("+4.5", 200_450),
    ("-500", -50_000),
    ("9000.01", none),
    ("+7001", none),
    ("2,5", none),
    ("1.234", none),
    ("", none),
    ("99999999999999999999", none),
  )

  form = Form { title: "", entries: [(:height, typed)] }
  if height is some(expected) {
    expect form.height(200_000) == expected
  } else {
    expect form.height(200_000) fails _
  }
}

test "a name needs something that shows, and then keeps what doesn't" {
  unseen = [
    "",
    " ",
    "\u{ad}",
    "\u{200b}",
    "\u{200c}",
    "\u{200d}",
    "\u{2060}",
    "\u{3164}",
    "\u{fe0f}",
    "\u{feff}",
  ]
  for first in unseen {
    for last in unseen {
      nothing = "{first} {last}"
      form = Form { title: "", entries: [(:local_name, nothing), (:visitor_name, "र्{nothing}य")] }
      expect form.name(:local_name) fails _
      expect form.name(:visitor_name) == "र्{nothing}य"
    }
  }
}
