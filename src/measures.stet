// Lengths and bearings as people write them.
import unicode
import ./compass
import ./space { Offset, kilometer, meter }

type Hundredths = Decimal(2)

pub fn write_hundredths(number: Int) -> Text {
  Hundredths.units(number).text().with_commas().without_trailing_zeros()
}

// `length` is in centimeters.
pub fn meters(length: Int) -> Text { write_hundredths(length) }

pub fn with_ascii_digits(typed: Str) -> Text {
  var text = ""
  for char in typed.chars {
    if unicode.digit_value(char) is some(digit) {
      text.add_int(digit)
    } else {
      text.push_char(char)
    }
  }

  text
}

// Reads a number in the digits of any script. A comma can only set off thousands, so 2,5 isn't 25.
pub fn read_hundredths(typed: Str) -> Int? {
  text = with_ascii_digits(typed.trim_prefix("+"))
  plain = text.replace(",", "")
  if plain != text and plain.with_commas() != text { return none }
  Hundredths.read(plain)?.units
}

pub fn rough_length(length: F64) -> Text {
  if length.abs() >= F64(kilometer) { return "{(length / F64(kilometer)).to_fixed(1)} km" }
  "{(length / F64(meter)).to_fixed(if length.abs() < F64(10 * meter) { 1 } else { 0 })} m"
}

// A summit that's a hair west of north reads 359.9°, so that it's plain which side it's on.
pub fn bearing(a: Offset) -> Text {
  tenths = (compass.bearing(a) * 10.0).round().to_int_clamped(0, 3599)
  "{tenths / 10}.{tenths % 10}°"
}

// The mark for a bearing on a compass scale.
pub fn compass_mark(degrees: Int) -> Text {
  turn = degrees.floor_mod(360)
  if turn % 45 == 0 {
    copy ["N", "NE", "E", "SE", "S", "SW", "W", "NW"][turn / 45]
  } else {
    "{turn}°"
  }
}

expect meters(884_886) == "8,848.86" and meters(700_000) == "7,000" and meters(-50) == "-0.5"

expect rough_length(150.0) == "1.5 m"
  and rough_length(2500.0) == "25 m"
  and rough_length(190_000.0) == "1.9 km"

expect bearing(Offset { east: -1, north: 9_000_000 }) == "359.9°"
expect compass_mark(-45) == "NW" and compass_mark(375) == "15°"
