// Latitudes and longitudes as people write them. They're kept as whole numbers, so that every way
// of writing one angle gives exactly the same value.
import ./measures

// The unit is a billionth of a second of arc, which is 30 nanometers on the ground.
const second = 1_000_000_000
const minute = 60 * second
pub const degree = 60 * minute

// North and east are positive.
pub type Latitude = Int where -90 * degree <= it <= 90 * degree
pub type Longitude = Int where -180 * degree <= it <= 180 * degree

pub table BadAngle | message: Str {
  unreadable       | `must be written like 28.695 or 28°41'42"`
  past_pole        | "can't be beyond 90°"
  past_half_turn   | "can't be beyond 180°"
  sixty_or_more    | "must have minutes and seconds below 60"
  not_north_south  | "can end in N or S, but not E or W"
  not_east_west    | "can end in E or W, but not N or S"
  minus_and_letter | "can have a minus or a letter, but not both"
}

pub fn read_latitude(typed: Str) -> Latitude {
  (number, letter) = without_letter(typed)
  if letter is some('E' | 'W') { fail BadAngle.not_north_south }
  Latitude.of(signed(number, letter, :past_pole)) else fail BadAngle.past_pole
}

pub fn read_longitude(typed: Str) -> Longitude {
  (number, letter) = without_letter(typed)
  if letter is some('N' | 'S') { fail BadAngle.not_east_west }
  Longitude.of(signed(number, letter, :past_half_turn)) else fail BadAngle.past_half_turn
}

// In degrees, with a minus for south or west.
pub fn to_five_decimals(angle: Int) -> Text { (F64(angle) / F64(degree)).round_to(5).to_fixed(5) }

// Returns the number, with plain digits, marks and spaces, and its final letter if it has one.
fn without_letter(typed: Str) -> (Text, u8?) {
  var plain = ""
  for char in measures.with_ascii_digits(typed).upper_ascii().chars {
    plain.push_char(match char {
      '′' => '\''
      '\u{2033}' => '"'
      '−' => '-'
      else => if char.is_space() { ' ' } else { char }
    })
  }

  text = plain.trim()
  if text.bytes.last() is some(letter) and letter is 'N' | 'S' | 'E' | 'W' {
    return (copy text[..text.size - 1], letter)
  }

  (copy text, none)
}

fn signed(number: Str, letter: u8?, too_large: BadAngle) -> Int {
  has_minus = number.starts_with("-")
  if has_minus and letter is not none { fail BadAngle.minus_and_letter }

  parts = split(number.trim_prefix("-")) else fail BadAngle.unreadable
  var angle = 0
  for i, part in parts {
    (whole, decimals) = part.trim().cut('.')
    if not is_digits(whole) { fail BadAngle.unreadable }

    unit = [degree, minute, second][i]
    (limit, excess) = if i == 0 { (360, too_large) } else { (60, BadAngle.sixty_or_more) }
    count = whole.to_int() else fail excess
    if count >= limit { fail excess }
    angle += count * unit

    if decimals is some(digits) {
      if i < parts.size - 1 or not is_digits(digits) { fail BadAngle.unreadable }
      angle += fraction_of(unit, digits)
    }
  }

  if has_minus or letter is some('S' | 'W') { -angle } else { angle }
}

// Returns the degrees, and any minutes and seconds. Spaces alone can only set off all three, since
// 28 41 may be a slip for 28.41.
fn split(number: Str) -> List<Str>? {
  if not number.contains("°") {
    words = number.words().list()
    return if words.size is 1 | 3 { words } else { none }
  }

  var parts = List<Str>(), rest = number
  for mark in ["°", "'", "\""] {
    (part, after) = rest.cut_text(mark)
    parts.push(part)
    rest = try after
    if rest.is_blank() { return parts }
  }

  none
}

fn is_digits(text: Str) -> Bool {
  not text.is_empty() and text.bytes.all(byte => byte.is_digit())
}

// Multiplies `unit` by 0.DIGITS, however many there are. An inexact result is rounded to the odd
// side, so that it can't land on a limit such as 90°.
fn fraction_of(unit: Int, digits: Str) -> Int {
  var product = 0, is_exact = true
  for digit in reverse digits.bytes {
    tenfold = Int(digit - '0') * unit + product
    product = tenfold / 10
    if tenfold % 10 != 0 { is_exact = false }
  }

  if is_exact { product } else { product | 1 }
}
