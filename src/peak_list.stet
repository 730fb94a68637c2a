// Reads a list of peaks from CSV. Its values follow the rules in fields.stet, as typed ones do.
import csv
import unicode
import ./fields { Field, Mistake, NoName, Values }
import ./globe { Anchor }
import ./survey { Peak }

const columns: List<Field> = [:local, :visitor, :latitude, :longitude, :height]

// `number` is the one that a spreadsheet shows.
pub data Row { number: Size, peak: Peak }

// `rows` has just those that are on the map.
pub data PeakList { rows: List<Row> = [], off_the_map: Size = 0 }

pub data BadList { reason: Text }

pub fn read(text: Str, anchor: Anchor) -> PeakList {
  sheet = filled_rows(text)
  (_, header) = sheet.first() else fail BadList { reason: "the file is empty" }
  positions = columns.map(column => (column, position_of(column, header)))

  var list = PeakList {}
  for (number, cells) in sheet[1..] {
    values = Values { entries: positions.map(((column, i)) => (column, copy cells.get(i) else "")) }
    extra = cells[min(header.size, cells.size)..]
    if values.are_empty() and have_only_spaces(extra) { continue }

    // An extra cell, even a blank one, may be the only sign that 8,167 was split into 8 and 167.
    if not extra.is_empty() {
      fail BadList { reason: "row {number} has too many cells. A value with a comma needs quotes" }
    }

    if read_peak(number, values, anchor) is some(peak) {
      list.rows.push(Row { number, peak })
    } else {
      list.off_the_map += 1
    }
  }

  list
}

fn have_only_spaces(cells: [Text]) -> Bool {
  cells.all(cell => cell.chars.all(char => char.is_space()))
}

// Returns the number and the cells of each row that isn't empty.
fn filled_rows(text: Str) -> List<(Size, List<Text>)> {
  // A list that's written by hand has bare quotes in its seconds, and spaces after its commas.
  leniency = csv.Leniency { quotes: :allow_bare, trim_around_quotes: true }
  repaired = csv.repair(text.trim_prefix("\u{feff}"), ',', leniency)
  var reader = csv.reader_with_blank_lines(repaired, ',')
  var rows = List<(Size, List<Text>)>(), number = 0
  loop {
    number += 1
    has_row = reader.next() catch e {
      fail BadList { reason: "in row {number}, {e.kind.message()}" }
    }

    if not has_row { return rows }
    cells = reader.row.map(cell => copy cell)
    if not have_only_spaces(cells) { rows.push((number, cells)) }
  }
}

fn position_of(column: Field, header: [Text]) -> Size {
  titles = header.map(title => unicode.trim(title).lower_ascii())
  position = titles.find_where(title => title == column.name)
    else fail BadList { reason: "the first row has no {column.name} column" }
  if titles.count(title => title == column.name) > 1 {
    fail BadList { reason: "the first row has more than one {column.name} column" }
  }

  position
}

// Returns none if the peak is off the map.
fn read_peak(number: Size, values: Values, anchor: Anchor) -> Peak? {
  (names, location, height) = (values.names(), values.location(), values.height(0)) catch e {
    fail BadList {
      reason: match e {
        NoName(_) => "row {number} has no name"
        Mistake(mistake) => "in row {number}, {describe(mistake, values)}"
      },
    }
  }

  place = try anchor.place(location)
  Peak { names, spot: place.at_height(height) }
}

// The value is shortened, so that a long one can't push the reason off the screen.
fn describe(mistake: Mistake, values: Values) -> Text {
  value = values.trimmed(mistake.field)
  shown = if value.size > 60 { value.first_bytes(60) + "…" } else { copy value }
  "the {mistake.field.name} \"{shown}\" {mistake.message}"
}
