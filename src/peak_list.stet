// Reads a list of peaks from CSV. Each row is checked as if it had been typed into a form.
import csv
import unicode
import ./form { Field, Form, Mistake, NoName }
import ./globe { Anchor }
import ./survey { Peak }

table Column | field: Field {
  local      | :local_name
  visitor    | :visitor_name
  latitude   | :latitude
  longitude  | :longitude
  height     | :height
}

// `number` is the one that a spreadsheet shows.
pub data Row { number: Size, peak: Peak }

// `rows` has just those that are on the map.
pub data PeakList { rows: List<Row> = [], off_the_map: Size = 0 }

pub data BadList { reason: Text }

pub fn read(text: Str, anchor: Anchor) -> PeakList {
  sheet = filled_rows(text)
  (_, header) = sheet.first() else fail BadList { reason: "the file is empty" }
  positions = Column.all.map(column => position_of(column, header))

  var list = PeakList {}
  for (number, cells) in sheet[1..] {
    values =
      Column.all.map(column => copy column.field.trim(cells.get(positions[Int(column)]) else ""))
    extra = cells[min(header.size, cells.size)..]
    if are_empty(values) and are_empty(extra) { continue }

    // An extra cell, even a blank one, may be the only sign that 8,167 was split into 8 and 167.
    if not extra.is_empty() {
      fail BadList { reason: "row {number} has too many cells. A value with a comma needs quotes" }
    }

    if read_peak(number, values, anchor) is some(peak) {
      list.rows.push(Row { number, peak })
    } else {
      list.off_the_map += 1
    }
  }

  list
}

fn are_empty(cells: [Text]) -> Bool { cells.all(cell => cell.is_empty()) }

// Returns the number and the trimmed cells of each row that isn't empty.
fn filled_rows(text: Str) -> List<(Size, List<Text>)> {
  // A list that's written by hand has bare quotes in its seconds, and spaces after its commas.
  leniency = csv.Leniency { quotes: :allow_bare, trim_around_quotes: true }
  repaired = csv.repair(text.trim_prefix("\u{feff}"), ',', leniency)
  var reader = csv.reader_with_blank_lines(repaired, ',')
  var rows = List<(Size, List<Text>)>(), number = 0
  loop {
    number += 1
    has_row = reader.next() catch e {
      fail BadList { reason: "in row {number}, {e.kind.message()}" }
    }

    if not has_row { return rows }
    cells = reader.row.map(cell => copy unicode.trim(cell))
    if not are_empty(cells) { rows.push((number, cells)) }
  }
}

fn position_of(column: Column, header: [Text]) -> Size {
  titles = header.map(title => title.lower_ascii())
  position = titles.find_where(title => title == column.name)
    else fail BadList { reason: "the first row has no {column.name} column" }
  if titles.count(title => title == column.name) > 1 {
    fail BadList { reason: "the first row has more than one {column.name} column" }
  }

  position
}

// `values` has one for each Column. This returns none if the peak is off the map.
fn read_peak(number: Size, values: [Text], anchor: Anchor) -> Peak? {
  filled = Form {
    title: "",
    entries: Column.all.map(column => (column.field, values[Int(column)])),
  }

  (names, location, height) = (filled.names(), filled.location(), filled.height(0)) catch e {
    fail BadList {
      reason: match e {
        NoName(_) => "row {number} has no name"
        Mistake(mistake) => "in row {number}, {describe(mistake, values)}"
      },
    }
  }

  place = try anchor.place(location)
  Peak { names, spot: place.at_height(height) }
}

// The value is shortened, so that a long one can't push the reason off the screen.
fn describe(mistake: Mistake, values: [Text]) -> Text {
  column = Column.all.first_where(each => each.field == mistake.field)
    else panic("a row's fields are its columns")
  value = values[Int(column)]
  shown = if value.size > 60 { value.first_bytes(60) + "…" } else { value }
  "the {column.name} \"{shown}\" {mistake.message}"
}
