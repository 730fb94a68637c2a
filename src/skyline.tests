import ./helpers {
  add_line, add_named_peak, add_peak, at, bearing_of, cells_where, elevation_of, is_in_column,
  scattered, survey_of, view_of,
}
import ./sample
import ./survey { Peak }

fn picture(map: Survey, viewpoint: Size, size: (Int, Int), selected: Size? = none) -> Text {
  var frame = Frame.new(size)
  draw(edit frame, map, view_of(map, viewpoint), selected)
  frame.text()
}

test "summits either side of north are drawn there, under their own names" {
  map = survey_of([add_peak("B", at(3000, 9000, 4000)), add_peak("A", at(-3000, 9000, 4000))], Arc {
    width: 90,
  })

  expect picture(map, 0, (40, 10)).lines().first_items(5) == [
    "        A Himal          B Himal",
    "        Mount A          Mount B",
    "           1                2",
    "           ▆▂              ▂▆",
    "          ▅██▂            ▂██▅",
  ]
}

test "a single name takes one row, right above its pin" {
  peaks = [
    add_named_peak("Lhotse", "Lhotse", at(3000, 9000, 4000)),
    add_peak("A", at(-3000, 9000, 4000)),
  ]
  expect picture(survey_of(peaks, Arc { width: 90 }), 0, (40, 10)).lines().first_items(3)
    == ["        A Himal", "        Mount A          Lhotse", "           1                2"]
}

test "a large skyline names just the summits that are visible" {
  (map, viewpoint) = (sample.ghorepani(), each(0, 1))
  text = picture(map, viewpoint, (160, 24))
  for index, peak in map.peaks {
    is_visible = viewpoint == 1 or 1 <= index <= 6
    expect text.contains(peak.names.visitor) == is_visible
    expect text.contains(peak.names.local) == is_visible
  }
}

test "in a crowd, a summit has both names or neither, and the selected one has both" (
  columns: u8,
  rows: u8,
) {
  names = ["A", "B", "C", "D", "E", "F", "G", "H", "I", "J", "K"]
  map = survey_of(
    List.filled_by(names.size, i => add_peak(names[i], at(i * i * 100, 9000, 4000 + i)))
  )
  text = picture(map, 0, (Int(columns), Int(rows)), selected: 1)
  for name in names {
    expect text.contains("Mount {name}") == text.contains("{name} Himal")
  }

  if columns >= 7 and rows >= 10 { expect text.contains("Mount B") }
}

// These pictures have one character in each cell.
fn cell(lines: [Str], column: Int, row: Int) -> Char { lines[row].char_list().get(column) else ' ' }

fn place_of(lines: [Str], text: Str) -> (Int, Int)? {
  row = try lines.find_where(line => line.contains(text))
  (lines[row].cut_text(text).0.char_count(), row)
}

fn starts_pin(lines: [Str], column: Int, row: Int) -> Bool {
  here = cell(lines, column, row)
  here == '▾' or (here.is_digit() and not cell(lines, column - 1, row).is_digit())
}

// Reads down from a name as a guest would, and returns the place of each pin that it could mean.
fn pins_under(lines: [Str], name: Str) -> List<(Int, Int)> {
  (left, top) = place_of(lines, name) else return []
  var found = List<(Int, Int)>()
  for column in left..left + name.size {
    var row = top + 1
    while cell(lines, column, row) == '│' { row += 1 }
    if starts_pin(lines, column, row) { found.push((column, row)) }
  }

  found
}

// All of a summit's names are shown once or none is, and the only pin that they lead to is its own.
fn expect_true_names(text: Str, view: Panorama, peak: Peak, columns: Int) {
  lines = text.lines()
  expect text.contains(peak.names.local) == text.contains(peak.names.visitor)
  (_, name_row) = place_of(lines, peak.names.visitor) else return
  rows_above = if peak.names.local == peak.names.visitor { 0 } else { 1 }
  expect place_of(lines, peak.names.local)?.1 == name_row - rows_above
  expect text.count(peak.names.visitor) == 1

  // What's under the lower name, which may be the only one, is read next.
  expect not cells_around(lines, peak.names.local, [-1, rows_above]).any(is_pin)

  pins = pins_under(lines, peak.names.visitor)
  expect pins.size == 1
  (column, row) = pins[0]
  expect is_in_column(bearing_of(peak.spot), view.viewpoint.arc, column, columns)
  height = Scale.new(view, lines.size - 1).height(elevation_of(peak.spot))
  expect (F64(lines.size - row) - 2.5 - height).abs() < 0.51

  position = view.labels.find_where(label => label.peak == peak) else panic("it isn't visible")
  number = "{position + 1}".char_list()
  expect cell(lines, column, row) == '▾'
    or lines[row].char_list()[column..].first_items(number.size) == number
}

test "names lead down to one pin, which is on their own summit" (seed: u64, arc: Arc) {
  (map, columns, rows) = (scattered(seed, arc), each(80, 200), each(9, 24))
  view = view_of(map)
  text = picture(map, 0, (columns, rows))
  for peak in map.peaks { expect_true_names(text, view, peak, columns) }
}

test "single names among double ones lead down to their own pins" (seed: u64, arc: Arc) {
  var map = scattered(seed, arc)
  for i in 0..map.peaks.size by 2 {
    name = copy map.peaks[i].names.visitor
    map.apply(:rename_peak(i, survey.Names { local: name, visitor: name }))
  }

  (view, columns) = (view_of(map), each(80, 200))
  text = picture(map, 0, (columns, each(9, 24)))
  for peak in map.peaks { expect_true_names(text, view, peak, columns) }
}

test "a summit whose names read true keeps them so when it's selected" (seed: u64, arc: Arc) {
  (map, columns, rows) = (scattered(seed, arc), 80, each(10, 20))
  view = view_of(map)
  unselected = picture(map, 0, (columns, rows))
  for label in view.labels {
    text = picture(map, 0, (columns, rows), label.index)
    for peak in map.peaks {
      // With no clear place, the selected summit's names may go by their highlight alone.
      if peak == label.peak and not unselected.contains(peak.names.visitor) { continue }
      expect_true_names(text, view, peak, columns)
    }
  }
}

test "names don't sit on a neighbor's pin" {
  // There's room for these just above pins 2 and 3, where they'd have no leader to either.
  text = picture(scattered(5, Arc { width: 50 }), 0, (80, 9))
  expect pins_under(text.lines(), "Mount Kad").size == text.count("Mount Kad")
}

test "names aren't written on a neighbor's summit" {
  // There's just room for these between their own pin and Mount Raa's, which is above them.
  text = picture(scattered(51, Arc { width: 140 }), 0, (80, 10))
  expect not cells_around(text.lines(), "Rae Himal").any(is_pin)
}

test "selecting a summit doesn't move its names onto a neighbor's pin" {
  text = picture(scattered(34, Arc { width: 140 }), 0, (80, 10), selected: 17)
  expect pins_under(text.lines(), "Mount Mah").size == 1
}

test "the compass scale reads true across north" {
  text = picture(survey_of([], Arc { facing: 10, width: 80 }), 0, (80, 5))
  expect ["345°", "N", "15°", "NE"].map(mark => place_of(text.lines(), mark)?.0 else -1)
    == [14, 30, 44, 75]
}

test "a hidden summit is marked where it would be, and only what hides it turns red" {
  // The second ridge runs from 26.6° to 45°, and the summit is at 36.9°.
  map = survey_of([
    add_peak("Far", at(15_000, 20_000, 5000)),
    add_line(:ridge, "Bystander", [at(-1000, 1000, 2300), at(-500, 1000, 2300)]),
    add_line(:ridge, "Culprit", [at(500, 1000, 2300), at(1000, 1000, 2300)]),
  ])

  (view, selected) = (view_of(map), each(true, false))
  var frame = Frame.new((120, 13))
  draw(edit frame, map, view, if selected { 0 } else { none })
  red = cells_where(frame, style => style.color == paint.obstruction_color).map(place => place.0)
  expect not frame.text().contains("Far")
  if selected {
    // A row is one degree, from -1° in row 11, and the summit is 6.7° up.
    expect red.min() == 87 and red.max() == 104 and place_of(frame.text().lines(), "×") == (96, 4)
  } else {
    expect red.is_empty() and not frame.text().contains("×")
  }
}

test "the mark for a hidden summit doesn't take a visible one's place" {
  // Mount Kaa's pin is four columns to the right of the mark.
  text = picture(scattered(4, Arc { width: 140 }), 0, (80, 10), selected: 13)
  expect text.contains("×") and pins_under(text.lines(), "Mount Kaa").size == 1
}

fn is_pin(char: Char) -> Bool { char == '▾' or char.is_digit() }

// The cells just above and just below this text, or `steps` rows down, short of the compass scale.
fn cells_around(lines: [Str], text: Str, steps: [Int; 2] = [-1, 1]) -> List<Char> {
  (left, row) = place_of(lines, text) else return []
  steps
    .map(step => row + step)
    .filter(other => 0 <= other < lines.size - 1)
    .flat_map(other => List.filled_by(text.size, i => cell(lines, left + i, other)))
}

test "whichever hidden summit is marked, the visible ones read as they should" (
  seed: u64,
  arc: Arc,
) {
  (map, columns, rows) = (scattered(seed, arc), 80, each(10, 20))
  view = view_of(map)
  pins = picture(map, 0, (columns, rows)).char_list().filter(is_pin)
  for hidden in view.sightings.filter(sighting => sighting.status is :hidden(_)) {
    text = picture(map, 0, (columns, rows), hidden.index)
    expect text.char_list().filter(is_pin) == pins
    for peak in map.peaks { expect_true_names(text, view, peak, columns) }

    row = Scale.new(view, rows - 1).row(scenery.elevation(hidden.offset))
    mark = cell(text.lines(), arc.column_of(hidden.offset, columns), row)
    expect mark == '×' or is_pin(mark)

    // The word mustn't seem to be said of a pin or a name.
    expect not cells_around(text.lines(), "hidden").any(char => is_pin(char) or char is 'A'..='z')
  }
}
