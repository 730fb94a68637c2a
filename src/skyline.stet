// Paints a panorama on the terminal, with a compass scale along the bottom.
import extra/tui { Color, Frame, Style }
import ./compass { Arc, Columns }
import ./measures
import ./paint
import ./panorama { Cause, Panorama, Sighting }
import ./scenery { Band }
import ./survey { Survey }

const sky = Color.rgb(36, 78, 136)
const visitor_style = Style { color: :rgb(255, 255, 255), background: sky, bold: true }
const local_style = Style { color: :rgb(255, 232, 170), background: sky }
const hidden_style = Style { ..visitor_style, background: paint.obstruction_color }

const selected_style = Style {
  color: paint.selection_color,
  background: :rgb(0, 0, 0),
  reverse: true,
}

const eighths = [" ", "▁", "▂", "▃", "▄", "▅", "▆", "▇", "█"]

// Turns an elevation into a height in rows above the compass scale.
data Scale { rows: Int, low: F64, rows_per_degree: F64 }

// The top third or so is kept for labels.
fn Scale.new(view: Panorama, rows: Int) -> Scale {
  (low, high) = scenery.extent(view)
  Scale { rows, low, rows_per_degree: F64(rows - rows.ceil_div(3)) / (high - low) }
}

fn Scale.height(self, elevation: F64) -> F64 { (elevation - @low) * @rows_per_degree }

fn Scale.row(self, elevation: F64) -> Int {
  @rows - 1 - @height(elevation).floor().to_int_clamped(0, @rows - 1)
}

// `selected` is a position in the survey's peaks.
pub fn draw(edit frame: Frame, map: Survey, view: Panorama, selected: Size?) {
  if frame.columns == 0 or frame.rows < 3 { return }

  scale = Scale.new(view, frame.rows - 1)
  blamed = view.obstruction_of(selected)?.cause
  for column in 0..frame.columns {
    bands = scenery.strip(map, view, (F64(column) + 0.5) / F64(frame.columns))
    draw_strip(edit frame, column, bands.map(band => Layer {
      top: scale.height(band.top),
      color: color_of(band, blamed),
    }))
  }

  pins = place_pins(view, scale, frame.columns, selected)
  mark = place_mark(view, scale, frame.columns, selected, pins)
  if mark is some(Mark { text, area }) { frame.put(area.left, area.top, text, hidden_style) }

  draw_labels(edit frame, pins, mark?.area)
  draw_compass(edit frame, view.viewpoint.arc)
}

data Mark { text: Text, area: Area }

fn Mark.new(text: Str, left: Int, top: Int) -> Mark {
  Mark { text, area: Area { left, top, width: text.char_count(), height: 1 } }
}

// Shows where the selected summit would be, if it's hidden. It gets no name, so that it can't be
// taken for a label, and the word goes only where it can't seem to be said of a pin.
fn place_mark(view: Panorama, scale: Scale, width: Columns, selected: Size?, pins: [Pin]) -> Mark? {
  sighting = try view.sighting_of(try selected)
  if sighting.status is not :hidden(_) { return none }

  column = view.viewpoint.arc.column_of(sighting.offset, width)
  row = scale.row(scenery.elevation(sighting.offset))
  (right, left) = (Mark("× hidden", column, row), Mark("hidden ×", column - "hidden ".size, row))
  for mark in if column < width / 2 { [right, left] } else { [left, right] } {
    fits = 0 <= mark.area.left <= width - mark.area.width
    if fits and not pins.any(pin => pin.area().adjoins(mark.area)) { return mark }
  }

  Mark("×", column, row)
}

fn color_of(band: Band, blamed: Cause?) -> Color {
  if blamed == band.cause { return paint.obstruction_color }
  (red, green, blue) = band.color()
  :rgb(red, green, blue)
}

data Layer { top: F64, color: Color }

// A cell has two colors, so it shows the layer at its bottom and the one at its top.
fn draw_strip(edit frame: Frame, column: Int, layers: [Layer]) {
  for level in 0..frame.rows - 1 {
    row = frame.rows - 2 - level
    lower = layers.first_where(layer => layer.top > F64(level)) else {
      frame.put(column, row, " ", Style { background: sky })
      continue
    }

    // Against the sky, it's the outline that matters.
    upper = layers.first_where(layer => layer.top >= F64(level + 1))
    shown = if upper is none { layers[layers.size - 1] } else { lower }
    filled = ((shown.top - F64(level)) * 8.0).ceil().to_int_clamped(1, 8)
    frame.put(column, row, eighths[filled], Style {
      color: shown.color,
      background: upper?.color else sky,
    })
  }
}

fn draw_compass(edit frame: Frame, arc: Arc) {
  step = [1, 5, 15, 45].first_where(degrees => degrees * frame.columns >= 7 * arc.width) else 90
  for degrees in arc.left()..=arc.left() + arc.width {
    if degrees % step != 0 { continue }
    mark = measures.compass_mark(degrees)
    start = (degrees - arc.left()) * frame.columns / arc.width - (mark.char_count() - 1) / 2
    if start < 0 or start + mark.char_count() > frame.columns { continue }
    frame.put(start, frame.rows - 1, mark, Style {
      bold: degrees % 45 == 0,
      dim: degrees % 45 != 0,
    })
  }
}

// The cell just above a summit. `number` counts the labels from the left.
data Pin { label: Sighting, number: Int, column: Int, row: Int, is_selected: Bool }
data Area { left: Int, top: Int, width: Int, height: Int }

// Areas that are side by side need a blank column between them.
fn Area.touches(self, other: Area) -> Bool {
  @left <= other.left + other.width
    and other.left <= @left + @width
    and @top < other.top + other.height
    and other.top < @top + @height
}

// Like `touches`, but the rows just above and below count too.
fn Area.adjoins(self, other: Area) -> Bool {
  other.touches(Area { ..self, top: @top - 1, height: @height + 2 })
}

fn Pin.area(self) -> Area {
  Area { left: @column, top: @row, width: "{@number}".size, height: 1 }
}

fn place_pins(view: Panorama, scale: Scale, width: Columns, selected: Size?) -> List<Pin> {
  // **A pin is on its own summit,** and has the number that the list gives it.
  claim result.size == view.labels.size
  claim every i, label in view.labels {
    result[i].label == label
      and result[i].number == i + 1
      and result[i].column == view.viewpoint.arc.column_of(label.offset, width)
      and result[i].row == scale.row(scenery.elevation(label.offset)) - 1
      and result[i].is_selected == (selected == label.index)
  }

  columns = scenery.label_columns(view, width)
  List.filled_by(view.labels.size, i => Pin {
    label: view.labels[i],
    number: i + 1,
    column: columns[i],
    row: scale.row(scenery.elevation(view.labels[i].offset)) - 1,
    is_selected: selected == view.labels[i].index,
  })
}

// Every visible summit gets a pin, which is its number in the list if that fits. Then as many as
// have room get all of their names, the selected one first. `hidden` is a hidden summit's mark.
fn draw_labels(edit frame: Frame, placed: [Pin], hidden: Area?) {
  pins = placed.sorted_by(pin => (not pin.is_selected, pin.row))
  var taken = pins.map(pin => pin.area())
  for pin in reverse pins {
    area = pin.area()
    fits =
      area.left + area.width <= frame.columns and taken.count(other => other.touches(area)) == 1
    mark: Text = if fits { "{pin.number}" } else { "▾" }
    frame.put(pin.column, pin.row, mark, if pin.is_selected { selected_style } else { local_style })
  }

  if hidden is some(area) { taken.push(area) }
  for i, pin in pins {
    area = find_room(pins, i, taken, hidden, frame.columns) else continue
    taken.extend([area, leader(pin, area)])
    draw_names(edit frame, pin, area)
  }
}

// The line from a summit's names down to its pin.
fn leader(pin: Pin, names: Area) -> Area {
  top = names.top + names.height
  Area { left: pin.column, top, width: 1, height: pin.row - top }
}

// Names that are right over or under another pin would seem to be its own.
fn is_ambiguous(names: Area, pin: Pin, pins: [Pin]) -> Bool {
  pins.any(other => other.number != pin.number and other.area().adjoins(names))
}

// The pins get their names in turn.
fn find_room(pins: [Pin], turn: Size, taken: [Area], hidden: Area?, columns: Int) -> Area? {
  (pin, waiting) = (pins[turn], pins[turn + 1..])
  names = pin.label.peak.names.shown()
  widest = names.map(name => tui.display_width(name)).max() else panic("a summit has a name")
  width = min(widest, columns)
  var places = List<Area>()
  for top in reverse 0..=pin.row - names.size {
    for left in [pin.column - width / 2, pin.column, pin.column - width + 1] {
      area = Area { left: left.clamp(0, columns - width), top, width, height: names.size }
      line = leader(pin, area)
      if taken.any(other => other.touches(area) or other.touches(line)) { continue }
      if hidden is some(mark) and mark.adjoins(area) { continue }

      // The selected summit's names are highlighted along with its pin, so any place beats none.
      if pin.is_selected or not is_ambiguous(area, pin, pins) { places.push(area) }
    }
  }

  // Names that hang over a summit that's still waiting go high, to leave it room underneath.
  places.min_by(area => {
    covered = waiting.count(other => area.left - 1 <= other.column <= area.left + width)
    (is_ambiguous(area, pin, pins), covered, if covered > 0 { area.top } else { -area.top })
  })
}

fn draw_names(edit frame: Frame, pin: Pin, area: Area) {
  for i, name in pin.label.peak.names.shown() {
    style = [local_style, visitor_style][i]
    text = tui.truncate(name, area.width)

    // The shorter name slides along to stay over the leader.
    width = tui.display_width(text)
    left = (pin.column - width / 2).clamp(area.left, area.left + area.width - width)
    paint.put_name(
      edit frame,
      left,
      area.top + i,
      text,
      if pin.is_selected { selected_style } else { style },
    )
  }

  for row in area.top + area.height..pin.row { frame.put(pin.column, row, "│", local_style) }
}
