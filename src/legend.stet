// The list of summits, in order of bearing from the left edge of the view.
import extra/tui { Frame, Style }
import ./measures
import ./paint
import ./panorama { Panorama, Sighting }
import ./survey { Survey }

const names_column = 11

// `selected` is a position in the survey's peaks, and is kept in sight.
pub fn draw(edit frame: Frame, map: Survey, view: Panorama, selected: Size?) {
  if map.peaks.is_empty() {
    frame.put(1, 0, "No peaks yet. Press p.", Style { dim: true })
  }

  for row, entry in entries(view, frame.rows, selected) {
    draw_row(edit frame, row, entry.sighting, entry.number, selected == entry.sighting.index)
  }
}

// `number` is only shown for a visible summit.
data Entry { sighting: Sighting, number: Int }

// The part of the list that's scrolled into sight.
fn entries(view: Panorama, rows: Size, selected: Size?) -> List<Entry> {
  // **A number belongs to one summit,** as it does on the skyline's pins.
  claim every entry in result {
    if entry.sighting.status is :visible { view.labels.get(entry.number - 1) == entry.sighting }
  }

  claim result.size == min(rows, view.sightings.size)
  claim every row, entry in result {
    entry.sighting == view.sightings[first_shown(view, rows, selected) + row]
  }

  first = first_shown(view, rows, selected)
  List.filled_by(min(rows, view.sightings.size), row => Entry {
    sighting: view.sightings[first + row],
    number: labels_before(view, first + row) + 1,
  })
}

fn labels_before(view: Panorama, position: Size) -> Size {
  require position < view.sightings.size
  claim if view.sightings[position].status is :visible {
    view.labels.get(result) == view.sightings[position]
  }

  prove view.sightings
    == view.sightings[..position] + [view.sightings[position]] + view.sightings[position + 1..]
  view.sightings[..position].count(sighting => sighting.status is :visible)
}

fn first_shown(view: Panorama, rows: Size, selected: Size?) -> Size {
  claim every i, sighting in view.sightings {
    if selected == sighting.index and rows > 0 { result <= i < result + rows }
  }

  position = view.sightings.find_where(sighting => selected == sighting.index) else 0
  (position - rows / 2).clamp(0, max(view.sightings.size - rows, 0))
}

fn draw_row(edit frame: Frame, row: Int, sighting: Sighting, number: Int, is_selected: Bool) {
  (mark, note, look): (Text, Text, Style) = match sighting.status {
    :visible => ("{number}", "{measures.meters(sighting.peak.spot.height)} m", Style {})
    :hidden(_) => ("×", "hidden", Style { color: :red })
    :out_of_view => ("·", "off view", Style { dim: true })
  }

  style = Style { ..look, reverse: is_selected }
  start = "{mark.pad_start(3)} {measures.bearing(sighting.offset).pad_start(6)}"
  frame.put(0, row, start.pad_end(frame.columns), style)

  // A height gives way to long names, but the reason why a summit can't be seen doesn't.
  full = frame.columns - names_column
  has_note = sighting.status is not :visible
    or tui.display_width(sighting.peak.names.joined()) + note.size < full
  room = if has_note { full - note.size - 1 } else { full }
  if room < 5 { return }

  if has_note { frame.put(frame.columns - note.size, row, note, style) }
  paint.put_name(edit frame, names_column, row, fitted(sighting.peak.names, room), style)
}

// A long name is shortened, so that it can't push out the other one.
pub fn fitted(names: survey.Names, columns: Int) -> Text {
  require columns >= 5

  if names.shown() is [only] { return tui.truncate(only, columns) }

  room = columns - 3
  local = tui.truncate(names.local, max(room / 2, room - tui.display_width(names.visitor)))
  "{tui.truncate(names.visitor, room - tui.display_width(local))} / {local}"
}

expect fitted(survey.Names { local: "Sagarmatha", visitor: "Everest" }, 20)
  == "Everest / Sagarmatha"

expect fitted(survey.Names { local: "Sagarmatha", visitor: "Everest" }, 13) == "Ever… / Saga…"
expect fitted(survey.Names { local: "Lhotse", visitor: "Lhotse" }, 6) == "Lhotse"
expect fitted(survey.Names { local: "Lhotse", visitor: "Lhotse" }, 5) == "Lhot…"
