// Paints the map from above.
import extra/tui { Color, Frame, Style }
import ./app { App }
import ./chart { Chart }
import ./measures
import ./paint
import ./panorama { Panorama }
import ./space { Place, place_of }
import ./survey { Survey }

const view_edge_color = Color.numbered(240)

// The bit for each dot of a Braille cell, by its column and row.
const dot_bits = [[0x01, 0x02, 0x04, 0x40], [0x08, 0x10, 0x20, 0x80]]

// Lines are drawn in Braille, which has 2 by 4 dots in a cell. A cell takes its last line's color.
data Dots { columns: Int, rows: Int, cells: Map<(Int, Int), (Int, Color)> = Map() }

// The ends are in cells. Only the part on the screen is walked, since an end can be far outside.
fn Dots.line(edit self, from: (F64, F64), to: (F64, F64), color: Color) {
  (x, y) = (from.0 * 2.0, from.1 * 4.0)
  (run, fall) = (to.0 * 2.0 - x, to.1 * 4.0 - y)
  @set(x, y, color)
  if run.abs() > fall.abs() {
    for column in 0..@columns * 2 {
      along = (F64(column) + 0.5 - x) / run
      if 0.0 <= along <= 1.0 { @set(F64(column), y + along * fall, color) }
    }
  } else if fall != 0.0 {
    for row in 0..@rows * 4 {
      along = (F64(row) + 0.5 - y) / fall
      if 0.0 <= along <= 1.0 { @set(x + along * run, F64(row), color) }
    }
  }
}

fn Dots.set(edit self, x: F64, y: F64, color: Color) {
  column = x.floor().to_int(0, @columns * 2 - 1) else return
  row = y.floor().to_int(0, @rows * 4 - 1) else return
  edit cell = @cells.get_or_insert((column / 2, row / 4), (0, color))
  cell = (cell.0 | dot_bits[column % 2][row % 4], color)
}

fn Dots.draw(self, edit frame: Frame) {
  for (column, row), (bits, color) in @cells {
    glyph = Char.of(u32(0x2800 + bits)) else panic("Braille has every pattern")
    frame.put(column, row, "{glyph}", Style { color })
  }
}

pub fn draw(edit frame: Frame, app: App, map: Survey, view: Panorama) {
  if frame.columns == 0 or frame.rows == 0 { return }

  chart = app.chart
  var dots = Dots { columns: frame.columns, rows: frame.rows }
  add_view_edges(edit dots, chart, view.viewpoint)
  cut = add_line_of_sight(edit dots, chart, view, app.selected_peak())
  blamed = view.obstruction_of(app.selected_peak())?.cause
  for index, line in map.lines {
    color = if blamed == :line(index) {
      paint.obstruction_color
    } else {
      line_color(app, index, line.kind)
    }

    for i in 1..line.points.size {
      dots.line(
        chart.position(place_of(line.points[i - 1])),
        chart.position(place_of(line.points[i])),
        color,
      )
    }
  }

  dots.draw(edit frame)
  frame.put(0, frame.rows - 1, "└───┘ {measures.rough_length(F64(4 * chart.cell_width()))}", Style {
    dim: true,
  })

  mark(edit frame, chart, chart.cursor, "+", :usual)
  if app.selected_line() is some(index) {
    for point in map.lines[index].points {
      mark(edit frame, chart, place_of(point), "•", paint.selection_color)
    }
  }

  if app.mode is :drawing(sketch) {
    for point in sketch.points {
      mark(edit frame, chart, place_of(point), "•", paint.selection_color)
    }
  }

  for peak in map.peaks { mark(edit frame, chart, place_of(peak.spot), "▲", :usual) }
  if cut is some(place) { mark(edit frame, chart, place, "×", paint.obstruction_color) }
  for viewpoint in map.viewpoints {
    mark(edit frame, chart, place_of(viewpoint.spot), "o", :cyan)
  }

  mark(edit frame, chart, place_of(view.viewpoint.spot), "@", :cyan)
}

fn line_color(app: App, index: Size, kind: survey.Kind) -> Color {
  is_sketch = index == app.map.lines.size
  if is_sketch or app.selected_line() == index { return paint.selection_color }
  match kind {
    :ridge => :green
    :roof => :rgb(200, 140, 84)
  }
}

fn add_view_edges(edit dots: Dots, chart: Chart, viewpoint: survey.Viewpoint) {
  eye = chart.position(place_of(viewpoint.spot))
  length = F64(3 * space.map_reach / chart.cell_width())
  for degrees in [viewpoint.arc.left(), viewpoint.arc.left() + viewpoint.arc.width] {
    angle = F64(degrees).to_radians()
    dots.line(
      eye,
      (eye.0 + angle.sin() * length, eye.1 - angle.cos() * length / 2.0),
      view_edge_color,
    )
  }
}

// It stops at the obstruction, if there is one, and returns that place.
fn add_line_of_sight(edit dots: Dots, chart: Chart, view: Panorama, peak: Size?) -> Place? {
  sighting = try view.sighting_of(try peak)
  (stand, summit) = (place_of(view.viewpoint.spot), place_of(sighting.peak.spot))
  cut = view.obstruction_of(peak).map(found => stand.toward(summit, found.fraction()))
  dots.line(chart.position(stand), chart.position(cut else summit), :cyan)
  cut
}

fn mark(edit frame: Frame, chart: Chart, place: Place, glyph: Str, color: Color) {
  cell = chart.cell(place)
  frame.put(cell.0, cell.1, glyph, Style {
    color,
    bold: true,
    reverse: cell == chart.cell(chart.cursor),
  })
}
