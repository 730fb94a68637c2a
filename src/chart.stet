// The part of the map that's on the screen, and the cursor on it. North is up.
import ./space { Place, Spot, map_reach, place_of }

// The width of a cell at each zoom, in centimeters. A cell is twice as tall as it is wide.
const cell_widths = [
  50, 100, 200, 500, 1000, 2000, 5000, 10_000, 20_000, 50_000, 100_000, 150_000, 250_000, 500_000,
  1_000_000, 2_500_000, 5_000_000,
]

type Zoom = Size where it < cell_widths.size

pub type Chart {
  pub readonly cursor: Place,
  center: Place,
  zoom: Zoom = 9,
  // These are 0 until the map has been laid out.
  pub readonly columns: Size = 0,
  pub readonly rows: Size = 0,
}

pub fn Chart.new(cursor: Place) -> Chart { Chart { cursor, center: cursor } }

pub fn Chart.cell_width(self) -> Int { cell_widths[@zoom] }

// Cells are fixed to the ground, so that things don't shift among them as the map scrolls.
fn Chart.ground_cell(self, place: Place) -> (Int, Int) {
  width = @cell_width()
  ((place.east + width / 2).floor_div(width), (width - place.north).floor_div(2 * width))
}

// Returns a column and a row, which may be off the screen.
pub fn Chart.cell(self, place: Place) -> (Int, Int) {
  (cell, center) = (@ground_cell(place), @ground_cell(@center))
  (cell.0 - center.0 + @columns / 2, cell.1 - center.1 + @rows / 2)
}

// Like `cell`, with the position inside the cell as a fraction.
pub fn Chart.position(self, place: Place) -> (F64, F64) {
  (column, row) = @cell(Place { east: 0, north: 0 })
  width = F64(@cell_width())
  (F64(column) + 0.5 + F64(place.east) / width, F64(row) + 0.5 - F64(place.north) / (2.0 * width))
}

pub fn Chart.shows(self, place: Place) -> Bool {
  (column, row) = @cell(place)
  0 <= column < @columns and 0 <= row < @rows
}

pub fn Chart.resize(edit self, columns: Size, rows: Size) {
  (@columns, @rows) = (columns, rows)
  @go_to(@cursor)
}

pub fn Chart.go_to(edit self, place: Place) {
  @cursor = place
  if not @shows(place) { @center = place }
}

// Moves by whole cells, and stops at the edge of the map. The other coordinate stays exactly as it
// is.
pub fn Chart.step(edit self, right: Int, up: Int) {
  @cursor = @stepped(@cursor, right, up)
  if not @shows(@cursor) { @center = @stepped(@center, right, up) }
}

fn Chart.stepped(self, from: Place, right: Int, up: Int) -> Place {
  Place {
    east: (from.east + right * @cell_width()).clamp(-map_reach, map_reach),
    north: (from.north + up * 2 * @cell_width()).clamp(-map_reach, map_reach),
  }
}

// Zooms in, or out if `steps` is negative.
pub fn Chart.zoom_by(edit self, steps: Int) {
  @zoom = (@zoom - steps).clamp(0, cell_widths.size - 1)
  @center = @cursor
}

// Zooms until a cell is at least this wide, if it can be.
pub fn Chart.zoom_to(edit self, cell_width: Int) {
  @zoom = cell_widths.find_where(width => width >= cell_width) else cell_widths.size - 1
  @center = @cursor
}

// Zooms in as far as it can while it shows the cursor and these places.
pub fn Chart.fit(edit self, places: [Place]) {
  var low = @cursor, high = @cursor
  for place in places {
    low = Place { east: min(low.east, place.east), north: min(low.north, place.north) }
    high = Place { east: max(high.east, place.east), north: max(high.north, place.north) }
  }

  @center = Place { east: (low.east + high.east) / 2, north: (low.north + high.north) / 2 }
  @zoom = 0
  while @zoom + 1 < cell_widths.size and not (@shows(low) and @shows(high)) { @zoom += 1 }
  @go_to(@cursor)
}

pub fn Chart.is_at_cursor(self, spot: Spot) -> Bool { @cell(place_of(spot)) == @cell(@cursor) }

pub fn Chart.passes_cursor(self, from: Spot, to: Spot) -> Bool {
  (a, b, cursor) = (@position(place_of(from)), @position(place_of(to)), @cell(@cursor))
  (run, fall) = (b.0 - a.0, b.1 - a.1)
  if run == 0.0 and fall == 0.0 { return @is_at_cursor(from) }

  (across, down) = (F64(cursor.0) + 0.5 - a.0, F64(cursor.1) + 0.5 - a.1)
  nearest = ((across * run + down * fall) / (run * run + fall * fall)).clamp(0.0, 1.0)

  // That's as far as the corners of the cursor's cell.
  (across - nearest * run).hypot(down - nearest * fall) <= 0.71
}
