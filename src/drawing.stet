// Drawing a ridge or a roof, a point at a time.
import ./app { App }
import ./questions { ask }
import ./space { Spot, meter, place_of }
import ./survey { Kind, Line, Name, Points }

pub data Sketch { kind: Kind, points: List<Spot> = [] }

// Returns none until there are enough points.
pub fn Sketch.to_line(self, name: Name) -> Line? {
  Line { kind: @kind, name, points: try Points.of(@points) }
}

// The first point is at the cursor.
pub fn start(edit app: App, kind: Kind) {
  app.mode = :drawing(Sketch { kind })
  if kind is :roof { app.chart.zoom_to(1 * meter) }
  point_at_cursor(edit app)
}

// A ridge joins the peak or the corner that's under the cursor. Any other point needs a height.
pub fn point_at_cursor(edit app: App) {
  if app.sketch().kind is :ridge and joint_at_cursor(app) is some(spot) {
    app.chart.go_to(place_of(spot))
    return add_point(edit app, spot)
  }

  ask(edit app, :new_point)
}

// What's selected only has to be in the cursor's cell. Anything else has to be at its exact place.
fn joint_at_cursor(app: App) -> Spot? {
  if app.selected is some(item)
      and item is :peak(_) | :corner(_, _)
      and app.spot_of(item) is some(spot)
      and app.chart.is_at_cursor(spot) {
    return spot
  }

  ridges = app.map.lines.filter(line => line.kind is :ridge)
  spots = app.map.peaks.map(peak => peak.spot) + ridges.flat_map(ridge => ridge.points)
  spots.first_where(other => place_of(other) == app.chart.cursor)
}

pub fn add_point(edit app: App, spot: Spot) {
  sketch = app.sketch()
  if sketch.points.last() == spot { return app.say("Move the cursor to the next point first.") }
  app.mode = :drawing(Sketch { ..sketch, points: sketch.points + [spot] })
}

pub fn remove_point(edit app: App) {
  if edit app.mode is :drawing(sketch) { _ = sketch.points.pop() }
}

pub fn ask_for_name(edit app: App) {
  if app.sketch().points.size < 2 {
    return app.say("A line needs two points. Space adds one at the cursor.")
  }

  ask(edit app, :new_line)
}

pub fn finish(edit app: App, name: Name) {
  line = app.sketch().to_line(name) else panic("only a whole line is named")
  app.change([:add_line(line)])
  app.mode = :browsing
  app.select(:line(app.map.lines.size - 1))
}
