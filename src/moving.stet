// Picking something up and carrying it with the cursor. The map changes only when it's put down.
import ./app { App, Item }
import ./space { Height }
import ./survey { Change, Viewpoint }

pub data Load { item: Item, height: Height }

pub fn pick_up(edit app: App, item: Item) {
  spot = app.spot_of(item) else return app.say("Move a line by its points. Put the cursor on one.")
  app.select(item)
  app.mode = :carrying(Load { item, height: spot.height })
}

// Carries the viewpoint. It zooms in if it has to, so that a step isn't a day's walk.
pub fn walk(edit app: App) {
  pick_up(edit app, :viewpoint(app.standing))
  if app.chart.cell_width() > 100 * space.meter { app.chart.zoom_to(5 * space.meter) }
}

pub fn raise(edit app: App, load: Load, meters: Int) {
  height = Height.of(load.height + meters * space.meter)
    else return app.say("There's no land at that height.")
  app.mode = :carrying(Load { ..load, height })
}

// What putting it down at the cursor would do.
pub fn change_for(app: App, load: Load) -> Change {
  spot = app.chart.cursor.at_height(load.height)
  match load.item {
    :peak(index) => :move_peak(index, spot)
    :viewpoint(index) => :set_viewpoint(index, Viewpoint { ..app.map.viewpoints[index], spot })
    :corner(line, point) => :move_corner(app.map.lines[line].points[point], spot)
    :line(_) => panic("a whole line is never picked up")
  }
}

pub fn put_down(edit app: App, load: Load) {
  if app.attempt(change_for(app, load)) { app.mode = :browsing }
}

pub fn put_back(edit app: App, load: Load) {
  app.mode = :browsing
  app.select(load.item)
}
