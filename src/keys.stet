// What each key does while no dialog is open. dialogs.stet has the keys that work in one.
import extra/term_ui as ui
import extra/tui { Key }
import ./app { App, Notice }
import ./drawing
import ./moving
import ./questions { ask }

pub const help = """
  LOOK                                 MAP
  v      next viewpoint                arrows, hjkl  move the cursor
  w      walk the viewpoint                          (Shift: 5 steps)
  , .    turn left, right              + -    zoom in, out
  < >    narrower, wider               f      fit the whole map
  Tab    next summit (Shift: back)     c      go to the viewpoint
  b      show what blocks it           g      go by bearing, distance
  z      big skyline, big map, both    G      go to a latitude, longitude
                                       Space  next thing in this cell

  ADD AT THE CURSOR                    CHANGE WHAT'S SELECTED
  p      peak                          e      edit names and numbers
  r      ridge                         m      move
  o      roof                          d      remove
  n      viewpoint                     u U    undo, redo

  a      anchor the map at the viewpoint's latitude and longitude
  i      import a list of peaks from a CSV file
  x      export the signboard          q      quit (the map saves itself)

  ▲ peak   @ you   o other viewpoint   × line of sight is cut
  """

pub fn listen(edit app: App) {
  ui.on_event(
    event => event is :key(key, mods)
      and mods is :plain | :shift
      and press(edit app, key, mods.has_shift)
  )
  if app.mode is :browsing and ui.is_pressed(:char('q')) { ui.quit() }
}

// Returns false if the key means nothing now.
fn press(edit app: App, key: Key, has_shift: Bool) -> Bool {
  app.notice = Notice {}
  match app.mode {
    :browsing => edit_map(edit app, key) or look_around(edit app, key, has_shift)
    :carrying(load) => carry(edit app, load, key) or steer(edit app, key, has_shift)
    :drawing(_) => draw_line(edit app, key) or look_around(edit app, key, has_shift)
  }
}

pub fn hint(app: App) -> Text {
  match app.mode {
    :browsing => "? help  v view  w walk  Tab summit  p peak  r ridge  o roof  x export  q quit"
    :carrying(_) => `Moving: arrows  [ ] down/up 1 m  { } 10 m  + - zoom  Enter keep  Esc cancel`
    :drawing(sketch) => "New {sketch.kind.name}, {sketch.points.size.with_noun("point", "points")}: Space add  Backspace take back  Enter finish  Esc cancel"
  }
}

fn draw_line(edit app: App, key: Key) -> Bool {
  match key {
    :char(' ') => drawing.point_at_cursor(edit app)
    :backspace => drawing.remove_point(edit app)
    :enter => drawing.ask_for_name(edit app)
    :escape => app.mode = :browsing
    else => return false
  }

  true
}

fn edit_map(edit app: App, key: Key) -> Bool {
  match key {
    :char('p') => ask(edit app, :new_peak)
    :char('r') => drawing.start(edit app, :ridge)
    :char('o') => drawing.start(edit app, :roof)
    :char('w') => moving.walk(edit app)
    :char('m') => if app.need_selection() is some(item) { moving.pick_up(edit app, item) }
    :char('n') => ask(edit app, :new_viewpoint)
    :char('d') | :delete => if app.need_selection() is some(item) { app.remove(item) }
    :char('a') => ask(edit app, :set_anchor)
    :char('i') => if app.need_anchor() { ask(edit app, :import_list) }
    :char('x') => ask(edit app, :export)
    :char('u') => app.undo()
    :char('U') => app.redo()
    :char('e') | :enter => if app.need_selection() is some(item) { ask(edit app, :revise(item)) }
    else => return false
  }

  true
}

fn carry(edit app: App, load: moving.Load, key: Key) -> Bool {
  match key {
    :char(']') => moving.raise(edit app, load, 1)
    :char('[') => moving.raise(edit app, load, -1)
    :char('}') | :page_up => moving.raise(edit app, load, 10)
    :char('{') | :page_down => moving.raise(edit app, load, -10)
    :enter => moving.put_down(edit app, load)
    :escape => moving.put_back(edit app, load)
    else => return false
  }

  true
}

fn look_around(edit app: App, key: Key, has_shift: Bool) -> Bool {
  match key {
    :tab => app.step_through_peaks(if has_shift { -1 } else { 1 })
    :char(' ') => app.select_next_at_cursor()
    :char('b') => app.show_obstruction()
    :char('g') => ask(edit app, :go_to)
    :char('G') => if app.need_anchor() { ask(edit app, :go_to_location) }
    :char('c') => app.select(:viewpoint(app.standing))
    :char('v') => app.next_viewpoint()
    else => return steer(edit app, key, has_shift)
  }

  true
}

// These work in every mode.
fn steer(edit app: App, key: Key, has_shift: Bool) -> Bool {
  stride = if has_shift { 5 } else { 1 }
  match key {
    :left | :char('h') => app.move_cursor(-stride, 0)
    :right | :char('l') => app.move_cursor(stride, 0)
    :up | :char('k') => app.move_cursor(0, stride)
    :down | :char('j') => app.move_cursor(0, -stride)
    :char(letter) if letter is 'H' | 'J' | 'K' | 'L' =>
      return steer(edit app, :char(letter.lower_ascii()), true)
    :char('+' | '=') => app.chart.zoom_by(1)
    :char('-') => app.chart.zoom_by(-1)
    :char('f') => app.show_whole_map()
    :char('?') => app.shows_help = true
    :char('z') => app.next_layout()
    :char(',') => app.turn(-5)
    :char('.') => app.turn(5)
    :char('<') => app.widen(-10)
    :char('>') => app.widen(10)
    else => return false
  }

  true
}
