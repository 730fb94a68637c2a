// What each key does.
import extra/tui { Key }
import ./app { App }
import ./drawing
import ./questions { ask }

// Returns false if the key means nothing now.
pub fn press(edit app: App, key: Key, has_shift: Bool) -> Bool {
  app.notice.clear()
  match app.mode {
    :browsing => edit_map(edit app, key) or look_around(edit app, key, has_shift)
    :drawing(_) => draw_line(edit app, key) or look_around(edit app, key, has_shift)
  }
}

pub fn hint(app: App) -> Text {
  match app.mode {
    :browsing => "v viewpoint  Tab summit  p peak  r ridge  o roof  q quit"
    :drawing(sketch) => "New {sketch.kind.name}, {sketch.points.size.with_noun("point", "points")}: Space add  Backspace take back  Enter finish  Esc cancel"
  }
}

fn draw_line(edit app: App, key: Key) -> Bool {
  match key {
    :char(' ') => drawing.point_at_cursor(edit app)
    :backspace => drawing.remove_point(edit app)
    :enter => drawing.ask_for_name(edit app)
    :escape => app.mode = :browsing
    else => return false
  }

  true
}

fn edit_map(edit app: App, key: Key) -> Bool {
  match key {
    :char('p') => ask(edit app, :new_peak)
    :char('r') => drawing.start(edit app, :ridge)
    :char('o') => drawing.start(edit app, :roof)
    :char('n') => ask(edit app, :new_viewpoint)
    :char('e') | :enter => if app.need_selection() is some(item) { ask(edit app, :revise(item)) }
    else => return false
  }

  true
}

fn look_around(edit app: App, key: Key, has_shift: Bool) -> Bool {
  stride = if has_shift { 5 } else { 1 }
  match key {
    :left | :char('h') => app.move_cursor(-stride, 0)
    :right | :char('l') => app.move_cursor(stride, 0)
    :up | :char('k') => app.move_cursor(0, stride)
    :down | :char('j') => app.move_cursor(0, -stride)
    :char(letter) if letter is 'H' | 'J' | 'K' | 'L' =>
      return look_around(edit app, :char(letter.lower_ascii()), true)
    :char('+' | '=') => app.chart.zoom_out(-1)
    :char('-') => app.chart.zoom_out(1)
    :char('f') => app.show_whole_map()
    :char('g') => ask(edit app, :go_to)
    :char('c') => app.select(:viewpoint(app.standing))
    :char(' ') => app.select_next_at_cursor()
    :char('z') => app.next_layout()
    :tab => app.step_through_peaks(if has_shift { -1 } else { 1 })
    :char('v') => app.next_viewpoint()
    :char(',') => app.turn(-5)
    :char('.') => app.turn(5)
    :char('<') => app.widen(-10)
    :char('>') => app.widen(10)
    else => return false
  }

  true
}
