// What each key does.
import extra/tui { Key }
import ./app { App }

// Returns false if the key means nothing now.
pub fn press(edit app: App, key: Key, has_shift: Bool) -> Bool {
  app.notice.clear()
  look_around(edit app, key, has_shift)
}

fn look_around(edit app: App, key: Key, has_shift: Bool) -> Bool {
  match key {
    :tab => app.step_through_peaks(if has_shift { -1 } else { 1 })
    :char('v') => app.next_viewpoint()
    :char(',') => app.turn(-5)
    :char('.') => app.turn(5)
    :char('<') => app.widen(-10)
    :char('>') => app.widen(10)
    else => return false
  }

  true
}
