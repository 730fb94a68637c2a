// Types into the real view, with no terminal.
import extra/term_ui as ui
import ./alt_escape
import ./app { App, Item }
import ./jobs
import ./sample
import ./survey { Survey }
import ./view

pub const up = "\x1b[A"
pub const page_up = "\x1b[5~"
pub const page_down = "\x1b[6~"
pub const delete = "\x1b[3~"
pub const back_tab = "\x1b[Z"
pub const escape = "\x1b"
pub const clear_field = "\x15"

// A terminal sends Alt and a key as Esc and then that key.
pub fn alt(key: Str) -> Text { escape + key }

// Alt with each ASCII key, which includes Esc and the Ctrl keys, and with some letters beyond that.
// Terminals have two ways to send Alt with an arrow or a key such as Delete.
pub fn alt_keys() -> List<Text> {
  var keys = List.filled_by(128, code => alt("{Char(u8(code))}"))
  for key in ["é", "ध", back_tab, "\x1bOP"] { keys.push(alt(key)) }
  for arrow in "ABCDFH".chars { keys += [alt("\x1b[{arrow}"), "\x1b[1;3{arrow}"] }
  for number in 1..=6 { keys += [alt("\x1b[{number}~"), "\x1b[{number};3~"] }
  keys
}

pub data Driver { app: App, session: ui.Session, screen: Text = "" }

pub fn Driver.new(map: Survey, size: (Int, Int) = (100, 30)) -> Driver {
  var driver = Driver { app: App.new(map), session: ui.Session.new(size) }
  driver.press("")
  driver
}

// The keys arrive at one instant, so an Esc that's meant as itself has to come last.
pub fn Driver.press(edit self, keys: Str) {
  input = alt_escape.respelled(keys.bytes).utf8_lossy()
  @session.send_keys(input, uses_alt: view.options.uses_alt)
  @screen =
    @session.render((edit provider) => with ui.View = edit provider { view.show(edit @app) }).text()
}

// Presses the keys, and then does the job that they ask for, as main does. The test needs a fake
// disk. The map's file is taken to be map.svg, so that an export can aim at it.
pub fn Driver.submit(edit self, keys: Str) {
  @press(keys)
  jobs.carry_out(edit @app, "map.svg")
  @press("")
}

// Starts from the sample map.
pub fn after(keys: Str) -> Driver {
  var driver = Driver.new(sample.ghorepani())
  driver.press(keys)
  driver
}

// Returns the sample map after these keys are pressed on one thing in it.
pub fn edited(item: Item, keys: Str) -> Survey {
  var driver = after("")
  driver.app.select(item)
  driver.press(keys)
  driver.app.map
}

pub fn sample_with(change: survey.Change) -> Survey {
  var map = sample.ghorepani()
  map.apply(change)
  map
}
