// viewboard [FILE] [--empty]
//
// Shows which mountains can be seen from a lodge, and designs a signboard that names them.
import cli
import io
import screen_io { ScreenIo }
import terminal
import extra/term_ui as ui
import ./alt_escape
import ./app { App }
import ./exporting
import ./jobs
import ./questions
import ./sample
import ./storage { MapFile }
import ./survey { Survey }
import ./view

// Composes a labeled skyline from a map of peaks, ridges and roofs. The map is saved in FILE, or in
// lodge.json, as it changes.
data Options {
  file: cli.File?,
  empty: Bool,  // start a new map with nothing on it, and not from the sample
}

Options is cli.Cli { file as "FILE" }

// How long the program has to finish after a signal such as SIGTERM.
const time_to_stop = 5s
const save_interval = 500ms

// Only the last two of these can replace a file, and their own claims say when.
claim never uses files except [files.read, io.save_new, MapFile.save_changes, exporting.write]

data State { app: App, file: MapFile }

fn open(path: Path, is_empty: Bool) -> State {
  (file, map) = storage.open(path, if is_empty { sample.empty() } else { sample.ghorepani() })
  var app = App.new(map)
  match (file.exists(), is_empty) {
    (false, true) => questions.ask_for_first_viewpoint(edit app)
    (false, false) =>
      app.say("This is a sample. For your own map, run with a new file's name and --empty.")
    (true, true) => app.say("This file already has a map. For an empty one, name a new file.")
    (true, false) => {}
  }

  State { app, file }
}

// Editing goes on after a failure, and the save is tried again.
fn autosave(path: Path, edit state: State) {
  if state.file.holds(state.app.map) {
    state.app.save_problem = none
    return
  }

  if ui.every("save", save_interval) {
    state.file.save_changes(path, state.app.map) catch e { state.app.save_problem = "{e}" }
  }
}

// Takes over the terminal, runs the view until it ends, and then puts the terminal back.
fn run_on_screen(path: Path, edit state: State) -> u8 {
  (ending, received) = terminal.full_screen(time_to_stop, screen => with ScreenIo = screen.io() {
    with ScreenIo = alt_escape.Respelling {} {
      ui.run(edit state, view.options, (edit draft, edit provider) => with ui.View = edit provider {
        view.show(edit draft.app)
        jobs.carry_out(edit draft.app, path)
        autosave(path, edit draft)
      })
    }
  }) catch e {
    return io.report(1, "viewboard: can't use the terminal: {e}")
  }

  // If a signal stopped the program, it exits by that signal once main has returned.
  if received is some(signal) { Signals.exit_with_signal(signal) }
  match ending {
    :quit => 0
    :interrupted => 130  // as a shell reports Ctrl-C
  }
}

// Keeps a map that its own file won't take.
fn rescue(map: Survey) {
  claim io.save_new(_, storage.to_json(map).bytes) returned _
    or Console.print(storage.to_json(map)) called

  path: Path = "./unsaved-{Clock.now().ms()}.json"
  text = storage.to_json(map)
  io.save_new(path, text) catch e {
    Console.print(text)
    return Log.line("viewboard: the map is printed above, since it can't be kept in {e}")
  }

  Log.line("viewboard: your changes are kept in {path.display()}")
}

fn main() -> u8 {
  // **However the editor ends, the map is saved or rescued.**
  claim after run_on_screen(_, _) returned _ { MapFile.save_at_exit returned _ or rescue called }

  options = cli.read<Options>("viewboard") catch e { return cli.report(e) }
  path: Path = if options.file is some(file) { file.path() } else { "lodge.json" }
  var state = open(path, options.empty) catch e {
    return io.report(1, "viewboard: can't read the map: {e}")
  }

  code = run_on_screen(path, edit state)
  state.file.save_at_exit(path, state.app.map) catch e {
    rescue(state.app.map)
    return io.report(1, "viewboard: can't save the map: {e}")
  }

  code
}
