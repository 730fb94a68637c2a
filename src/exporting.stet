// Writes the signboard to a file in the working folder.
import io
import unicode
import ./app { App }
import ./signboard { Board }

// If a requested file is already there, the export waits until the user confirms it.
pub type Stage = requested | waiting | confirmed

// `stem` is the file's name without ".svg".
pub data Export { stem: Text, shows_roofs: Bool, stage: Stage = :requested }

data IsTheMap {}

pub fn suggested_stem(viewpoint: Str) -> Text {
  "board-" + unicode.lower(viewpoint).replace(" ", "-").replace("/", "-")
}

// Does the export that the user has asked for, if there is one.
pub fn carry_out(edit app: App, map_path: Path) {
  // **Writing a board never changes the map,** and leaves nothing to undo.
  claim app.map == old app.map and app.past == old app.past and app.future == old app.future

  if app.export?.stage is none | some(:waiting) { return }

  export = app.export.take() else return
  board = Board.new(app.map, app.panorama(), export.shows_roofs)
  write(board, export, map_path) catch e {
    match e {
      io.Error(problem) if problem.reason is :exists => app.export = Export {
        ..export,
        stage: :waiting,
      }
      io.Error(problem) => app.say("Not exported: {problem}")
      IsTheMap(_) => app.say("Not exported: that's the map's own file.")
    }

    return
  }

  summits = app.panorama().labels.size.with_noun("summit", "summits")
  roofs = if export.shows_roofs { "" } else { " and no roofs" }
  app.say("Wrote {export.stem}.svg, with {summits}{roofs}.")
  app.clash = board.clash
}

fn write(board: Board, export: Export, map_path: Path) {
  claim if export.stage is not :confirmed { io.save never called }
  claim before io.save(target, _) { io.is_same_file(target, map_path) returned false }
  claim before io.save_new(target, _) { io.is_within(target, map_path) returned false }
  claim never uses files except [io.is_same_file, io.is_within, io.save, io.save_new]

  path: Path = "./{export.stem}.svg"

  // A new map has no file yet, so its path is compared too.
  if io.is_same_file(path, map_path) or io.is_within(path, map_path) { fail IsTheMap {} }

  if export.stage is :confirmed { io.save(path, board.svg) } else { io.save_new(path, board.svg) }
}
