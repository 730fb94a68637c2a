// Writes the signboard to a file in the working folder.
import io
import unicode
import ./app { App, Notice }
import ./signboard { Board }

// `stem` is the file's name without ".svg". Only the user's `y` lets it replace a file.
pub data Export { stem: Text, shows_roofs: Bool, may_replace: Bool = false }

data IsTheMap {}

pub fn suggested_stem(viewpoint: Str) -> Text {
  "board-" + unicode.lower(viewpoint).replace(" ", "-").replace("/", "-")
}

// Writes the board, or says why it can't, or asks whether to replace a file that's already there.
pub fn carry_out(edit app: App, export: Export, map_path: Path) {
  // **Writing a board never changes the map,** and leaves nothing to undo.
  claim app.map == old app.map and app.past == old app.past and app.future == old app.future

  view = app.panorama()
  board = Board.new(app.map, view, export.shows_roofs)
  write(board, export, map_path) catch e {
    match e {
      io.Error(problem) if problem.reason is :exists => app.export_to_confirm = export
      io.Error(problem) => app.say("Not exported: {problem}")
      IsTheMap(_) => app.say("Not exported: that's the map's own file.")
    }

    return
  }

  summits = view.labels.size.with_noun("summit", "summits")
  roofs = if export.shows_roofs { "" } else { " and no roofs" }
  app.notice = Notice {
    text: "Wrote {export.stem}.svg, with {summits}{roofs}.",
    clash: board.clash,
  }
}

fn write(board: Board, export: Export, map_path: Path) {
  claim if not export.may_replace { io.save never called }
  claim before io.save(target, _) { io.is_same_file(target, map_path) returned false }
  claim before io.save_new(target, _) { io.is_within(target, map_path) returned false }
  claim never uses files except [io.is_same_file, io.is_within, io.save, io.save_new]

  path: Path = "./{export.stem}.svg"

  // A new map has no file yet, so its path is compared too.
  if io.is_same_file(path, map_path) or io.is_within(path, map_path) { fail IsTheMap {} }

  if export.may_replace { io.save(path, board.svg) } else { io.save_new(path, board.svg) }
}
