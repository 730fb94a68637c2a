// Puts a file's list of peaks on the map.
import io
import system
import ./app { App }
import ./merging { Merge }
import ./peak_list { BadList, PeakList }
import ./survey

// Does the import that the user has asked for, if there is one. A refusal leaves its form open.
pub fn carry_out(edit app: App) {
  // **The list's file is never changed.**
  claim never uses files except [files.read]

  // **An import is whole or not at all.** If the map changes, one undo brings back the old one.
  claim app.map == old app.map or (app.question is none and app.past.last()?.value == old app.map)

  name = app.file_to_import.take() else return
  put_on_map(edit app, peak_list.read(read_file(name), app.anchor())) catch e {
    reason = match e {
      io.Error(problem) => problem.unquoted()
      BadList(bad) => "{bad.reason}."
      survey.Refusal(refusal) => refusal.message
    }

    if edit app.question is some(question) { question.form.problem = "Not imported: {reason}" }
    return
  }

  app.question = none
  app.selected = none
  app.show_whole_map()
}

fn read_file(name: Str) -> Text {
  // The name was typed by whoever runs the program, so it can be any file of theirs.
  path = system.any_path(name)

  // Reading a pipe or a device might never end.
  if io.stat(path) is some(stat) and stat.kind is not :file { fail io.error(path, :not_file) }
  io.read_text(path)
}

fn put_on_map(edit app: App, list: PeakList) {
  merge = Merge.new(app.map.peaks, list.rows)
  (added, moved) = (merge.added.size, merge.count_moved(app.map.peaks))
  app.change([:place_peaks(merge.spots, merge.added)])

  unchanged = list.rows.size - added - moved
  app.say(
    "Imported: {added} added, {moved} moved, {unchanged} unchanged, {list.off_the_map} off the map."
  )
}
