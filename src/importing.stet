// Puts a file's list of peaks on the map.
import io
import system
import ./app { App }
import ./merging { Merge }
import ./peak_list { BadList, PeakList }
import ./survey

pub data NotImported { reason: Text }

pub fn carry_out(edit app: App, file: Str) {
  // **The list's file is never changed.**
  claim never uses files except [files.read]

  put_on_map(edit app, peak_list.read(read_file(file), app.anchor())) catch e {
    fail NotImported {
      reason: match e {
        io.Error(problem) => problem.unquoted()
        BadList(bad) => "{bad.reason}."
        survey.Refusal(refusal) => refusal.message
      },
    }
  }

  app.selected = none
  app.show_whole_map()
}

fn read_file(name: Str) -> Text {
  // The name was typed by whoever runs the program, so it can be any file of theirs.
  path = system.any_path(name)

  // Reading a pipe or a device might never end.
  if io.stat(path) is some(stat) and stat.kind is not :file { fail io.error(path, :not_file) }
  io.read_text(path)
}

fn put_on_map(edit app: App, list: PeakList) {
  merge = Merge.new(app.map.peaks, list.rows)
  (added, moved) = (merge.added.size, merge.count_moved(app.map.peaks))
  app.change([:place_peaks(merge.spots, merge.added)])

  unchanged = list.rows.size - added - moved
  app.say(
    "Imported: {added} added, {moved} moved, {unchanged} unchanged, {list.off_the_map} off the map."
  )
}
