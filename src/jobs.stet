// Work on a file that a form has asked for. The screen's code touches no file, so it leaves a job
// in the editor's state, and main has it carried out before the next key.
import ./app { App }
import ./exporting { Export }
import ./importing { NotImported }
import ./questions

pub type Job = import_list(file: Text) | export(Export)

// Does the job, if there is one, and closes its form. A list that's refused leaves the form open.
pub fn carry_out(edit app: App, map_path: Path) {
  // **An import is whole or not at all.** If the map changes, one undo brings back the old one.
  claim app.map == old app.map or (app.question is none and app.past.last()?.value == old app.map)

  // Nothing but an import changes the map here.
  claim if old app.job is not some(:import_list(_)) {
    app.map == old app.map and app.past == old app.past and app.future == old app.future
  }

  job = app.job.take() else return
  match job {
    :export(export) => exporting.carry_out(edit app, export, map_path)
    :import_list(file) => importing.carry_out(edit app, file) catch NotImported(refusal) {
      return questions.refuse(edit app, "Not imported: {refusal.reason}")
    }
  }

  app.question = none
}
