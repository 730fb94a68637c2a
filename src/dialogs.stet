// The boxes that open over the screen.
import extra/term_ui as ui
import extra/tui { Style }
import ./app { App }
import ./exporting { Export }
import ./fields { Field, Mistake, NoName }
import ./form { Form }
import ./keys
import ./questions
import ./survey { Refusal }

pub fn show(edit app: App) {
  show_question(edit app)
  if app.shows_help { show_help(edit app) }
  if app.export_to_confirm is some(export) { confirm_export(edit app, export) }
}

fn show_help(edit app: App) {
  ui.dialog("help", "Keys (Esc closes this)", width: :fixed(76), () => {
    for line in keys.help.lines() { ui.label(line) }
    for key in [tui.Key.escape, :enter, :char('?'), :char('q')] {
      if ui.is_pressed(key) { app.shows_help = false }
    }
  })
}

fn confirm_export(edit app: App, export: Export) {
  ui.dialog("replace", "That file is already there", () => {
    ui.text("Replace {export.stem}.svg?")
    if ui.is_pressed(:char('y'), help: "replace") {
      app.export_to_confirm = none
      app.job = :export(Export { ..export, may_replace: true })
    }

    if ui.is_pressed(:char('n'), help: "keep") or ui.is_pressed(:escape) {
      app.export_to_confirm = none
    }

    ui.key_help()
  })
}

fn show_question(edit app: App) {
  var question = app.question else return
  title = copy question.form.title
  ui.dialog(title, title, width: :fixed(62), () => {
    is_finished = fill_in(edit question.form)
    app.question = question
    if is_finished { submit(edit app, question) }
    if ui.is_pressed(:escape) { app.question = none }
  })
}

// Enter goes on to the next blank field. This returns true if there's none.
fn fill_in(edit filled: Form) -> Bool {
  var entered: Size? = none
  for i in 0..filled.entries.size {
    field = filled.entries[i].0
    ui.row(() => {
      ui.label(field.label, style: Style { bold: ui.has_focus(field.name) }, width: :fixed(14))
      if ui.text_input(field.name, edit filled.entries[i].1) { entered = i }
    })
  }

  ui.separator()
  if not filled.problem.is_empty() {
    ui.text(filled.problem, style: Style { color: :red, bold: true })
  }

  if filled.has(:height) {
    ui.text("Height is above sea level. +4 is 4 m above the viewpoint.", style: Style { dim: true })
  }

  ui.text("Enter done  Tab next field  Ctrl-U clear  Esc cancel", style: Style { dim: true })

  current = entered else return false
  blank = filled.entries[current + 1..].first_where(entry => entry.1.is_blank()) else return true
  ui.focus(blank.0.name)
  false
}

fn submit(edit app: App, question: questions.Question) {
  questions.answer(edit app, question) catch e {
    problem: Text = match e {
      Mistake(mistake) => {
        ui.focus(mistake.field.name)
        "{mistake.field.label} {mistake.message}."
      }
      NoName(_) => {
        ui.focus(Field.local.name)
        "A peak needs a name. Fill in either one, or both."
      }
      Refusal(refusal) => refusal.message
    }

    questions.refuse(edit app, problem)
  }
}
