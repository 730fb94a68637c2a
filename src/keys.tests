import ./app { App }
import ./driver { Driver, after, alt, alt_keys, escape }
import ./exporting { Export }
import ./sample

test "Alt with a letter leaves a form open, and Esc closes it" {
  var owner = after("\te")
  for letter in ["d", "b", "q"] { owner.press(alt(letter)) }
  expect owner.app.map == sample.ghorepani()
  expect owner.screen.contains("Visitor name") and not owner.session.has_quit()
  owner.press(escape)
  owner.press("u")
  expect owner.screen.contains("nothing to undo") and owner.app.map == sample.ghorepani()
}

test "Alt with a key drops neither a ridge nor its name" {
  var owner = after("\tr\t ")
  owner.press(alt("d"))
  expect owner.app.map == sample.ghorepani() and owner.screen.contains("New ridge, 2 points")
  owner.press("\rWhite ri")
  owner.press(alt("\x7f"))
  expect owner.app.question?.form.entries == [(:plain_name, "White ")]
}

fn Driver.all_but_current_field(self) -> App {
  var rest = @app
  if edit rest.question is some(question) {
    question.form.entries.retain(entry => @session.focused_name() != entry.0.name)
  }

  rest
}

fn Driver.expect_alt_to_do_no_more_than_edit(edit self) {
  before = @all_but_current_field()
  for key in alt_keys() {
    @press(key)
    expect (key, @all_but_current_field(), @session.has_quit()) == (key, before, false)
  }
}

test "Alt with any key changes nothing but the field that's being typed in" {
  // Browsing with something to undo, drawing, moving, walking, the help, and then some forms.
  var owner =
    after(each(".\t", "\tr\t ", "\tmL", "w]", "?", "\te", "\te\t\t", "\tr\t \rSpur", "x", "ia.csv"))
  owner.expect_alt_to_do_no_more_than_edit()
}

test "Alt with a key doesn't say whether to replace a file" {
  var owner = after("")
  owner.app.export = Export { stem: "board", shows_roofs: true, stage: :waiting }
  owner.press("")
  owner.expect_alt_to_do_no_more_than_edit()
}
