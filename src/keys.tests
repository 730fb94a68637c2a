import ./app { App }
import ./driver { Driver, after, alt, alt_keys, delete, escape, page_down, page_up }
import ./exporting { Export }
import ./helpers { survey_of }
import ./sample

test "Alt with a letter leaves a form open, and Esc closes it" {
  var owner = after("\te")
  for letter in ["d", "b", "q"] { owner.press(alt(letter)) }
  expect owner.app.map == sample.ghorepani()
  expect owner.screen.contains("Visitor name") and not owner.session.has_quit()
  owner.press(escape)
  owner.press("u")
  expect owner.screen.contains("nothing to undo") and owner.app.map == sample.ghorepani()
}

test "Alt with a key drops neither a ridge nor its name" {
  var owner = after("\tr\t ")
  owner.press(alt("d"))
  expect owner.app.map == sample.ghorepani() and owner.screen.contains("New ridge, 2 points")
  owner.press("\rWhite ri")
  owner.press(alt("\x7f"))
  expect owner.app.question?.form.entries == [(:plain_name, "White ")]
}

fn Driver.all_but_current_field(self) -> App {
  var rest = @app
  if edit rest.question is some(question) {
    question.form.entries.retain(entry => @session.focused_name() != entry.0.name)
  }

  rest
}

fn Driver.expect_alt_to_do_no_more_than_edit(edit self) {
  before = @all_but_current_field()
  for key in alt_keys() {
    @press(key)
    expect (key, @all_but_current_field(), @session.has_quit()) == (key, before, false)
  }
}

test "Alt with any key changes nothing but the field that's being typed in" {
  // Browsing with something to undo, drawing, moving, walking, the help, and then some forms.
  var owner =
    after(each(".\t", "\tr\t ", "\tmL", "w]", "?", "\te", "\te\t\t", "\tr\t \rSpur", "x", "ia.csv"))
  owner.expect_alt_to_do_no_more_than_edit()
}

test "Alt with a key doesn't say whether to replace a file" {
  var owner = after("")
  owner.app.export_to_confirm = Export { stem: "board", shows_roofs: true }
  owner.press("")
  owner.expect_alt_to_do_no_more_than_edit()
}

test "d, e and m need something to be selected" {
  idle = after(each("d", "e", "m"))
  expect idle.screen.contains("Select something first, with Tab or the cursor.")
  expect idle.app.map == sample.ghorepani()
}

test "a whole line can be selected, but not moved" {
  var owner = after("\t ")
  expect owner.screen.contains("Dhaulagiri Himal")
  expect owner.screen.contains("A ridge with 9 points.")
  owner.press("m")
  expect owner.screen.contains("Move a line by its points. Put the cursor on one.")
  expect owner.app.mode is :browsing and owner.app.map == sample.ghorepani()
}

test "on an empty map, the list, Tab and Space each say that there's nothing" {
  var owner = Driver.new(survey_of([], terrace: 2870))
  expect owner.screen.contains("No peaks yet. Press p.")
  owner.press("\t")
  expect owner.screen.contains("There are no peaks to look at. Press p to place one.")
  owner.press("l ")
  expect owner.screen.contains("There's nothing under the cursor.")
}

test "Page Up and Page Down step by 10 m, and undoing a Delete leaves that height" {
  var owner = after("w{page_up}{page_up}{page_down}\r")
  expect owner.screen.contains("From Terrace, 2,884 m")
  owner.press("\t{delete}")
  expect owner.screen.contains("Removed. Press u to undo.")
  expect owner.app.map.peaks == sample.ghorepani().peaks[1..]
  owner.press("u")
  expect owner.screen.contains("Undone. Press U to redo.")
  expect owner.app.map.peaks == sample.ghorepani().peaks
  expect owner.screen.contains("From Terrace, 2,884 m")
}

test "while a ridge is drawn, Space needs a new place, and q, a, i and x do nothing" {
  var owner = after("\tr ")
  expect owner.screen.contains("Move the cursor to the next point first.")
  for key in ["q", "a", "i", "x"] {
    owner.press(key)
    expect not owner.session.has_quit() and owner.app.question is none
    expect owner.app.sketch().points.size == 1
  }
}
