import ./driver { after, alt, escape }
import ./sample

test "Alt with a letter leaves a form open, and Esc closes it" {
  var owner = after("\te")
  for letter in ["d", "b", "q"] { owner.press(alt(letter)) }
  expect owner.app.map == sample.ghorepani()
  expect owner.screen.contains("Visitor name") and not owner.session.has_quit()
  owner.press(escape)
  owner.press("u")
  expect owner.screen.contains("nothing to undo") and owner.app.map == sample.ghorepani()
}

test "Alt with a key drops neither a ridge nor its name" {
  var owner = after("\tr\t ")
  owner.press(alt("d"))
  expect owner.app.map == sample.ghorepani() and owner.screen.contains("New ridge, 2 points")
  owner.press("\rWhite ri")
  owner.press(alt("\x7f"))
  expect owner.app.question?.form.entries == [(:plain_name, "White ")]
}
