import ./driver { after, clear_field, escape }
import ./helpers { at }
import ./sample

test "a peak is placed by bearing and distance, and labeled at once" {
  done = after("g0\r30,000\rpSeto Chuli\rWhite Peak\r6500\r")
  expect done.app.map.peaks[8] == Peak {
    names: Names { local: "Seto Chuli", visitor: "White Peak" },
    spot: at(0, 30_000, 6500),
  }

  expect done.screen.contains("3   0.0° White Peak / Seto Chuli") and done.app.question is none
}

test "a peak needs both names and a possible height, and a mistake can be mended" {
  var typing = after("kkkpSeto\r\r12000\r")
  expect typing.screen.contains("Visitor name can't be blank")
  typing.press("White\r")
  expect typing.screen.contains("from -500 to 9,000") and typing.app.map == sample.ghorepani()
  typing.press("{clear_field}6000\r")
  expect typing.app.map.peaks[8].names.both() == "White / Seto"
}

test "editing one name leaves the other, and the peak's exact place" {
  before = sample.ghorepani().peaks[1]
  expect after("\t\te\t{clear_field}White Mountain\r").app.map.peaks[1]
    == Peak { ..before, names: Names { ..before.names, visitor: "White Mountain" } }
}

test "a refused move doesn't rename the peak either" {
  refused = after("\t\teX\t\t{clear_field}6920\t{clear_field}-13600\t{clear_field}38200\r")
  expect refused.screen.contains("already a peak") and refused.app.map == sample.ghorepani()
}

test "letters in a form aren't commands, and Esc drops them" {
  canceled = after("\teqv.{escape}")
  expect canceled.app.map == sample.ghorepani() and canceled.app.question is none
  expect not canceled.session.has_quit() and canceled.app.standing == 0
}

test "a new viewpoint upstairs sees over the kitchen" {
  upstairs = after("nBalcony\r+3\r").screen
  expect upstairs.contains("From Balcony, 2,877 m") and upstairs.contains("7 visible, 1 hidden")
}

test "the cursor can't be sent off the map" {
  expect after("g90\r500001\r").screen.contains("off the edge")
}
