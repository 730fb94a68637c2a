import ./driver { Driver, after, clear_field, edited, escape, sample_with }
import ./helpers { add_line, add_peak, at, survey_of }
import ./sample

test "a peak is placed by bearing and distance, and labeled at once" {
  done = after("g0\r30,000\rpSeto Chuli\rWhite Peak\r6500\r")
  expect done.app.map.peaks[8] == Peak {
    names: Names { local: "Seto Chuli", visitor: "White Peak" },
    spot: at(0, 30_000, 6500),
  }

  expect done.screen.contains("3   0.0° White Peak / Seto Chuli") and done.app.question is none
}

test "a peak needs both names and a possible height, and a mistake can be mended" {
  var typing = after("kkkpSeto\r\r12000\r")
  expect typing.screen.contains("Visitor name can't be blank")
  typing.press("White\r")
  expect typing.screen.contains("from -500 to 9,000") and typing.app.map == sample.ghorepani()
  typing.press("{clear_field}6000\r")
  expect typing.app.map.peaks[8].names.joined() == "White / Seto"
}

test "editing one name leaves the other, and the peak's exact place" {
  before = sample.ghorepani().peaks[1]
  expect after("\t\te\t{clear_field}White Mountain\r").app.map.peaks[1]
    == Peak { ..before, names: Names { ..before.names, visitor: "White Mountain" } }
}

test "a refused move doesn't rename the peak either" {
  refused = after("\t\teX\t\t{clear_field}6920\t{clear_field}-13600\t{clear_field}38200\r")
  expect refused.screen.contains("already a peak") and refused.app.map == sample.ghorepani()
}

test "letters in a form aren't commands, and Esc drops them" {
  canceled = after("\teqv.{escape}")
  expect canceled.app.map == sample.ghorepani() and canceled.app.question is none
  expect not canceled.session.has_quit() and canceled.app.standing == 0
}

test "a new viewpoint upstairs sees over the kitchen" {
  upstairs = after("nBalcony\r+3\r").screen
  expect upstairs.contains("From Balcony, 2,877 m") and upstairs.contains("7 visible, 1 hidden")
}

test "the cursor can't be sent off the map" {
  expect after("g90\r500001\r").screen.contains("off the edge")
}

test "e changes what's selected, and nothing else" {
  expect edited(:line(5), "e{clear_field}Spur\r") == sample_with(:rename_line(5, "Spur"))
  expect edited(:corner(5, 2), "e{clear_field}3000\r")
    == sample_with(:move_corner(at(1700, 900, 3230), at(1700, 900, 3000)))
  expect edited(:peak(3), "e\t\t{clear_field}7000\r")
    == sample_with(:move_peak(3, at(4500, 31_900, 7000)))
}

test "a form that's accepted as it is doesn't move a peak by a centimeter" (spot: Spot) {
  map = survey_of([add_peak("A", spot), add_line(:ridge, "Spur", [spot, at(5, 5, 5)])])
  var owner = Driver.new(map)
  owner.app.select(:peak(0))
  owner.press("e\r")
  expect owner.app.question is none and owner.app.map == map
}

test "a name that's only a joiner is blank" {
  // A Nepali keyboard has a key for this, and it draws nothing.
  typing = after("kkkp\u{200d}\rWhite\r6000\r")
  expect typing.app.map.peaks.size == 8 and typing.screen.contains("Local name can't be blank")
}
