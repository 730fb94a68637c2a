import json
import ./driver { Driver, after, clear_field, edited, escape, sample_with }
import ./helpers {
  Strays, add_line, add_named_peak, add_peak, at, board_of, strays_text, survey_of,
}
import ./sample
import ./storage
import ./survey { Names, Survey }

test "a peak is placed by bearing and distance, and labeled at once" {
  done = after("g0\r30,000\rpSeto Chuli\rWhite Peak\r6500\r")
  expect done.app.map.peaks[8] == Peak {
    names: Names { local: "Seto Chuli", visitor: "White Peak" },
    spot: at(0, 30_000, 6500),
  }

  expect done.screen.contains("3   0.0° White Peak / Seto Chuli") and done.app.question is none
}

test "a peak needs a name and a possible height, and a mistake can be mended" {
  var typing = after("kkkp\r\r12000\r")
  expect typing.screen.contains("A peak needs a name")
  typing.press("Seto\rWhite\r")
  expect typing.screen.contains("from -500 to 9,000") and typing.app.map == sample.ghorepani()
  typing.press("{clear_field}6000\r")
  expect typing.app.map.peaks[8].names.joined() == "White / Seto"
}

test "editing one name leaves the other, and the peak's exact place" {
  before = sample.ghorepani().peaks[1]
  expect after("\t\te\t{clear_field}White Mountain\r").app.map.peaks[1]
    == Peak { ..before, names: Names { ..before.names, visitor: "White Mountain" } }
}

test "a refused move doesn't rename the peak either" {
  refused = after("\t\teX\t\t{clear_field}6920\t{clear_field}-13600\t{clear_field}38200\r")
  expect refused.screen.contains("already a peak") and refused.app.map == sample.ghorepani()
}

test "letters in a form aren't commands, and Esc drops them" {
  canceled = after("\teqv.{escape}")
  expect canceled.app.map == sample.ghorepani() and canceled.app.question is none
  expect not canceled.session.has_quit() and canceled.app.standing == 0
}

test "a new viewpoint upstairs sees over the kitchen" {
  upstairs = after("nBalcony\r+3\r").screen
  expect upstairs.contains("From Balcony, 2,877 m") and upstairs.contains("7 visible, 1 hidden")
}

test "the cursor can't be sent off the map" {
  expect after("g90\r500001\r").screen.contains("off the edge")
}

test "a bearing can be 360°, and no more" {
  var owner = after("g361\r100\r")
  expect owner.app.question?.form.problem
    == "Bearing (°) must be a number from 0 to 360, with at most two decimals."
  expect owner.screen.contains("Bearing (°) must be a number from 0 to 360")
  owner.press("{clear_field}360\r")
  expect owner.app.question is none and owner.app.chart.cursor == Place { east: 0, north: 10_000 }
}

test "e changes what's selected, and nothing else" {
  expect edited(:line(5), "e{clear_field}Spur\r") == sample_with(:rename_line(5, "Spur"))
  expect edited(:corner(5, 2), "e{clear_field}3000\r")
    == sample_with(:move_corner(at(1700, 900, 3230), at(1700, 900, 3000)))
  expect edited(:peak(3), "e\t\t{clear_field}7000\r")
    == sample_with(:move_peak(3, at(4500, 31_900, 7000)))
}

test "a form that's accepted as it is doesn't move a peak by a centimeter" (spot: Spot) {
  map = survey_of([add_peak("A", spot), add_line(:ridge, "Spur", [spot, at(5, 5, 5)])])
  var owner = Driver.new(map)
  owner.app.select(:peak(0))
  owner.press("e\r")
  expect owner.app.question is none and owner.app.map == map
}

test "a name that's only a joiner is blank" {
  // A Nepali keyboard has a key for this, and it draws nothing.
  typing = after("kkkp\r\u{200d}\r6000\r")
  expect typing.screen.contains("New peak") and typing.screen.contains("needs a name")
  expect typing.app.map == sample.ghorepani()
}

test "either name can be left blank, and the peak has the other alone" {
  typed = each("Lotse\r", "\rLotse", "\u{200d}\rLotse", "Lotse\r\u{200d}", "Lotse\r Lotse ")
  done = after("g0\r30000\rp{typed}\r6500\r")
  expect done.app.map.peaks[8].names == Names { local: "Lotse", visitor: "Lotse" }
  expect done.screen.contains("▲ Lotse, 6,500 m")
}

test "editing can take away either name, but not both" {
  expect edited(:peak(7), "e{clear_field}\r")
    == sample_with(:rename_peak(7, Names { local: "Fishtail", visitor: "Fishtail" }))
  expect edited(:peak(7), "e\t{clear_field}\r").peaks[7].names.shown() == ["माछापुच्छ्रे"]
  expect edited(:peak(7), "e{clear_field}\t{clear_field}\r") == sample.ghorepani()
}

test "correcting a single name leaves one name" {
  var owner = after("g0\r30000\rp\rLotse\r6500\re")
  expect owner.app.question?.form.entries.first_items(2) == [(:local, "Lotse"), (:visitor, "")]
  owner.press("{clear_field}Lhotse\r\r")

  for map in [owner.app.map, json.decode_saved<Survey>(storage.to_json(owner.app.map))] {
    var reader = Driver.new(map)
    reader.app.select(:peak(8))
    reader.press("")

    // It's on the skyline, in the list and in the status line.
    rows = reader.screen.lines().filter(row => row.contains("Lhotse"))
    expect rows.map(row => row.count("Lhotse")) == [1, 1, 1] and not rows[1].contains("/")
    board = board_of(map)
    expect board.count("Lhotse") == 1 and not (board + reader.screen).contains("Lotse")
  }
}

test "a name that was saved twice is one name, and can be given a second" {
  saved = """
    \{"title": "Old", "viewpoints": [\{"name": "Terrace", "arc": \{"facing": 0, "width": 120},
      "spot": \{"east_cm": 0, "north_cm": 0, "height_cm": 287000}}], "lines": [],
      "peaks": [\{"names": \{"local": "Lhotse", "visitor": "Lhotse"},
      "spot": \{"east_cm": 0, "north_cm": 3000000, "height_cm": 650000}}]}
    """
  var owner = Driver.new(json.decode_saved<Survey>(saved))
  owner.press("\t")
  expect owner.screen.contains("▲ Lhotse, 6,500 m") and owner.screen.count("Lhotse") == 3
  owner.press("e{clear_field}ल्होत्से\tLhotse\r")
  expect owner.screen.contains("▲ Lhotse / ल्होत्से, 6,500 m") and owner.screen.count("ल्होत्से") == 3
  owner.press("u\t")
  expect owner.screen.count("Lhotse") == 3 and not owner.screen.contains("ल्होत्से")
}

const due_north = Place { east: 0, north: 1_111_949 }

test "a peak is placed by latitude and longitude" {
  expect after("G28.5\r83.7\rp").app.question?.form.entries.last_items(2)
    == [(:east, "0"), (:north, "11,119.49")]
}

test "a latitude and longitude is one place, however it's written and wherever the viewpoint is" {
  // From the terrace, from the hill, after walking the terrace and after removing it.
  var owner = after(each("", "v", "wKKL}\r", "cd"))
  is_reopened = each(false, true)
  if is_reopened {
    owner = Driver.new(json.decode_saved<Survey>(storage.to_json(owner.app.map)))
  }

  for typed in ["28°41′42\u{2033}N\r83° 29' 15\" E", "२८.६९५\r83.48750000000000"] {
    owner.press("G28.5\r83.7\r")
    expect owner.app.chart.cursor == due_north
    owner.press("G{typed}\r")
    expect owner.app.chart.cursor == Place { east: -2_072_709, north: 3_282_084 }
  }
}

test "G says why it refuses, and leaves the cursor where it was" {
  (typed, reason) = each(
    ("91\r83.7", "Latitude can't be beyond 90°."),
    ("28°60'0\"\r83.7", "below 60"),
    ("28.5E\r83.7", "not E or W"),
    ("-28.5S\r83.7", "not both"),
    ("28.5\r181", "Longitude can't be beyond 180°."),
    ("83.7\r28.4", "off the map"),
  )

  refused = after("G28.5\r83.7\rG{typed}\r")
  expect refused.screen.contains(reason) and refused.app.chart.cursor == due_north
}

test "G finds a ridge's next point" {
  expect after("\trG28.5\r83.7\r 4000\r\rSpur\r").app.map.lines[7].points[1]
    == Spot { east: 0, north: 1_111_949, height: 400_000 }
}

test "an empty or an older map has no anchor until a is pressed" {
  older = """
    \{"title": "Old", "viewpoints": [\{"name": "Terrace", "arc": \{"facing": 0, "width": 120},
      "spot": \{"east_cm": 0, "north_cm": 0, "height_cm": 287000}}], "peaks": [], "lines": []}
    """
  var owner = Driver.new(each(sample.empty(), json.decode_saved<Survey>(older)))
  owner.press(each("G", "i"))
  expect owner.screen.contains("Press a first") and owner.app.question is none
  owner.press("a16.8S\r179.95E\rG-16.8\r-179.95\r")
  expect owner.app.chart.cursor == Place { east: 1_064_491, north: -268 }
}

test "anchoring again moves nothing, and can be undone" {
  var owner = after("va28.4\r83.7\rG28.5\r83.7\r")
  expect owner.app.map.peaks == sample.ghorepani().peaks
  expect owner.app.chart.cursor == Place { east: -105_000, north: 1_105_949 }
  owner.press("uG28.5\r83.7\r")
  expect owner.app.chart.cursor == due_north
}

test "the anchor can't be on a pole" {
  refused = after("a{each("90", "-90", "90°0'0\"S")}\r0\r")
  expect refused.screen.contains("on a pole") and refused.app.map == sample.ghorepani()
}

test "+4 raises the hill by 4 m, even from the terrace" {
  var owner = after("c e\t{clear_field}+4\r")
  expect owner.app.map.viewpoints.map(viewpoint => viewpoint.spot.height) == [287_400, 321_400]
  owner.press("u")
  expect owner.app.map == sample.ghorepani()
}

type Rise = Int where 0 <= it <= 5000

test "+ raises a viewpoint from its own ground, wherever the view is from" (rise: Rise) {
  set_time_limit(120s)
  var owner = after("nValley\r1200\r" + "v".repeat(each(0..3)))
  index = each(0..3)
  var raised = owner.app.map.viewpoints[index]
  raised.spot.height += rise * space.meter
  expected = owner.app.map.after([:set_viewpoint(index, raised)])

  owner.app.select(:viewpoint(index))
  owner.press("e\t{clear_field}+{rise}\r")
  expect owner.app.map == expected
}

test "+ is measured from where the view is, unless a viewpoint is being edited" {
  (standing, height) = each((0, 287_800), (1, 321_400))
  (go, other) = ("v".repeat(standing), Item.viewpoint(1 - standing))
  plus_4 = "{clear_field}+4\r"
  spots = [
    edited(other, "{go}nBalcony\r{plus_4}").viewpoints[2].spot,
    edited(other, "{go}pA\rB\r{plus_4}").peaks[8].spot,
    edited(other, "{go}o{plus_4}l \r\rShed\r").lines[7].points[0],
    edited(:peak(3), "{go}e\t\t{plus_4}").peaks[3].spot,
    edited(:corner(6, 1), "{go}e{plus_4}").lines[6].points[1],
  ]
  expect spots.all(spot => spot.height == height)
}

fn pasted(text: Str) -> Text { "\x1b[200~{text}\x1b[201~" }

fn peak_named(local: Str, visitor: Str) -> Driver {
  after("g0\r30000\rp{pasted(local)}\r{visitor}\r6500\r")
}

test "a pasted name loses a direction mark at its end, and keeps a joiner" {
  seto = peak_named("Seto\u{200e}", "Seto").app.map
  expect seto == sample_with(add_named_peak("Seto", "Seto", at(0, 30_000, 6500)))
  expect peak_named("\u{200e}", "").screen.contains("A peak needs a name")
  expect storage.to_json(peak_named("र्\u{200d}य", "").app.map).contains("र्\u{200d}य")
}

test "spaces and marks around a name or a title make no difference in any form" (
  left: Strays,
  right: Strays,
  is_pasted: Bool,
) {
  set_time_limit(120s)
  padded = strays_text(left) + "Seto" + strays_text(right)
  keys = each(
    "pNAME\rNAME\r6500\r",
    "nNAME\r+4\r",
    "\tr\t \rNAME\r",
    "\te\t{clear_field}NAME\r",
    "ce{clear_field}NAME\r",
    "\t e{clear_field}NAME\r",
    "x{clear_field}NAME\r",
  )

  plain = after(keys.replace("NAME", "Seto")).app.map
  expect storage.to_json(plain).contains(`"Seto"`)
  expect after(keys.replace("NAME", if is_pasted { pasted(padded) } else { padded })).app.map
    == plain
}

test "joiners, and the inside of a name, aren't trimmed" {
  name =
    each("\u{200d}Seto\u{200d}", "\u{200c}Seto\u{200c}", "Se\u{200b}to", "Seto\u{200b}\u{200d}")
  expect peak_named("\u{200e}{name}\u{200b}", "").app.map.peaks.get(8)?.names.local == name
  expect peak_named("Se\u{200e}to", "").screen.contains("can't have control characters")
}
