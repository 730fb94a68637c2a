import ./driver { Driver, after, back_tab }
import ./sample
import ./space { place_of }

test "the skyline is redrawn from each viewpoint" {
  terrace = after("").screen
  expect terrace.contains("From Terrace") and terrace.contains("6 visible, 2 hidden")
  expect terrace.count("Fishtail") == 1 and terrace.contains("×  66.7° Fishtail / माछापुच्छ्रे")
  hill = after("v").screen
  expect hill.contains("From Hill") and hill.contains("8 visible, 0 hidden")
  expect hill.count("Fishtail") == 2 and hill.contains("8  67.5° Fishtail / माछापुच्छ्रे")
}

test "Tab goes from left to right across north, and round again" {
  expect after("\t\t\t").app.selected_peak() == 2 and after("\t\t\t\t").app.selected_peak() == 3
  expect after(back_tab).app.selected_peak() == 7 and after("{back_tab}\t").app.selected_peak() == 0
}

test "the view turns past north, and has a widest and a narrowest" {
  expect after(",,").screen.contains("facing 355°")
  expect after(">".repeat(25)).screen.contains("facing 5°, 360° wide")
  narrow = after("<".repeat(15)).screen
  expect narrow.contains("facing 5°, 10° wide") and narrow.contains("1 visible, 0 hidden")
}

test "narrowing the narrowest view is refused, and adds nothing to undo" {
  var reader = after("<".repeat(13))
  expect reader.screen.contains("facing 5°, 10° wide") and not reader.screen.contains("A view is")
  reader.press("<")
  expect reader.screen.contains("A view is from 10° to 360° wide.")
  reader.press("u")
  expect reader.screen.contains("facing 5°, 20° wide")
}

test "a screen of any size can be drawn" (columns: u8, rows: u8) {
  expect Driver.new(sample.ghorepani(), (Int(columns), Int(rows))).screen.lines().size <= rows
}

test "the map opens with every peak on it" {
  app = after("").app
  expect app.map.peaks.all(peak => app.chart.shows(place_of(peak.spot)))
  expect after("").screen.count("▲") == 8 and after("").screen.count("@") == 1
}

test "the cursor selects what it's on, and says how far away that is" {
  expect after("\t\tk").app.selected is none
  back = after("\t\tkj").screen
  expect back.contains("▲ Dhaulagiri / धौलागिरी, 8,167 m")
    and back.contains("Map · 38.8 km at 327.6°")
}

test "Space goes through the things that share a cell" {
  expect after("\t\t ").app.selected == :line(0) and after("\t\t  ").app.selected == :peak(1)
}

test "z gives the whole screen to the skyline, and then to the map" {
  expect not after("z").screen.contains("Map") and not after("zz").screen.contains("█")
  expect after("zzz").screen == after("").screen
}

test "a hidden summit's obstruction is named, marked and found on the map" {
  behind_ridge = after(back_tab).screen
  expect behind_ridge.contains("Hidden by Deurali ridge, 1.9 km away and 71 m too high.")
  expect behind_ridge.contains("hidden ×")

  behind_roof = after("\tb")
  expect behind_roof.screen.contains("Hidden by Kitchen roof, 30 m away and 0.6 m too high.")
  expect behind_roof.screen.contains("× hidden")
    and behind_roof.screen.contains("Map · 30 m at 306.2°")
  expect behind_roof.app.chart.cell_width() <= 200
}

test "a visible summit has no obstruction to show" {
  screen = after("\t\tb").screen
  expect screen.contains("Select a hidden summit") and not screen.contains("× hidden")
}

test "the help and the hints fit on an ordinary terminal" {
  var reader = Driver.new(sample.ghorepani(), (80, 24))
  expect reader.screen.contains("q quit")
  reader.press("?")
  expect reader.screen.contains("saves itself)") and reader.screen.contains("sight is cut")
  expect keys.help.lines().all(line => reader.screen.contains(line))
  expect ["G      go to", "a      anchor", "i      import"].all(key => reader.screen.contains(key))
  reader.press("q")
  expect not reader.screen.contains("LOOK") and not reader.session.has_quit()
}

test "the cursor's latitude and longitude show whenever the map does" {
  var reader = Driver.new(sample.ghorepani(), each((80, 24), (200, 50)))
  reader.press("G28°41'42\"N\r83°29'15\"E\r")

  // With a big map, a message, a form, and a line being drawn.
  reader.press(each("", "zz", "u", "p", "r5000\r"))
  expect reader.screen.contains("╰ 28.69500, 83.48750 ─")
}

test "the latitude and longitude need an anchor, follow the cursor, and fit at their longest" {
  var reader = Driver.new(sample.empty(), (80, 24))
  expect not reader.screen.contains("╰ ")
  reader.press("a16.8S\r179.999E\r")
  expect reader.screen.contains("╰ -16.80000, 179.99900 ─")

  // This is 500 m east, across the date line.
  reader.press("l")
  expect reader.screen.contains("╰ -16.80000, -179.99630 ─")
}
