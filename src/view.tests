import ./driver { Driver, after, back_tab }
import ./sample

test "the skyline is redrawn from each viewpoint" {
  terrace = after("").screen
  expect terrace.contains("From Terrace") and terrace.contains("6 visible, 2 hidden")
  expect terrace.count("Fishtail") == 1 and terrace.contains("×  66.7° Fishtail / माछापुच्छ्रे")
  hill = after("v").screen
  expect hill.contains("From Hill") and hill.contains("8 visible, 0 hidden")
  expect hill.count("Fishtail") == 2 and hill.contains("8  67.5° Fishtail / माछापुच्छ्रे")
}

test "Tab goes from left to right across north, and round again" {
  expect after("\t\t\t").app.selected_peak() == 2 and after("\t\t\t\t").app.selected_peak() == 3
  expect after(back_tab).app.selected_peak() == 7 and after("{back_tab}\t").app.selected_peak() == 0
}

test "the view turns past north, and has a widest and a narrowest" {
  expect after(",,").screen.contains("facing 355°")
  expect after(">".repeat(25)).screen.contains("facing 5°, 360° wide")
  narrow = after("<".repeat(15)).screen
  expect narrow.contains("facing 5°, 10° wide") and narrow.contains("1 visible, 0 hidden")
}

test "a screen of any size can be drawn" (columns: u8, rows: u8) {
  expect Driver.new(sample.ghorepani(), (Int(columns), Int(rows))).screen.lines().size <= rows
}
