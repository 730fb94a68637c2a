import ./driver { after, edited, escape, sample_with, up }
import ./helpers { at }
import ./sample

test "the skyline is redrawn at each step of a walk" {
  var walker = after("w")
  expect walker.screen.contains("× 306.2° Gurja")
  walker.press("{up}{up}")
  expect walker.screen.contains("1 306.2° Gurja") and walker.app.map == sample.ghorepani()
  walker.press("}}}}}}}}}]]][")
  expect walker.screen.contains("From Terrace, 2,966 m") and walker.screen.contains("8 visible")
  walker.press("\r")
  expect walker.app.viewpoint().spot == at(0, 20, 2966)
}

test "a peak that's carried past others keeps its names and its ridge" {
  moved = after("\t\tmLLL\r")
  peak = moved.app.map.peaks[1]
  expect peak.spot.east > 0 and moved.app.map.lines[0].points[5] == peak.spot
  expect moved.screen.contains("Dhaulagiri / धौलागिरी")
  expect moved.app.panorama().sightings.map(sighting => sighting.index) == [0, 2, 3, 1, 4, 5, 6, 7]
}

test "Esc puts back what's being carried" {
  app = after("\t\tmLL]{escape}").app
  expect app.preview() == sample.ghorepani() and app.chart.is_at_cursor(app.map.peaks[1].spot)
}

test "nothing is lifted above 9,000 m" {
  expect after("\t\tm" + "}".repeat(90) + "\r").app.map.peaks[1].spot.height == 899_700
}

test "walking and turning on the hill leave the terrace alone" {
  [terrace, hill] = sample.ghorepani().viewpoints else panic("the sample has two viewpoints")
  moved = after("vw]\r.").app.map.viewpoints
  expect moved[0] == terrace and moved[1].name == hill.name
  expect moved[1].spot == at(-1050, -60, 3211) and moved[1].arc.facing == 10
}

test "m carries the point that's selected" {
  expect edited(:corner(5, 2), "m]\r")
    == sample_with(:move_corner(at(1700, 900, 3230), at(1700, 900, 3231)))
}

test "Tab follows the bearings after a peak has been carried past others" {
  expect after("\t\tmLLL\r\t").app.selected_peak() == 4
  expect after("\t\tmLLL\r{driver.back_tab}").app.selected_peak() == 3
}
