import ./driver { after, escape, up }
import ./helpers { at }
import ./sample

test "the skyline is redrawn at each step of a walk" {
  var walker = after("w")
  expect walker.screen.contains("× 306.2° Gurja")
  walker.press("{up}{up}")
  expect walker.screen.contains("1 306.2° Gurja") and walker.app.map == sample.ghorepani()
  walker.press("}}}}}}}}}]]][")
  expect walker.screen.contains("From Terrace, 2,966 m") and walker.screen.contains("8 visible")
  walker.press("\r")
  expect walker.app.viewpoint().spot == at(0, 20, 2966)
}

test "a peak that's carried past others keeps its names and its ridge" {
  moved = after("\t\tmLLL\r")
  peak = moved.app.map.peaks[1]
  expect peak.spot.east > 0 and moved.app.map.lines[0].points[5] == peak.spot
  expect moved.screen.contains("Dhaulagiri / धौलागिरी")
  expect moved.app.panorama().sightings.map(sighting => sighting.index) == [0, 2, 3, 1, 4, 5, 6, 7]
}

test "Esc puts it back" {
  app = after("\t\tmLL]{escape}").app
  expect app.preview() == sample.ghorepani() and app.chart.is_at_cursor(app.map.peaks[1].spot)
}

test "nothing is lifted above 9,000 m" {
  expect after("\t\tm" + "}".repeat(90) + "\r").app.map.peaks[1].spot.height == 899_700
}
