import ./app { Item }
import ./driver { after, escape }
import ./helpers { at }
import ./sample

test "a ridge is drawn from peak to peak, through a pass" {
  map = after("\t\t\trg355\r35000\r 4000\r\t\t\t\t \rThe Gap\r").app.map
  line = map.lines[7]
  expect line.name == "The Gap" and line.kind is :ridge and line.points.size == 3
  expect line.points[0] == map.peaks[2].spot and line.points[2] == map.peaks[3].spot
  expect line.points[1].height == 4000 * meter
}

test "a roof hides a summit as soon as it's drawn" {
  var builder = after("g0\r10\ro+5\rll \r")
  expect builder.screen.contains("×   8.0° Nilgiri") and builder.app.map == sample.ghorepani()
  builder.press("\rShed\r")
  expect builder.app.map.lines[7]
    == Line { kind: :roof, name: "Shed", points: [at(0, 10, 2879), at(2, 10, 2879)] }
  expect builder.screen.count("Nilgiri") == 1 and builder.screen.contains("5 visible, 3 hidden")
}

test "a line needs two different points" {
  expect after("\tr \r").screen.contains("needs two points")
  expect after("\tr\t \x7f\r").screen.contains("needs two points")
}

test "Esc drops the sketch" {
  app = after("\tr\t {escape}").app
  expect app.mode is :browsing and app.map == sample.ghorepani()
}

test "a roof that starts on the viewpoint says why it hides everything" {
  expect after("o+4\rJ \r\rLodge\r\t").screen.contains("the viewpoint is right under Lodge")
}

test "a ridge that starts on another line's corner is joined to it" {
  var builder = after("")
  builder.app.select(:corner(5, 2))
  builder.press("r\t \rSpur\r")
  expect builder.app.map.lines[7].points == [at(1700, 900, 3230), builder.app.map.peaks[0].spot]
}

test "a ridge doesn't join a peak that zooming has taken from under the cursor" {
  var builder = after("\t\t++++l----kj")
  expect builder.app.selected_peak() == 1
  builder.press("++++r")
  expect builder.app.sketch().points.is_empty() and builder.screen.contains("Top of the ridge here")
}

test "a second ridge starts on the peak where the first one ended" {
  // The cursor reaches Tukuche by Tab, or by the arrows.
  builder = after("\t\tr{each("\t", "\tkj", "\t+++h----lh")} \rLink\rr")
  expect builder.app.map.lines[7].points[1] == builder.app.map.peaks[2].spot
  expect builder.app.sketch().points == [builder.app.map.peaks[2].spot]
}

test "a ridge joins the peak or ridge that the cursor is exactly on, whatever is selected" {
  selected: Item? = each(none, :line(0), :viewpoint(0), :corner(6, 0))
  var editor = after("+++++++++").app
  ridges = editor.map.lines.filter(line => line.kind is :ridge)
  for spot in editor.map.peaks.map(peak => peak.spot) + ridges.flat_map(line => line.points) {
    editor.put_cursor(place_of(spot))
    editor.selected = selected
    start(edit editor, :ridge)
    expect editor.sketch().points == [spot]
  }
}
