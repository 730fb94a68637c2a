import ./driver { after, edited, escape, sample_with }
import ./sample

test "a removal can be undone and redone" {
  removed = after("\t\td").app.map
  expect removed.peaks == [sample.ghorepani().peaks[0]] + sample.ghorepani().peaks[2..]
  expect after("\t\tdu").app.map == sample.ghorepani() and after("\t\tduU").app.map == removed
  expect after("\t\tdu.U").screen.contains("nothing to redo")
}

test "what's redone can be undone again" { expect after("\t\tduUu").app.map == sample.ghorepani() }

test "d removes what's selected, and nothing else" {
  expect edited(:peak(3), "d") == sample_with(:remove_peak(3))
  expect edited(:line(5), "d") == sample_with(:remove_line(5))
  expect edited(:corner(5, 2), "d") == sample_with(:remove_corner(5, 2))
  expect edited(:viewpoint(1), "d") == sample_with(:remove_viewpoint(1))
}

test "removing the kitchen roof uncovers only the summit behind it" {
  map = edited(:line(6), "d")
  expect map.lines == sample.ghorepani().lines[..6]
  expect App.new(map).panorama().labels.map(label => label.index) == [0, 1, 2, 3, 4, 5, 6]
}

test "removing another viewpoint doesn't change where the view is from" {
  var owner = after("nRoof\r+5\rvv")
  owner.app.remove(:viewpoint(each(0, 2)))
  expect owner.app.viewpoint().name == "Hill"
}

test "bringing back the terrace doesn't take the view off the hill" {
  var owner = after("v d")
  expect owner.app.map == sample_with(:remove_viewpoint(0))
  owner.press("u")
  expect owner.screen.contains("From Hill")
}

test "a second d doesn't remove the peak that took the first one's place" {
  expect after("\tdd").app.map.peaks.size == 7
}

test "there's always somewhere to stand" {
  expect after("vcd").screen.contains("From Terrace") and after("cd").screen.contains("From Hill")
  expect after("cdcd").screen.contains("last viewpoint")
  expect after("nRoof\r+5\ru").screen.contains("From Hill")
}

test "a selected viewpoint follows v, so that e edits the one that's shown" {
  expect after("cvetop\r").screen.contains("From Hilltop")
}

const gestures: List<Text> = [
  "\t",
  " ",
  "\r",
  escape,
  "\x7f",
  "h",
  "K",
  "L",
  "j",
  "+",
  "-",
  "f",
  "c",
  "v",
  "z",
  ".",
  ">",
  "<",
  "w",
  "m",
  "}",
  "d",
  "u",
  "U",
  "e",
  "r",
  "o",
  "+9\r",
  "pA\rB\r7000\r",
  "nHut\r+2\r",
  "g20\r900\r",
  "G28.5\r83.7\r",
  "a28\r84\r",
  "\tr\t \rLink\r",
  "co+9\rl \r\rShed\r",
]

// Each gesture draws the whole screen several times, so a run is kept short.
type Choices = List<u8> where it.size <= 60

test "whatever is typed, undo leads back to the start" (choices: Choices) {
  set_time_limit(120s)
  var typist = after("")
  for choice in choices { typist.press(gestures[choice % gestures.size]) }

  for keys in [escape, escape] { typist.press(keys) }
  typist.press("u".repeat(typist.app.past.size))
  expect typist.app.preview() == sample.ghorepani()
}
