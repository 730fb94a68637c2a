import system { FakeDisk }
import ./driver { Driver, after, clear_field }
import ./helpers { add_named_peak, add_peak, at, lodge_with }
import ./survey

with Fs, Disk, FileInfo, FileControl = FakeDisk.new()

fn Driver.export(edit self, keys: Str) {
  @press(keys)
  carry_out(edit @app, "map.svg")
  @press("")
}

test "the board has the chosen title, and the current viewpoint's summits" {
  var owner = after("v")
  owner.export("x{clear_field}Sunny Lodge\r")
  expect owner.screen.contains("Wrote board-hill.svg, with 8 summits.")
  expect io.read_text("board-hill.svg").contains(">Sunny Lodge<")
}

test "a file is replaced only after y" {
  io.save("board-terrace.svg", "hand-finished")
  var owner = after("")
  owner.export("x\r")
  expect owner.screen.contains("Replace board-terrace.svg?")
  answer = each("y", "n", "\r")
  owner.export(answer)
  expect (io.read_text("board-terrace.svg") == "hand-finished") == (answer != "y")
}

test "an export can't replace the map, or leave the folder" {
  io.save("map.svg", "the map")
  var owner = after("")
  owner.export("x\t{clear_field}{each("map", "map.svg", "../board")}\r")
  expect owner.screen.contains("Not exported") and io.read_text("map.svg") == "the map"
}

test "keys don't reach the map while it asks about replacing a file" {
  io.save("board-terrace.svg", "hand-finished")
  var owner = after("\t\t")
  owner.export("x\r")
  owner.export("dvw}")
  owner.export("y")
  untouched = after("").app
  expect io.read_text("board-terrace.svg") == Board.new(untouched.map, untouched.panorama()).svg
}

test "an export can't take the file that a new map will be saved in" {
  var owner = after("")
  owner.export("x\t{clear_field}map\r")
  expect not io.exists("map.svg") and owner.screen.contains("the map's own file")
}

// The rows from the export's message down to the hints.
fn Driver.message(self) -> List<Text> {
  rows = @screen.lines()
  first = rows.find_where(row => row.starts_with("Wrote")) else panic("nothing was written")
  rows[first..rows.size - 1].map(row => copy row)
}

test "a clear board gets no warning" {
  var owner = after("")
  owner.export("x\r")
  expect owner.message() == ["Wrote board-terrace.svg, with 6 summits."]
}

test "nor do three summits due north" {
  var owner = Driver.new(lodge_with([
    add_peak("Near", at(0, 10_000, 4000)),
    add_peak("Middle", at(0, 20_000, 5500)),
    add_peak("Far", at(0, 30_000, 7500)),
  ]))

  owner.export("x\r")
  expect owner.message() == ["Wrote board-terrace.svg, with 3 summits."]
}

// The second only just shows over the first, so their dots overlap.
fn overlapping(near: (Str, Str), far: (Str, Str)) -> survey.Survey {
  lodge_with([
    add_peak("Bystander", at(-9000, 10_000, 4000)),
    add_named_peak(near.0, near.1, at(0, 10_000, 4000)),
    add_named_peak(far.0, far.1, at(0, 20_000, 5180)),
  ])
}

test "a crowded board is written, with a warning that names a pair until the next key" {
  is_replacing = each(false, true)
  if is_replacing { io.save("board-terrace.svg", "hand-finished") }
  var owner = Driver.new(overlapping(("Near", "Near"), ("Tadha", "Far")), (80, 24))
  owner.export("x\r")
  if is_replacing { owner.export("y") }

  expect owner.message()
    == ["Wrote board-terrace.svg, with 3 summits.", "It's crowded at Near and Far / Tadha."]
  expect [">Near<", ">Far<"].all(name => io.read_text("board-terrace.svg").contains(name))
  owner.press("k")
  expect not owner.screen.contains("crowded")
}

test "long names are shortened to fit, and the warning stays" {
  (near, far) = ("Near".repeat(each(1, 12)), "Far".repeat(each(1, 12)))
  columns = each(80, 200)
  var owner = Driver.new(overlapping(("Najik", near), (far, far)), (columns, 24))
  owner.export("x\t{clear_field}{"board".repeat(each(1, 30))}\r")
  warning = copy owner.message().last() else panic("there's a message")
  expect warning.starts_with("It's crowded at Near") and warning.contains(" / Najik and Far")
  expect warning.ends_with(".")
  expect warning.contains("…") == (columns == 80 and near.size + far.size > 50)
}
