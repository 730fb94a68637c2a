import system { FakeDisk }
import ./driver { Driver, after, clear_field }

with Fs, Disk, FileInfo, FileControl = FakeDisk.new()

fn Driver.export(edit self, keys: Str) {
  @press(keys)
  carry_out(edit @app, "map.svg")
  @press("")
}

test "the board has the chosen title, and the current viewpoint's summits" {
  var owner = after("v")
  owner.export("x{clear_field}Sunny Lodge\r")
  expect owner.screen.contains("Wrote board-hill.svg, with 8 summits.")
  expect io.read_text("board-hill.svg").contains(">Sunny Lodge<")
}

test "a file is replaced only after y" {
  io.save("board-terrace.svg", "hand-finished")
  var owner = after("")
  owner.export("x\r")
  expect owner.screen.contains("Replace board-terrace.svg?")
  answer = each("y", "n", "\r")
  owner.export(answer)
  expect (io.read_text("board-terrace.svg") == "hand-finished") == (answer != "y")
}

test "an export can't replace the map, or leave the folder" {
  io.save("map.svg", "the map")
  var owner = after("")
  owner.export("x\t{clear_field}{each("map", "map.svg", "../board")}\r")
  expect owner.screen.contains("Not exported") and io.read_text("map.svg") == "the map"
}

test "keys don't reach the map while it asks about replacing a file" {
  io.save("board-terrace.svg", "hand-finished")
  var owner = after("\t\t")
  owner.export("x\r")
  owner.export("dvw}")
  owner.export("y")
  untouched = after("").app
  expect io.read_text("board-terrace.svg") == signboard.svg(untouched.map, untouched.panorama())
}

test "an export can't take the file that a new map will be saved in" {
  var owner = after("")
  owner.export("x\t{clear_field}map\r")
  expect not io.exists("map.svg") and owner.screen.contains("the map's own file")
}
