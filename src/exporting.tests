import codec
import sha256 { sha256 }
import system { FakeDisk }
import ./driver { Driver, after, clear_field, escape }
import ./helpers { add_line, add_named_peak, add_peak, at, board_of, survey_of }
import ./sample
import ./survey
import ./svg_reader { all_but_land, color_at_foot, far_hill, has_roof_color, hill, rock, roof }

with Fs, Disk, FileInfo, FileControl = FakeDisk.new()

test "the board has the chosen title, and the current viewpoint's summits" {
  var owner = after("v")
  owner.submit("x{clear_field}Sunny Lodge\r")
  expect owner.screen.contains("Wrote board-hill.svg, with 8 summits.")
  expect io.read_text("board-hill.svg").contains(">Sunny Lodge<")
}

test "a file is replaced only after y" {
  io.save("board-terrace.svg", "hand-finished")
  var owner = after("")
  owner.submit("x\r")
  expect owner.screen.contains("Replace board-terrace.svg?")
  answer = each("y", "n", "\r")
  owner.submit(answer)
  expect (io.read_text("board-terrace.svg") == "hand-finished") == (answer != "y")
}

test "the suggested file is named after the viewpoint, and a typed name needs no .svg" {
  var owner = after("nUpper Deck/East\r+3\rx")
  expect owner.screen.contains("board-upper-deck-east.svg")
  owner.submit("\t{clear_field}sunrise\r")
  expect owner.screen.contains("Wrote sunrise.svg, with 7 summits.")
  owner.submit("x\t{clear_field}sunrise.svg\r")
  expect owner.screen.contains("Replace sunrise.svg?") and io.list_names(".") == ["sunrise.svg"]
}

test "an export can't replace the map, or leave the folder" {
  io.save("map.svg", "the map")
  var owner = after("")
  owner.submit("x\t{clear_field}{each("map", "map.svg", "../board")}\r")
  expect owner.screen.contains("Not exported") and io.read_text("map.svg") == "the map"
}

test "keys don't reach the map while it asks about replacing a file" {
  io.save("board-terrace.svg", "hand-finished")
  var owner = after("\t\t")
  owner.submit("x\r")
  owner.submit("dvw}")
  owner.submit("y")
  expect io.read_text("board-terrace.svg") == board_of(sample.ghorepani())
}

test "an export can't take the file that a new map will be saved in" {
  var owner = after("")
  owner.submit("x\t{clear_field}map\r")
  expect not io.exists("map.svg") and owner.screen.contains("the map's own file")
}

// The rows from the export's message down to the hints.
fn Driver.message(self) -> List<Text> {
  rows = @screen.lines()
  first = rows.find_where(row => row.starts_with("Wrote")) else panic("nothing was written")
  rows[first..rows.size - 1].map(row => copy row)
}

test "a clear board gets no warning" {
  var owner = after("")
  owner.submit("x\r")
  expect owner.message() == ["Wrote board-terrace.svg, with 6 summits."]
}

test "three summits due north get no warning" {
  peaks = [
    add_peak("Near", at(0, 10_000, 4000)),
    add_peak("Middle", at(0, 20_000, 5500)),
    add_peak("Far", at(0, 30_000, 7500)),
  ]

  var owner = Driver.new(survey_of(peaks, terrace: 2870))
  owner.submit("x\r")
  expect owner.message() == ["Wrote board-terrace.svg, with 3 summits."]
}

// The second only just shows over the first, so their dots overlap.
fn overlapping(near: (Str, Str), far: (Str, Str)) -> survey.Survey {
  changes = [
    add_peak("Bystander", at(-9000, 10_000, 4000)),
    add_named_peak(near.0, near.1, at(0, 10_000, 4000)),
    add_named_peak(far.0, far.1, at(0, 20_000, 5180)),
  ]

  survey_of(changes, terrace: 2870)
}

test "a crowded board is written, with a warning that names a pair until the next key" {
  is_replacing = each(false, true)
  if is_replacing { io.save("board-terrace.svg", "hand-finished") }
  var owner = Driver.new(overlapping(("Near", "Near"), ("Tadha", "Far")), (80, 24))
  owner.submit("x\r")
  if is_replacing { owner.submit("y") }

  expect owner.message()
    == ["Wrote board-terrace.svg, with 3 summits.", "It's crowded at Near and Far / Tadha."]
  expect [">Near<", ">Far<"].all(name => io.read_text("board-terrace.svg").contains(name))
  owner.press("k")
  expect not owner.screen.contains("crowded")
}

test "long names are shortened to fit, and the warning stays" {
  (near, far) = ("Near".repeat(each(1, 12)), "Far".repeat(each(1, 12)))
  columns = each(80, 200)
  var owner = Driver.new(overlapping(("Najik", near), (far, far)), (columns, 24))
  owner.submit("x\t{clear_field}{"board".repeat(each(1, 30))}\r")
  warning = copy owner.message().last() else panic("there's a message")
  expect warning.starts_with("It's crowded at Near") and warning.contains(" / Najik and Far")
  expect warning.ends_with(".")
  expect warning.contains("…") == (columns == 80 and near.size + far.size > 50)
}

// From a meter higher, Gurja Himal shows over the kitchen roof.
fn raised_sample() -> Driver {
  var owner = Driver.new(sample.ghorepani(), (80, 24))
  owner.press("w]\r")
  owner
}

fn with_roofs(answer: Str) -> Text { "x\t\t{clear_field}{answer}\r" }

// Returns the board and removes its file, so that the next export isn't asked about.
fn Driver.take_board(edit self, roofs: Str) -> Text {
  @submit(with_roofs(roofs))
  source = io.read_text("board-terrace.svg")
  io.remove("board-terrace.svg")
  source
}

test "Roofs starts at yes, and Enter writes the usual board" {
  var owner = raised_sample()
  owner.press("x")
  rows = ["Export the signboard", "board-terrace.svg", "Roofs         yes ", "Esc cancel"]
  expect rows.all(row => owner.screen.contains(row))
  owner.submit("\r")
  expect owner.message() == ["Wrote board-terrace.svg, with 7 summits."]

  source = io.read_text("board-terrace.svg")
  expect has_roof_color(source)
  expect codec.hex(sha256(source))
    == "2fb6aec6cee6593c8646f663965d4215283e275f3479bf8d75bdf6f8712c97a5"
}

test "with Roofs at no, the hills show where the roof was, and the rest of the board stays" {
  var owner = raised_sample()
  usual = owner.take_board("yes")
  roofless = owner.take_board("no")
  expect owner.message() == ["Wrote board-terrace.svg, with 7 summits and no roofs."]
  expect not has_roof_color(roofless) and all_but_land(roofless) == all_but_land(usual)

  // This column is at 300°, where the Myagdi hills are the nearest land.
  expect color_at_foot(usual, 117) == roof.shaded
    and color_at_foot(roofless, 117) == far_hill.shaded
}

test "Roofs takes yes or no as a word or a letter, in any case, with spaces around" {
  (typed, meant) =
    each(("N", "no"), ("n", "no"), (" No ", "no"), ("Y", "yes"), ("y", "yes"), (" yES ", "yes"))
  var owner = raised_sample()
  board = owner.take_board(typed)
  expect board == owner.take_board(meant)
}

test "the choice of Roofs is for one export, and leaves the screen and undo as they were" {
  var owner = raised_sample()
  owner.submit(with_roofs("no"))
  owner.press("x")
  expect owner.screen.contains("Roofs         yes ")
  owner.press(escape)
  expect owner.screen == raised_sample().screen and owner.app.map == raised_sample().app.map
  owner.press("u")
  expect owner.screen.contains("From Terrace, 2,874 m") and owner.app.map == sample.ghorepani()
}

test "y replaces a file with the board that was chosen" {
  var owner = raised_sample()
  usual = owner.take_board("yes")
  roofless = owner.take_board("no")
  owner.submit("x\r")
  for (roofs, answer, board) in [("no", "n", usual), ("no", "y", roofless), ("yes", "y", usual)] {
    owner.submit(with_roofs(roofs))
    expect owner.screen.contains("Replace board-terrace.svg?")
    owner.submit(answer)
    expect io.read_text("board-terrace.svg") == board
    expect owner.screen.contains("and no roofs.") == (board == roofless)
  }
}

test "Roofs refuses all but yes and no, with nothing written and the title unchanged" {
  var owner = raised_sample()
  typed = each("maybe", "", "  ", "ye", "nope", "n o")
  owner.submit("x{clear_field}Our View\t\t{clear_field}{typed}\r")
  rows = ["Export the signboard", "Our View", "type yes or no.", "Esc cancel"]
  expect rows.all(row => owner.screen.contains(row))
  owner.submit(escape)
  expect io.list_names(".").is_empty() and owner.app.map.title == "Ghorepani Mountain View"
}

// The first two lines are the roofs.
fn farmyard() -> survey.Survey {
  changes = [
    add_named_peak("Chuli", "Chuli", at(0, 20_000, 7000)),
    add_line(:roof, "Shed", [at(-5, 20, 3004), at(5, 20, 3004)]),
    add_line(:roof, "Barn", [at(15, 20, 3005), at(25, 20, 3005)]),
    add_line(:ridge, "Roof of the World", [at(-9000, 10_000, 4000), at(-5000, 10_000, 4200)]),
  ]

  survey_of(changes, terrace: 3000)
}

test "every roof is left out, and a ridge stays whatever it's called" {
  var owner = Driver.new(farmyard())
  usual = owner.take_board("yes")
  roofless = owner.take_board("no")
  expect owner.message() == ["Wrote board-terrace.svg, with 1 summit and no roofs."]
  expect not has_roof_color(roofless)

  // Chuli is behind the shed, and there's only sky behind the barn.
  expect color_at_foot(usual, 850) == roof.shaded and color_at_foot(roofless, 850) == rock.shaded
  expect color_at_foot(usual, 1460) == roof.shaded and color_at_foot(roofless, 1460) is none

  [ridge] = usual.lines().filter(line => line.contains(hill.shaded)) else panic("there's one hill")
  expect roofless.contains(ridge)
}

test "a map with no roofs has one board, which is the one with its roofs left out" {
  var owner = Driver.new(farmyard())
  roofless = owner.take_board("no")
  owner.app.change([:remove_line(1), :remove_line(0)])
  expect owner.take_board("yes") == roofless
  expect owner.take_board("no") == roofless
  expect owner.message() == ["Wrote board-terrace.svg, with 1 summit and no roofs."]
}
