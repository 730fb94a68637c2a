import system { FakeDisk }
import ./driver { Driver, clear_field, escape }
import ./helpers { header }
import ./sample
import ./space { Spot, place_of }
import ./survey { Peak, Survey }

with Fs, Disk, FileInfo, FileControl = FakeDisk.new()

const atlas = "\u{feff}"
  + """
    Visitor,Local,Height,Latitude,Longitude,Source
    Dhaulagiri,धवलागिरि,"8,167","28°41'42""N",83.4875,atlas
    Dhampus Peak,,6012,28.8,83.6167,
    ,,,,,
    "Baraha Shikhar, or Fang",,7647,28.5772,83.8017,
    K2,,8611,35.8825,76.5133,

    """.replace("\n", "\r\n")

fn owner_of(map: Survey) -> Driver { Driver.new(map, (80, 24)) }

fn Driver.import_list(edit self, list: Str) {
  io.save("peaks.csv", list)
  @submit("ipeaks.csv\r")
  expect io.read_text("peaks.csv") == list
}

fn Driver.expect_refusal(edit self, list: Str, reason: Str) {
  before = copy @app
  @import_list(list)
  expect @screen.contains("Import a list") and @screen.contains("Not imported: {reason}")
  expect @app.map == before.map and @app.past == before.past
  @press(escape)
}

test "a spreadsheet's list adds and moves peaks" {
  var owner = owner_of(sample.ghorepani())
  owner.import_list(atlas)
  expect owner.screen.contains("Imported: 2 added, 1 moved, 0 unchanged, 1 off the map.")
  expect owner.app.question is none

  map = owner.app.map
  spot = Spot { east: -2_072_709, north: 3_282_084, height: 816_700 }
  expect map.peaks[1] == Peak { ..sample.ghorepani().peaks[1], spot }
  expect map.lines[0].points[5] == spot
  expect map.peaks[8].spot == Spot { east: -811_689, north: 4_448_079, height: 601_200 }
  expect map.peaks[8].names.shown() == ["Dhampus Peak"]
  expect owner.app.panorama().labels.map(label => label.peak.names.visitor) == [
    "Dhaulagiri",
    "Tukuche",
    "Dhampus Peak",
    "Nilgiri",
    "Baraha Shikhar, or Fang",
    "Annapurna I",
    "Annapurna South",
    "Hiunchuli",
  ]
}

test "importing again changes nothing, from another viewpoint or after a renaming" {
  nothing_new = "Imported: 0 added, 0 moved, 3 unchanged, 1 off the map."
  var owner = owner_of(sample.ghorepani())
  owner.import_list(atlas)
  imported = copy owner.app.map
  owner.press("v")
  owner.import_list(atlas)
  expect owner.screen.contains(nothing_new)

  owner.press("u")
  expect owner.app.map == sample.ghorepani()
  owner.press("U")
  expect owner.app.map == imported

  owner.app.select(:peak(8))
  owner.press("e{clear_field}Thapa Peak\r\r")
  owner.import_list(atlas)
  expect owner.screen.contains(nothing_new)
    and owner.app.map.peaks[8].names.joined() == "Thapa Peak"
}

test "one bad row refuses the whole list" {
  var owner = owner_of(sample.ghorepani())
  owner.expect_refusal(atlas.replace("7647", "76470"), `in row 5, the height "76470"`)
  owner.expect_refusal(atlas + "Dhampus Peak,,6000,28.7,83.6,", "rows 3 and 7")
}

test "the reason shows, however long the row is" {
  long = "word ".repeat(1000)
  var owner = owner_of(sample.ghorepani())
  owner.expect_refusal("{header}A,,28,83,{long}", "in row 2, the height")
  owner.expect_refusal("{header}{long},,28,83,1\n{long},,28,83,2", "rows 2 and 3")
}

fn with_two_chulis() -> Driver {
  var owner = owner_of(sample.empty())
  owner.press("a28.4\r83.7\r")
  owner.import_list("{header}Chuli,West,28.5,83.7,6000\nChuli,East,28.5,83.8,6500\n")
  expect owner.screen.contains("Imported: 2 added, 0 moved")
  owner
}

test "a row can't fit two peaks, or put one on another" {
  var owner = with_two_chulis()
  owner.expect_refusal("{header}Chuli,,28.6,83.7,6000", "row 2 fits two peaks")
  owner.expect_refusal("{header}West,,28.5,83.8,6500", "row 2 would put West / Chuli and East")
}

test "a plain Chuli beside Chuli West is refused the second time, until it has a visitor name" {
  var owner = owner_of(sample.ghorepani())
  list = "{header}Chuli,West,28.5,83.7,6000\nChuli,,28.5,83.8,6500\n"
  owner.import_list(list)
  expect owner.screen.contains("Imported: 2 added, 0 moved")
  owner.expect_refusal(list, "row 3 fits two peaks")

  owner.import_list(list.replace("Chuli,,", "Chuli,East,"))
  expect owner.screen.contains("Imported: 0 added, 0 moved, 2 unchanged")
  expect owner.app.map.peaks[9].names.shown() == ["Chuli"]
}

test "two peaks can change places, and a ridge stays on its own" {
  var owner = with_two_chulis()
  owner.press("G28.5\r83.7\rrG28.45\r83.65\r 4000\r\rSpur\r")
  foot = copy owner.app.map.lines[0].points[1]
  owner.import_list("{header}Chuli,West,28.5,83.8,6500\nChuli,East,28.5,83.7,6000\n")
  expect owner.screen.contains("Imported: 0 added, 2 moved, 0 unchanged, 0 off the map.")

  west = Spot { east: 977_200, north: 1_112_355, height: 650_000 }
  east = Spot { east: 0, north: 1_111_949, height: 600_000 }
  expect owner.app.map.peaks.map(peak => peak.names.visitor) == ["West", "East"]
  expect owner.app.map.peaks.map(peak => peak.spot) == [west, east]
  expect owner.app.map.lines[0].points == [west, foot]
}

test "a new height alone is a move" {
  var owner = with_two_chulis()
  owner.import_list("{header},West,28.5,83.7,6001")
  expect owner.screen.contains("Imported: 0 added, 1 moved, 0 unchanged, 0 off the map.")
}

test "the map zooms to fit" {
  var owner = owner_of(sample.ghorepani())
  owner.press("\t+++++")
  owner.import_list("{header},Everest,27.9881,86.925,8848.86")
  expect owner.app.map.peaks.size == 9 and owner.app.selected is none
  expect owner.app.map.peaks.all(peak => owner.app.chart.shows(place_of(peak.spot)))
}

test "a file that can't be read is refused, and its name can be mended" {
  io.make_folders("lists")
  io.save("lists/good.csv", atlas)
  io.save("latin.csv", concat([header, [0xE9], ",,28.5,83.7,6000"]))
  name = each("missing.csv", "lists", "latin.csv")
  var owner = owner_of(sample.ghorepani())
  owner.submit("i{name}\r")
  expect owner.screen.contains("Not imported: {name}: ") and owner.app.map == sample.ghorepani()
  owner.submit("{clear_field}lists/good.csv\r")
  expect owner.screen.contains("Imported: 2 added")
}

const header_with_source = header.trim() + ",source\n"

test "a height with a comma and no quotes is refused, even if its row ends in a blank cell" {
  list = each(
    "{header_with_source},Dhaulagiri,28.695,83.4875,8,167,\n",
    "Visitor,Local,Height,Latitude,Longitude,Source\nDhampus Peak,,6,012,28.8,83.6167,\n",
  )

  var owner = owner_of(sample.ghorepani())
  owner.expect_refusal(list, "row 2 has too many cells.")
}

test "a quoted height is read, and so is a short row before a long, empty one" {
  rows = each(`,Dhaulagiri,28.695,83.4875,"8,167",`, ",Dhaulagiri,28.695,83.4875,8167\n,,,,,,,,")
  var owner = owner_of(sample.ghorepani())
  owner.import_list("{header_with_source}{rows}\n")
  expect owner.screen.contains("Imported: 0 added, 1 moved, 0 unchanged, 0 off the map.")
  expect owner.app.map.peaks[1].spot.height == 816_700
}

test "a listed name with unseen marks at its ends belongs to the peak without them" {
  var owner = owner_of(sample.ghorepani())
  owner.import_list("{header},Dhaulagiri\u{200b},28.695,83.4875,8167")
  expect owner.screen.contains("Imported: 0 added, 1 moved, 0 unchanged, 0 off the map.")
  owner.import_list("{header},\u{200f}Dhaulagiri \u{200e},28.695,83.4875,8167")
  expect owner.screen.contains("Imported: 0 added, 0 moved, 1 unchanged, 0 off the map.")
  expect owner.app.map.peaks.map(peak => peak.names)
    == sample.ghorepani().peaks.map(peak => peak.names)
}

test "an import needs a file name" {
  var owner = owner_of(sample.ghorepani())
  owner.submit("i\r")
  expect owner.screen.contains("File name can't be blank or have control characters.")
}

test "a zero-width space is dropped from the end of a file name, but not from a height" {
  var owner = owner_of(sample.ghorepani())
  io.save("peaks.csv", "{header},Pond,28.5,83.7,6000\u{200b}")
  owner.submit("ipeaks.csv\u{200b}\r")
  expect owner.screen.contains("Import a list") and owner.app.map == sample.ghorepani()
  expect owner.screen.contains("Not imported: in row 2, the height")

  io.save("peaks.csv", "{header},Pond,28.5,83.7,6000")
  owner.submit("\r")
  expect owner.screen.contains("Imported: 1 added, 0 moved, 0 unchanged, 0 off the map.")
}
