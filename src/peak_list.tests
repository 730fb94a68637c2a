import ./sample
import ./survey { Names }

const header = "local,visitor,latitude,longitude,height\n"

fn on_sample(text: Str) -> PeakList {
  read(text, sample.ghorepani().anchor else panic("the sample is anchored"))
}

fn refusal(text: Str) -> Text {
  _ = on_sample(text) catch e { return e.reason }
  panic("it wasn't refused")
}

test "a list is read however its columns, spaces and empty rows are laid out" {
  (text, number): (Text, Size) = each(
    ("{header}Seto,White,28.695,83.4875,8167", 2),
    ("{header}Seto,White,28°41'42\"N,83°29'15\"E,+8167,,\n\n", 2),
    (
      "\"HEIGHT\", Visitor ,x,x,Longitude,Latitude,local\n \"8,167\" ,White,,,८३.४८७५, 28.695,\u{a0}Seto",
      2,
    ),
    ("\nnote,{header}\n , ,\nheading,,,,,\n\"two\nlines\",Seto,White,28.695,83.4875,8167\n", 6),
  )

  peak = Peak {
    names: Names { local: "Seto", visitor: "White" },
    spot: Spot { east: -2_072_709, north: 3_282_084, height: 816_700 },
  }

  expect on_sample(each("", "\u{feff}") + text.replace("\n", each("\n", "\r\n")))
    == PeakList { rows: [Row { number, peak }] }
}

test "either name can be blank, or missing from a short row" {
  list = on_sample(
    "latitude,longitude,height,local,visitor\n28.5,83.7,1,{each("A", "A,", ",A", "\u{200d},A")}"
  )
  expect list.rows[0].peak.names == Names { local: "A", visitor: "A" }
}

test "a row that's off the map is counted, but still has to be good" {
  expect on_sample("{header},K2,35.9,76.5,8611\n,K2,35.9,76.5,8611") == PeakList { off_the_map: 2 }
  expect refusal("{header},K2,35.9,76.5,86110").starts_with("in row 2, the height")
}

test "each column has to be named once" {
  expect on_sample(header) == PeakList {}
    and refusal(each("", "\u{feff},\n")) == "the file is empty"
  name = each(Column.all).name
  expect refusal(header.replace(name, "other")) == "the first row has no {name} column"
  expect refusal("{name.upper_ascii()},{header}") == "the first row has more than one {name} column"
}

test "a bad row is numbered as in a spreadsheet, past blank lines and breaks inside cells" {
  (row, reason) = each(
    (",,28.5,83.7,6000", "row 4 has no name"),
    ("A,\"B\nC\",28.5,83.7,6000", "in row 4, the visitor \"B\nC\" can't have control"),
    ("A,,28.5E,83.7,6000", "in row 4, the latitude \"28.5E\" can end in N or S"),
    ("A,,28.5,183.7,6000", "in row 4, the longitude \"183.7\" can't be beyond 180°"),
    ("A,,28.5,83.7,6000.001", "in row 4, the height \"6000.001\" must be a number"),
    ("A,,28.5,83.7", "in row 4, the height \"\" must be a number"),
    ("A,,28.5,83.7,8,167", "row 4 has too many cells"),
    ("\"A,,28.5,83.7,6000", "in row 4, a quote isn't closed"),
  )

  expect refusal("note,{header}\"two\nlines\",Z,,28,83,1\n\n,{row}\n").starts_with(reason)
}

test "any text is read or refused" (cells: List<Text>) {
  text = header + cells.join(",")
  list = on_sample(text) catch _ { return }
  expect list.rows.size + list.off_the_map < text.lines().size
}
