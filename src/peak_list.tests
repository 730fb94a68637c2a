import ./helpers { Strays, header, strays_text }
import ./sample
import ./space { Spot }
import ./survey { Names }

fn on_sample(text: Str) -> PeakList {
  read(text, sample.ghorepani().anchor else panic("the sample is anchored"))
}

fn refusal(text: Str) -> Text {
  _ = on_sample(text) catch e { return e.reason }
  panic("it wasn't refused")
}

test "a list is read however its columns, spaces and empty rows are laid out" {
  (text, number): (Text, Size) = each(
    ("{header}Seto,White,28.695,83.4875,8167", 2),
    ("{header}Seto,White,28°41'42\"N,83°29'15\"E,+8167\n\n", 2),
    (
      "\"HEIGHT\", Visitor ,x,x,Longitude,Latitude,local\n \"8,167\" ,White,,,८३.४८७५, 28.695,\u{a0}Seto",
      2,
    ),
    ("\nnote,{header}\n , ,\nheading,,,,,\n\"two\nlines\",Seto,White,28.695,83.4875,8167\n", 6),
  )

  peak = Peak {
    names: Names { local: "Seto", visitor: "White" },
    spot: Spot { east: -2_072_709, north: 3_282_084, height: 816_700 },
  }

  expect on_sample(each("", "\u{feff}") + text.replace("\n", each("\n", "\r\n")))
    == PeakList { rows: [Row { number, peak }] }
}

test "either name can be blank, or missing from a short row" {
  list = on_sample(
    "latitude,longitude,height,local,visitor\n28.5,83.7,1,{each("A", "A,", ",A", "\u{200d},A")}"
  )
  expect list.rows[0].peak.names == Names { local: "A", visitor: "A" }
}

test "a row that's off the map is counted, but still has to be good" {
  expect on_sample("{header},K2,35.9,76.5,8611\n,K2,35.9,76.5,8611") == PeakList { off_the_map: 2 }
  expect refusal("{header},K2,35.9,76.5,86110").starts_with("in row 2, the height")
}

test "each column has to be named once" {
  expect on_sample(header) == PeakList {}
    and refusal(each("", "\u{feff},\n")) == "the file is empty"
  name = each("local", "visitor", "latitude", "longitude", "height")
  expect refusal(header.replace(name, "other")) == "the first row has no {name} column"
  expect refusal("{name.upper_ascii()},{header}") == "the first row has more than one {name} column"
}

test "a bad row is numbered as in a spreadsheet, past blank lines and breaks inside cells" {
  (row, reason) = each(
    (",,28.5,83.7,6000", "row 4 has no name"),
    ("A,\"B\nC\",28.5,83.7,6000", "in row 4, the visitor \"B\nC\" can't have control"),
    ("A,,28.5E,83.7,6000", "in row 4, the latitude \"28.5E\" can end in N or S"),
    ("A,,28.5,183.7,6000", "in row 4, the longitude \"183.7\" can't be beyond 180°"),
    ("A,,28.5,83.7,6000.001", "in row 4, the height \"6000.001\" must be a number"),
    ("A,,28.5,83.7", "in row 4, the height \"\" must be a number"),
    ("A,,28.5,83.7,8,167", "row 4 has too many cells"),
    ("A,,28.5,83.7,+8167,,", "row 4 has too many cells"),
    ("\"A,,28.5,83.7,6000", "in row 4, a quote isn't closed"),
  )

  expect refusal("note,{header}\"two\nlines\",Z,,28,83,1\n\n,{row}\n").starts_with(reason)
}

// A few cells after the five columns, each of which is filled or blank.
type Tail = List<Bool> where it.size <= 4

fn with_tail(row: Str, tail: Tail) -> Text {
  blank = each("", " ", `""`)
  row + tail.map(is_filled => ",{if is_filled { "x" } else { blank }}").join("")
}

test "a peak's row is read just when it has no more cells than the header" (
  titles: Tail,
  cells: Tail,
) {
  row = "A,,28.5,83.7,8"
  text = with_tail(header.trim(), titles) + "\n" + with_tail(row, cells) + each("", "\r\n")
  if cells.size > titles.size {
    expect refusal(text) == "row 2 has too many cells. A value with a comma needs quotes"
  } else {
    expect on_sample(text) == on_sample(header + row)
  }
}

test "a row with nothing in its five columns is skipped, unless it has a value past the header" {
  commas = ",".repeat(each(6..9))
  expect on_sample("note,{header}{each("", "heading")}{commas}") == PeakList {}
  expect refusal("note,{header}{commas}x").starts_with("row 2 has too many cells")
}

test "any text is read or refused" (cells: List<Text>) {
  text = header + cells.join(",")
  list = on_sample(text) catch _ { return }
  expect list.rows.size + list.off_the_map < text.lines().size
}

test "spaces and marks around a listed name make no difference" (left: Strays, right: Strays) {
  row = each("<A>,<B>,28.5,83.7,1", `<>,"<A, B>",28.5,83.7,1`, "<A>,<>,28.5,83.7,1", "<>,<>,,,")
  padded = row.replace("<", strays_text(left)).replace(">", strays_text(right))
  expect on_sample(header + padded) == on_sample(header + row.replace("<", "").replace(">", ""))
}
