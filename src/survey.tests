import ./helpers { add_line, add_peak, at, survey_of }

const west = at(-5000, 9000, 6000)
const col = at(0, 9000, 4000)
const east = at(5000, 9000, 7000)

fn two_peaks() -> Survey {
  survey_of([
    add_peak("West", west),
    add_peak("East", east),
    add_line(:ridge, "Wall", [west, col, east]),
  ])
}

test "a peak takes its names and its ridge with it" {
  var map = two_peaks()
  map.apply(:move_peak(0, at(9000, 9000, 6500)))
  expect map.peaks[0].names == Names { local: "West Himal", visitor: "Mount West" }
  expect map.lines[0].points == [at(9000, 9000, 6500), col, east]
}

test "peaks that change places each take their own end of the ridge" {
  var map = two_peaks()
  saddle = Peak { names: Names { local: "La", visitor: "Saddle" }, spot: col }
  map.apply(:place_peaks([east, west], [saddle]))
  expect map.peaks.map(peak => peak.spot) == [east, west, col]
  expect map.peaks.map(peak => peak.names.local) == ["West Himal", "East Himal", "La"]
  expect map.lines[0].points == [east, col, west]
}

test "removing a peak leaves the ridge and the other peak's names" {
  var map = two_peaks()
  map.apply(:remove_peak(0))
  expect map.peaks == [two_peaks().peaks[1]] and map.lines == two_peaks().lines
}

test "lines that meet at a corner stay joined" {
  var map = two_peaks()
  map.apply(add_line(:ridge, "Spur", [col, at(0, 5000, 3000)]))
  map.apply(:move_corner(col, at(1, 2, 3)))
  expect map.lines[0].points[1] == at(1, 2, 3) and map.lines[1].points[0] == at(1, 2, 3)
}

test "changes that would break the map are refused" {
  var map = two_peaks()
  expect map.apply(:move_peak(0, east)) fails :peak_is_there
  expect map.apply(add_peak("Twin", east)) fails :peak_is_there
  expect map.apply(:place_peaks([col, col], [])) fails :peak_is_there
  expect map.apply(:place_peaks([col, east], [two_peaks().peaks[1]])) fails :peak_is_there
  expect map.apply(:move_corner(east, col)) fails :peak_is_there
  expect map.apply(:remove_viewpoint(0)) fails :last_viewpoint
  map.apply(:remove_corner(0, 1))
  expect map.lines[0].points == [west, east]
  expect map.apply(:remove_corner(0, 1)) fails :too_few_points
}

test "a name can be in any script, but not blank" {
  expect is_name("माछापुच्छ्रे") and is_name("K2")
  expect not is_name(each("", " ", "\u{3000}", "a\nb", "\x1b[2J"))
}

test "a summit has one name if its two are exactly the same, or one of them can't be seen" {
  (local, visitor, joined): (Text, Text, Text) = each(
    ("Lhotse", "Lhotse", "Lhotse"),
    ("\u{200d}", "Lhotse", "Lhotse"),
    ("Lhotse", "\u{200d}", "Lhotse"),
    ("lhotse", "Lhotse", "Lhotse / lhotse"),
  )

  expect Names { local, visitor }.joined() == joined
}
