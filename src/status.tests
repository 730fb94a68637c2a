import ./helpers { add_line, add_named_peak, add_peak, at, survey_of, view_of }

test "only a labeled summit is called visible, and a hidden one names its own obstruction" {
  map = survey_of([
    add_peak("South", at(0, -9000, 5000)),
    add_peak("Here", at(0, 0, 2000)),
    add_peak("Near", at(0, 5000, 4000)),
    add_peak("Behind", at(0, 10_000, 4000)),
    add_peak("East", at(20_000, 20_000, 4000)),
    add_line(:roof, "Barn", [at(-20, 10, 2005), at(-10, 10, 2005)]),
    add_line(:roof, "Shed", [at(5, 10, 2005), at(15, 10, 2005)]),
  ])

  view = view_of(map)
  expect List.filled_by(5, i => describe(map, view, :peak(i)).1) == [
    "Outside this view. Turn with , and .",
    "The viewpoint is right on it.",
    "Visible from Terrace.",
    "Hidden by Mount Near / Near Himal, 5.0 km away and 1.0 km too high. b shows where.",
    "Hidden by Shed, 14 m away and 2.4 m too high. b shows where.",
  ]
}

test "a single name is given once, for the summit and for what it hides" {
  map = survey_of([
    add_named_peak("Lhotse", "Lhotse", at(0, 5000, 4000)),
    add_peak("Behind", at(0, 10_000, 4000)),
  ])

  view = view_of(map)
  expect describe(map, view, :peak(0)).0 == "▲ Lhotse, 4,000 m"
  expect describe(map, view, :peak(1)).1.starts_with("Hidden by Lhotse, 5.0 km away")
}
