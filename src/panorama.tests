import ./compass { Arc }
import ./helpers { add_line, add_peak, at, survey_of, view_of }

fn Panorama.names(self) -> Text { @labels.map(label => label.peak.names.visitor).join(", ") }

fn Panorama.obstruction(self, peak: Size) -> Obstruction {
  @obstruction_of(peak) else panic("it isn't hidden")
}

test "labels run from left to right across north, and stop at the edges" {
  map = survey_of([
    add_peak("C", at(1000, 9000, 5000)),
    add_peak("South", at(0, -9000, 5000)),
    add_peak("A", at(-1000, 9000, 5000)),
    add_peak("B", at(0, 9000, 5000)),
  ])

  expect view_of(map).names() == "Mount A, Mount B, Mount C"
  all_round = Viewpoint { ..map.viewpoints[0], arc: Arc { facing: 180, width: 360 } }
  expect Panorama.new(map, all_round).names() == "Mount B, Mount C, Mount South, Mount A"
}

test "a ridge hides a summit from the terrace, but not from the hill" {
  map = survey_of([
    add_peak("Far", at(0, 20_000, 7000)),
    add_line(:ridge, "Near", [at(-500, 1000, 2300), at(500, 1000, 2300)]),
  ])

  view = view_of(map)
  expect view.names() == "" and view.obstruction(0).fraction() == 0.05
  expect view.obstruction(0).rise(view.sightings[0].offset).round() == 4975.0
  expect Panorama.new(map, Viewpoint { name: "Hill", spot: at(0, -300, 2100) }).names()
    == "Mount Far"
}

test "the nearest obstruction is the one that's blamed" {
  map = survey_of([
    add_peak("Far", at(0, 20_000, 7000)),
    add_line(:ridge, "Near", [at(-500, 1000, 2300), at(500, 1000, 2300)]),
    add_line(:roof, "Kitchen", [at(-5, 10, 2005), at(5, 10, 2005)]),
    add_line(:ridge, "Middle", [at(-500, 2000, 2900), at(500, 2000, 2900)]),
  ])

  expect view_of(map).obstruction(0).cause == :line(1)
}

test "on one bearing, the nearer peak comes first, and hides a lower one" {
  view = view_of(survey_of([
    add_peak("High", at(0, 20_000, 8000)),
    add_peak("Low", at(100, 15_000, 4000)),
    add_peak("Near", at(0, 10_000, 4000)),
  ]))

  expect view.names() == "Mount Near, Mount High" and view.obstruction(1).cause == :peak(2)
}

test "the curve of the Earth sinks a far summit behind a ridge" {
  // On a flat Earth, the line of sight would pass 5 m over this.
  ridge = add_line(:ridge, "Low", [at(-500, 1000, 2026), at(500, 1000, 2026)])
  expect view_of(survey_of([add_peak("Far", at(0, 200_000, 8000)), ridge])).names() == ""
}

test "a long ridge runs straight, and doesn't follow the curve of the Earth" {
  // The line of sight passes at 2,379 m, and the middle of the straight ridge is at 2,373 m.
  (west, middle, east) = (at(-20_000, 2000, 2400), at(0, 2000, 2400), at(20_000, 2000, 2400))
  far = add_peak("Far", at(0, 20_000, 5800))
  expect view_of(survey_of([far, add_line(:ridge, "Long", [west, east])])).names() == "Mount Far"
  expect view_of(survey_of([far, add_line(:ridge, "Long", [west, middle, east])])).names() == ""
}

test "a peak that's underfoot isn't labeled, and hides nothing" {
  map = survey_of([add_peak("Here", at(0, 0, 2000)), add_peak("There", at(0, 900, 1500))])
  expect view_of(map).names() == "Mount There"
}

test "peaks and ridges can be anywhere on the map" (viewpoint: Viewpoint, spots: List<Spot>) {
  var map = survey_of(Set.of(spots).map(spot => add_peak("Any", spot)))
  if spots.size >= 2 { map.apply(add_line(:ridge, "All", spots)) }
  expect Panorama.new(map, viewpoint).sightings.size
    == map.peaks.count(peak => seen_from(viewpoint.spot, peak.spot).has_bearing())
}

test "a peak never hides itself" (stand: Spot, summit: Spot) {
  viewpoint = Viewpoint { name: "Anywhere", spot: stand, arc: Arc { width: 360 } }
  is_underfoot = (stand.east, stand.north) == (summit.east, summit.north)
  expect Panorama.new(survey_of([add_peak("Alone", summit)]), viewpoint).names()
    == if is_underfoot { "" } else { "Mount Alone" }
}

test "a peak's sides fall at 45°" {
  // The line of sight passes 1,000 m below the near summit, and 980 or 1,020 m to one side.
  (aside, side) = (each(980, 1020), each(-1, 1))
  view = view_of(survey_of([
    add_peak("Near", at(0, 5000, 4000)),
    add_peak("Far", at(2 * aside * side, 10_000, 4000)),
  ]))
  expect view.names().contains("Far") == (aside > 1000)
}
