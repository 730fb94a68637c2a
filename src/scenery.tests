import random
import ./compass
import ./helpers { add_line, add_peak, at, survey_of }
import ./sample

fn straight_ahead(map: Survey) -> List<Surface> {
  strip(map, Panorama.new(map, map.viewpoints[0]), 0.5).map(band => band.surface)
}

test "near things are painted below far ones, and cover those that they reach" {
  var map = survey_of([
    add_peak("Far", at(100, 20_000, 7000)),
    add_line(:ridge, "Near", [at(-500, 1000, 2100), at(500, 1000, 2100)]),
  ])

  expect straight_ahead(map) == [:forest, :rock, :snow]
  map.apply(add_line(:roof, "Shed", [at(-5, 12, 2004), at(5, 12, 2004)]))
  expect straight_ahead(map) == [:roof, :snow]
  map.apply(add_line(:roof, "Hotel", [at(-5, 8, 2009), at(5, 8, 2009)]))
  expect straight_ahead(map) == [:roof]
}

test "in the sample, the hill sees two summits that the terrace doesn't" {
  map = sample.ghorepani()
  expect Panorama.new(map, map.viewpoints[0]).labels.map(label => label.index) == [1, 2, 3, 4, 5, 6]
  expect Panorama.new(map, map.viewpoints[1]).labels.size == 8
}

test "the picture and the labels agree on what's hidden" (seed: u64) {
  var rng = random.new(seed)
  spots = List.filled_by(
    12,
    i => at(rng.below(20_000) - 10_000, 1000 + rng.below(20_000), 2000 + i + 12 * rng.below(400)),
  )
  var map = survey_of(spots[..8].map(spot => add_peak("Any", spot)))
  map.apply(add_line(:ridge, "Zigzag", spots[8..]))
  view = Panorama.new(map, map.viewpoints[0])
  for sighting in view.sightings {
    if sighting.status is :out_of_view { continue }
    summit = sighting.offset
    is_covered = hits(view, compass.bearing(summit)).any(
      hit => hit.cause != :peak(sighting.index)
        and hit.distance < summit.distance()
        and hit.up / hit.distance > F64(summit.up) / summit.distance()
    )
    expect is_covered == (sighting.status is :hidden(_))
  }
}

test "a roof right overhead fills the picture" {
  map = survey_of([add_line(:roof, "Porch", [at(-3, -7, 2003), at(6, 14, 2003)])])
  view = Panorama.new(map, map.viewpoints[0])
  for percent in 0..100 {
    expect strip(map, view, F64(percent) / 100.0).any(band => band.top > 89.0)
  }
}
