// What can be seen from one viewpoint. The screen and the signboard take their labels from here.
import ./compass { comes_before }
import ./sight { Crossing, blocks_at }
import ./space { Offset, Spot, seen_from }
import ./survey { Peak, Survey, Viewpoint }

// A position in the survey's lines or peaks.
pub type Cause = line(Size) | peak(Size)
pub data Obstacle { cause: Cause, crest: List<Offset> }

// The piece of crest from `a` to `b` blocks the line of sight.
pub data Obstruction { cause: Cause, a: Offset, b: Offset, at: Crossing }

pub type Status = visible | hidden(Obstruction) | out_of_view

// `index` is the peak's position in the survey.
pub data Sighting { index: Size, peak: Peak, offset: Offset, status: Status }

pub type Panorama {
  pub readonly viewpoint: Viewpoint,
  pub readonly obstacles: List<Obstacle>,
  // Every peak but one that's underfoot, clockwise from the left edge of the view.
  pub readonly sightings: List<Sighting>,
  // Those of the sightings that are visible.
  pub readonly labels: List<Sighting>,
}
  // **Exact order of bearing.**
  claim is_in_order(@viewpoint, @sightings) and is_in_order(@viewpoint, @labels)
  claim is_nearer_first(@viewpoint, @sightings) and is_nearer_first(@viewpoint, @labels)
  claim has_no_repeats(@sightings) and has_no_repeats(@labels)
  claim every label in @labels { label.offset.has_bearing() }
  claim @labels == @sightings.filter(sighting => sighting.status is :visible)

spec fn is_in_order(viewpoint: Viewpoint, sightings: [Sighting]) -> Bool {
  every later in 0..sightings.size {
    every earlier in 0..later {
      not comes_before(
        viewpoint.arc.left_edge(),
        sightings[later].offset,
        sightings[earlier].offset,
      )
    }
  }
}

// Of peaks on exactly the same bearing, the nearer comes first.
spec fn is_nearer_first(viewpoint: Viewpoint, sightings: [Sighting]) -> Bool {
  every later in 0..sightings.size {
    every earlier in 0..later {
      (a, b) = (sightings[earlier].offset, sightings[later].offset)
      comes_before(viewpoint.arc.left_edge(), a, b) or space.dot(a, a) <= space.dot(b, b)
    }
  }
}

spec fn has_no_repeats(sightings: [Sighting]) -> Bool {
  every later in 0..sightings.size {
    every earlier in 0..later { sightings[earlier].index != sightings[later].index }
  }
}

spec fn is_clear_of(crest: [Offset], summit: Offset) -> Bool {
  every i in 1..crest.size {
    every at: Crossing { not blocks_at(crest[i - 1], crest[i], summit, at) }
  }
}

spec fn is_clear(obstacles: [Obstacle], summit: Offset) -> Bool {
  every obstacle in obstacles { is_clear_of(obstacle.crest, summit) }
}

spec fn is_piece_of(found: Obstruction, obstacle: Obstacle) -> Bool {
  found.cause == obstacle.cause and any i in 1..obstacle.crest.size {
    found.a == obstacle.crest[i - 1] and found.b == obstacle.crest[i]
  }
}

spec fn is_real(found: Obstruction, obstacles: [Obstacle], summit: Offset) -> Bool {
  blocks_at(found.a, found.b, summit, found.at)
    and any obstacle in obstacles { is_piece_of(found, obstacle) }
}

spec fn is_true(
  sighting: Sighting,
  peaks: [Peak],
  viewpoint: Viewpoint,
  obstacles: [Obstacle],
) -> Bool {
  sighting.index < peaks.size
    and sighting.peak == peaks[sighting.index]
    and sighting.offset == seen_from(viewpoint.spot, sighting.peak.spot)
    and sighting.offset.has_bearing()
    and match sighting.status {
      :visible => viewpoint.arc.contains(sighting.offset) and is_clear(obstacles, sighting.offset)
      :hidden(found) =>
        viewpoint.arc.contains(sighting.offset) and is_real(found, obstacles, sighting.offset)
      :out_of_view => not viewpoint.arc.contains(sighting.offset)
    }
}

pub fn Panorama.new(map: Survey, viewpoint: Viewpoint) -> Panorama {
  claim result.viewpoint == viewpoint

  // **No hidden summit is labeled.** No point of any ridge or roof on the map is in the way.
  claim every label in result.labels {
    every line in map.lines {
      is_clear_of(line.points.map(point => seen_from(viewpoint.spot, point)), label.offset)
    }
  }

  // Nor is the bulk of any peak.
  claim every label in result.labels {
    every peak in map.peaks {
      is_clear_of(outline(viewpoint.spot, peak.spot), label.offset)
    }
  }

  // **Every other summit in the view is labeled.**
  claim every index in 0..map.peaks.size {
    summit = seen_from(viewpoint.spot, map.peaks[index].spot)
    if summit.has_bearing()
        and viewpoint.arc.contains(summit)
        and is_clear(result.obstacles, summit) {
      any label in result.labels { label.index == index }
    }
  }

  // Each has the names and the position of one peak, and an obstruction is really in the way.
  claim every sighting in result.sightings {
    is_true(sighting, map.peaks, viewpoint, result.obstacles)
  }

  claim has_all(result.sightings, map.peaks, viewpoint)

  // Nothing is an obstacle unless it's on the map.
  claim every obstacle in result.obstacles {
    match obstacle.cause {
      :line(i) => i < map.lines.size
        and obstacle.crest == map.lines[i].points.map(point => seen_from(viewpoint.spot, point))
      :peak(i) =>
        i < map.peaks.size and obstacle.crest == outline(viewpoint.spot, map.peaks[i].spot)
    }
  }

  obstacles = obstacles_around(map, viewpoint.spot)
  sightings = in_order(viewpoint, sight_all(map.peaks, viewpoint, obstacles))
  labels = sightings.filter(sighting => sighting.status is :visible)
  Panorama { viewpoint, obstacles, sightings, labels }
}

pub fn Panorama.sighting_of(self, peak: Size) -> Sighting? {
  @sightings.first_where(sighting => sighting.index == peak)
}

pub fn Panorama.obstruction_of(self, peak: Size?) -> Obstruction? {
  if @sighting_of(try peak)?.status is some(:hidden(found)) { found } else { none }
}

fn obstacles_around(map: Survey, stand: Spot) -> List<Obstacle> {
  lines = List.filled_by(map.lines.size, i => Obstacle {
    cause: :line(i),
    crest: map.lines[i].points.map(point => seen_from(stand, point)),
  })

  lines + List.filled_by(map.peaks.size, i => Obstacle {
    cause: :peak(i),
    crest: outline(stand, map.peaks[i].spot),
  })
}

// A peak's own bulk is a triangle that faces the guest, with sides that fall at 45°.
fn outline(stand: Spot, peak: Spot) -> List<Offset> {
  top = seen_from(stand, peak)
  if not top.has_bearing() { return [] }

  fall = peak.height - space.lowest
  scale = F64(fall) / top.distance()
  (east, north) = (space.rounded(F64(top.north) * scale), space.rounded(-F64(top.east) * scale))
  [
    Offset { east: top.east - east, north: top.north - north, up: top.up - fall },
    top,
    Offset { east: top.east + east, north: top.north + north, up: top.up - fall },
  ]
}

fn sight_all(peaks: [Peak], viewpoint: Viewpoint, obstacles: [Obstacle]) -> List<Sighting> {
  claim every sighting in result { is_true(sighting, peaks, viewpoint, obstacles) }
  claim has_all(result, peaks, viewpoint) and has_no_repeats(result)

  var sightings = List<Sighting>()
  for index, peak in peaks {
    offset = seen_from(viewpoint.spot, peak.spot)
    if not offset.has_bearing() { continue }
    status: Status = if not viewpoint.arc.contains(offset) {
      :out_of_view
    } else if nearest_obstruction(obstacles, offset) is some(found) {
      :hidden(found)
    } else {
      :visible
    }

    sightings.push(Sighting { index, peak, offset, status })
  }

  sightings
}

spec fn has_all(sightings: [Sighting], peaks: [Peak], viewpoint: Viewpoint) -> Bool {
  every index in 0..peaks.size {
    if seen_from(viewpoint.spot, peaks[index].spot).has_bearing() {
      any sighting in sightings { sighting.index == index }
    }
  }
}

fn in_order(viewpoint: Viewpoint, sightings: [Sighting]) -> List<Sighting> {
  proved require every sighting in sightings { sighting.offset.has_bearing() }
  claim is_permutation(result, sightings) and is_in_order(viewpoint, result)
  claim is_nearer_first(viewpoint, result)
  claim if has_no_repeats(sightings) { has_no_repeats(result) }

  edge = viewpoint.arc.left_edge()
  var sorted = sightings.sorted_by(sighting => space.dot(sighting.offset, sighting.offset))
  prove every a in sorted {
    every b in sorted {
      every c in sorted {
        if comes_before(edge, a.offset, c.offset) {
          comes_before(edge, a.offset, b.offset) or comes_before(edge, b.offset, c.offset)
        }
      }
    }
  } by {
    // Bearings go round in a circle, but counting from an edge makes them an order.
    compass.order_is_consistent(edge, a.offset, b.offset, c.offset)
  }

  sorted.sort_with((a, b) => comes_before(edge, a.offset, b.offset))
  sorted
}

fn nearest_obstruction(obstacles: [Obstacle], summit: Offset) -> Obstruction? {
  require summit.has_bearing()
  claim if result is some(found) {
    is_real(found, obstacles, summit)
  } else {
    is_clear(obstacles, summit)
  }

  var nearest: Obstruction? = none
  for done, obstacle in obstacles {
    for i in 1..obstacle.crest.size {
      invariant if nearest is some(found) {
        is_real(found, obstacles, summit)
      } else {
        is_clear(obstacles[..done], summit) and is_clear_of(obstacle.crest.first_items(i), summit)
      }

      (a, b) = (obstacle.crest[i - 1], obstacle.crest[i])
      at = sight.blocking(a, b, summit) else continue
      found = Obstruction { cause: obstacle.cause, a, b, at }
      if nearest is some(other) and other.fraction() <= found.fraction() { continue }
      nearest = found
    }
  }

  nearest
}

// How far along the line of sight it is, from 0 at the eye to 1 at the summit.
pub fn Obstruction.fraction(self) -> F64 {
  F64(@at.reach) / (F64(@at.a_weight) + F64(@at.b_weight))
}

// How far its crest is above the line of sight.
pub fn Obstruction.rise(self, summit: Offset) -> F64 {
  along = F64(@at.b_weight) / (F64(@at.a_weight) + F64(@at.b_weight))
  F64(@a.up) + along * F64(@b.up - @a.up) - @fraction() * F64(summit.up)
}
