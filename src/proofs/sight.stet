// Why the few places that `blocking` tries stand for every point of a crest.
part of sight

spec fn is_found(a: Offset, b: Offset, summit: Offset) -> Bool {
  if cross(summit, a) == 0 and cross(summit, b) == 0 {
    places = edge_on_places(dot(a, summit), dot(b, summit), dot(summit, summit))
    any at in places { blocks_at(a, b, summit, at) }
  } else {
    blocks_at(a, b, summit, intersection(a, b, summit))
  }
}

proof fn none_is_missed(a: Offset, b: Offset, summit: Offset, at: Crossing) {
  require summit.has_bearing(), blocks_at(a, b, summit, at)
  claim is_found(a, b, summit)

  if cross(summit, a) == 0 and cross(summit, b) == 0 {
    edge_on_is_found(a, b, summit, at)
  } else {
    lines_meet_once(a, b, summit, at)
  }
}

proof fn lines_meet_once(a: Offset, b: Offset, summit: Offset, at: Crossing) {
  require summit.has_bearing(), blocks_at(a, b, summit, at)
  require cross(summit, a) != 0 or cross(summit, b) != 0
  claim blocks_at(a, b, summit, intersection(a, b, summit))

  found = intersection(a, b, summit)
  found_whole = found.a_weight + found.b_weight
  prove at.a_weight * cross(summit, a) + at.b_weight * cross(summit, b) == 0
  prove found_whole > 0
  same_fractions(a, b, summit, at, found)
}

proof fn same_fractions(a: Offset, b: Offset, summit: Offset, at: Crossing, other: Crossing) {
  require blocks_at(a, b, summit, at), other.a_weight + other.b_weight > 0
  require other.a_weight * at.b_weight == other.b_weight * at.a_weight
  require other.reach * (at.a_weight + at.b_weight) == at.reach * (other.a_weight + other.b_weight)
  claim blocks_at(a, b, summit, other)

  same_sign(at, other, a.east, b.east, summit.east)
  same_sign(at, other, a.north, b.north, summit.north)
  same_sign(at, other, a.up, b.up, summit.up)
}

spec fn gap(at: Crossing, a: Int, b: Int, summit: Int) -> Int {
  at.a_weight * a + at.b_weight * b - at.reach * summit
}

proof fn same_sign(at: Crossing, other: Crossing, a: Int, b: Int, summit: Int) {
  require at.a_weight + at.b_weight > 0, other.a_weight + other.b_weight > 0
  require other.a_weight * at.b_weight == other.b_weight * at.a_weight
  require other.reach * (at.a_weight + at.b_weight) == at.reach * (other.a_weight + other.b_weight)
  claim (gap(at, a, b, summit) > 0) == (gap(other, a, b, summit) > 0)
  claim (gap(at, a, b, summit) < 0) == (gap(other, a, b, summit) < 0)

  prove gap(at, a, b, summit) * (other.a_weight + other.b_weight)
    == gap(other, a, b, summit) * (at.a_weight + at.b_weight)
}

// A point in the upright plane through the line of sight.
data Side { depth: Depth, up: Int }

spec fn blocks_side_on(a: Side, b: Side, summit: Side, at: Crossing) -> Bool {
  whole = at.a_weight + at.b_weight
  rise = gap(at, a.up, b.up, summit.up)
  at.a_weight >= 0
    and at.b_weight >= 0
    and 0 <= at.reach <= whole
    and gap(at, a.depth, b.depth, summit.depth) == 0
    and (rise > 0 or (rise == 0 and 0 < at.reach < whole))
}

spec fn side_on(a: Offset, summit: Offset) -> Side { Side { depth: dot(a, summit), up: a.up } }

proof fn depth_is_enough(a: Offset, b: Offset, summit: Offset, at: Crossing) {
  require summit.has_bearing(), cross(summit, a) == 0, cross(summit, b) == 0
  claim blocks_at(a, b, summit, at)
    == blocks_side_on(side_on(a, summit), side_on(b, summit), side_on(summit, summit), at)

  east = gap(at, a.east, b.east, summit.east)
  north = gap(at, a.north, b.north, summit.north)
  depth = gap(at, dot(a, summit), dot(b, summit), dot(summit, summit))
  prove east * dot(summit, summit) == depth * summit.east
  prove north * dot(summit, summit) == depth * summit.north
  prove (depth == 0) == (east == 0 and north == 0)
}

proof fn edge_on_is_found(a: Offset, b: Offset, summit: Offset, at: Crossing) {
  require summit.has_bearing(), blocks_at(a, b, summit, at)
  require cross(summit, a) == 0, cross(summit, b) == 0
  claim is_found(a, b, summit)

  places = edge_on_places(dot(a, summit), dot(b, summit), dot(summit, summit))
  ends_are_enough(side_on(a, summit), side_on(b, summit), side_on(summit, summit), at)
  prove every place in places {
    blocks_at(a, b, summit, place)
      == blocks_side_on(side_on(a, summit), side_on(b, summit), side_on(summit, summit), place)
  } by {
    depth_is_enough(a, b, summit, place)
  }
}

// How far a point is above the line of sight, times the summit's depth.
spec fn excess(a: Side, summit: Side) -> Int { a.up * summit.depth - a.depth * summit.up }

spec fn end_blocks(a: Int, a_excess: Int, summit: Int) -> Bool {
  0 <= a <= summit and (a_excess > 0 or (a_excess == 0 and 0 < a < summit))
}

spec fn part_way_blocks(
  a: Int,
  a_excess: Int,
  b: Int,
  b_excess: Int,
  summit: Int,
  halves: Int,
) -> Bool {
  rise = (2 * b - halves * summit) * a_excess + (halves * summit - 2 * a) * b_excess
  a < b and 2 * a <= halves * summit <= 2 * b and (rise > 0 or (rise == 0 and halves == 1))
}

proof fn ends_are_enough(a: Side, b: Side, summit: Side, at: Crossing) {
  require summit.depth > 0, blocks_side_on(a, b, summit, at)
  claim any place in edge_on_places(a.depth, b.depth, summit.depth) {
    blocks_side_on(a, b, summit, place)
  }

  (a_excess, b_excess) = (excess(a, summit), excess(b, summit))
  excess_is_linear(a, b, summit, at)
  if a.depth <= b.depth {
    line_is_highest_at_an_end(
      a.depth, a_excess, b.depth, b_excess, summit.depth, at.a_weight, at.b_weight, at.reach,
    )
  } else {
    line_is_highest_at_an_end(
      b.depth, b_excess, a.depth, a_excess, summit.depth, at.b_weight, at.a_weight, at.reach,
    )
  }

  places = edge_on_places(a.depth, b.depth, summit.depth)

  // The first two places are the crest's own ends.
  prove if end_blocks(a.depth, a_excess, summit.depth) { blocks_side_on(a, b, summit, places[0]) }
  prove if end_blocks(b.depth, b_excess, summit.depth) { blocks_side_on(a, b, summit, places[1]) }

  // The other three places are at the eye, halfway and at the summit.
  part_way_is_found(a, b, summit, 0, places[2])
  part_way_is_found(a, b, summit, 1, places[3])
  part_way_is_found(a, b, summit, 2, places[4])
}

proof fn excess_is_linear(a: Side, b: Side, summit: Side, at: Crossing) {
  require summit.depth > 0, gap(at, a.depth, b.depth, summit.depth) == 0
  claim (gap(at, a.up, b.up, summit.up) > 0)
    == (gap(at, excess(a, summit), excess(b, summit), 0) > 0)
  claim (gap(at, a.up, b.up, summit.up) < 0)
    == (gap(at, excess(a, summit), excess(b, summit), 0) < 0)

  prove gap(at, a.up, b.up, summit.up) * summit.depth
    == gap(at, excess(a, summit), excess(b, summit), 0)
}

proof fn part_way_is_found(a: Side, b: Side, summit: Side, halves: Halves, place: Crossing) {
  require summit.depth > 0, place == part_way(a.depth, b.depth, summit.depth, halves)
  claim if part_way_blocks(
    a.depth,
    excess(a, summit),
    b.depth,
    excess(b, summit),
    summit.depth,
    halves,
  )
      or part_way_blocks(
        b.depth,
        excess(b, summit),
        a.depth,
        excess(a, summit),
        summit.depth,
        halves,
      ) {
    blocks_side_on(a, b, summit, place)
  }

  if 2 * min(a.depth, b.depth) <= halves * summit.depth <= 2 * max(a.depth, b.depth) {
    excess_is_linear(a, b, summit, place)
  }
}

proof fn line_is_highest_at_an_end(
  a: Int,
  a_excess: Int,
  b: Int,
  b_excess: Int,
  summit: Int,
  a_weight: Int,
  b_weight: Int,
  reach: Int,
) {
  require summit > 0, a <= b, a_weight >= 0, b_weight >= 0, 0 <= reach <= a_weight + b_weight
  require a_weight * a + b_weight * b == reach * summit
  require a_weight * a_excess + b_weight * b_excess
    >= if 0 < reach < a_weight + b_weight { 0 } else { 1 }
  claim end_blocks(a, a_excess, summit)
    or end_blocks(b, b_excess, summit)
    or part_way_blocks(a, a_excess, b, b_excess, summit, 0)
    or part_way_blocks(a, a_excess, b, b_excess, summit, 1)
    or part_way_blocks(a, a_excess, b, b_excess, summit, 2)

  whole = a_weight + b_weight
  rise = a_weight * a_excess + b_weight * b_excess
  slope = b_excess - a_excess
  at_eye = b * a_excess - a * b_excess
  at_summit = at_eye + summit * slope
  if a < b and slope > 0 {
    is_positive(at_summit, whole, rise, b - a, whole - reach, summit * slope)
  } else if a < b and slope < 0 {
    is_positive(at_eye, whole, rise, b - a, reach, summit * -slope)
  }
}

proof fn is_positive(x: Int, whole: Int, rise: Int, length: Int, run: Int, slope: Int) {
  require x * whole == rise * length + run * slope
  require whole > 0, length > 0, slope > 0, rise >= 0, run >= 0, rise > 0 or run > 0
  claim x > 0
}
