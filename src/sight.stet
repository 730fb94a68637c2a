// Whether a straight piece of crest hides a summit. All that's below a crest is solid.
import ./space { Offset, cross, dot }

part proofs/sight

// A place where the line of sight may meet the crest from `a` to `b`, in exact fractions. On the
// crest, it's the weighted average of the two ends. On the line of sight, it's
// `reach / (a_weight + b_weight)` of the way from the eye to the summit.
pub data Crossing { a_weight: Int, b_weight: Int, reach: Int }

// This is what "hidden" means: the two points are at one place on the map, and the crest is higher
// there. It's enough for the crest to touch the line of sight on the way, but not at either end, or
// every ridge would hide the peak that it leads to.
pub spec fn blocks_at(a: Offset, b: Offset, summit: Offset, at: Crossing) -> Bool {
  whole = at.a_weight + at.b_weight
  rise = at.a_weight * a.up + at.b_weight * b.up - at.reach * summit.up
  at.a_weight >= 0
    and at.b_weight >= 0
    and 0 <= at.reach <= whole
    and at.a_weight * a.east + at.b_weight * b.east == at.reach * summit.east
    and at.a_weight * a.north + at.b_weight * b.north == at.reach * summit.north
    and (rise > 0 or (rise == 0 and 0 < at.reach < whole))
}

fn is_blocked_at(a: Offset, b: Offset, summit: Offset, at: Crossing) -> Bool {
  claim result == blocks_at(a, b, summit, at)

  (a_weight, b_weight, reach) = (i128(at.a_weight), i128(at.b_weight), i128(at.reach))
  if a_weight < 0 or b_weight < 0 or reach < 0 or reach > a_weight + b_weight { return false }
  if a_weight * a.east + b_weight * b.east != reach * summit.east { return false }
  if a_weight * a.north + b_weight * b.north != reach * summit.north { return false }

  crest = a_weight * a.up + b_weight * b.up
  is_at_an_end = reach == 0 or reach == a_weight + b_weight
  if is_at_an_end { crest > reach * summit.up } else { crest >= reach * summit.up }
}

// Returns a place where the crest from `a` to `b` hides the summit, if there is one.
pub fn blocking(a: Offset, b: Offset, summit: Offset) -> Crossing? {
  require summit.has_bearing()

  claim if result is some(at) { blocks_at(a, b, summit, at) }
  claim if result is none {
    every at: Crossing { not blocks_at(a, b, summit, at) }
  }

  prove every at: Crossing {
    if blocks_at(a, b, summit, at) { is_found(a, b, summit) }
  } by {
    none_is_missed(a, b, summit, at)
  }

  (a_side, b_side) = (cross(summit, a), cross(summit, b))
  if a_side == 0 and b_side == 0 {
    places = edge_on_places(dot(a, summit), dot(b, summit), dot(summit, summit))
    return places.first_where(at => is_blocked_at(a, b, summit, at))
  }

  if (a_side > 0 and b_side > 0) or (a_side < 0 and b_side < 0) { return none }
  at = intersection(a, b, summit)
  if is_blocked_at(a, b, summit, at) { at } else { none }
}

// Where a crest whose ends are on opposite sides of the line of sight crosses it.
fn intersection(a: Offset, b: Offset, summit: Offset) -> Crossing {
  (a_side, b_side) = (cross(summit, a), cross(summit, b))
  if a_side < b_side {
    Crossing { a_weight: b_side, b_weight: -a_side, reach: cross(a, b) }
  } else {
    Crossing { a_weight: -b_side, b_weight: a_side, reach: -cross(a, b) }
  }
}

// A dot product with the summit's offset, which measures how far along the line of sight a point
// is.
type Depth = Int where -(1 << 58) <= it <= 1 << 58

// A crest that's seen edge on is straight too, so it's highest over the line of sight where one of
// them ends. The halfway point is for a crest that lies exactly along all of it.
fn edge_on_places(a: Depth, b: Depth, summit: Depth) -> [Crossing; 5] {
  [
    Crossing { a_weight: summit, b_weight: 0, reach: a },
    Crossing { a_weight: 0, b_weight: summit, reach: b },
    part_way(a, b, summit, 0),
    part_way(a, b, summit, 1),
    part_way(a, b, summit, 2),
  ]
}

type Halves = Int where 0 <= it <= 2

fn part_way(a: Depth, b: Depth, summit: Depth, halves: Halves) -> Crossing {
  (to_a, to_b) = ((2 * a - halves * summit).abs(), (2 * b - halves * summit).abs())
  Crossing { a_weight: 2 * to_b, b_weight: 2 * to_a, reach: halves * (to_a + to_b) }
}
