// Whether the signboard's dots and leaders touch, decided in exact integers.
part proofs/ink

pub const dot_radius = 4
pub const line_width = 1.5

// The same sizes in quarters of a unit, which makes them whole.
const dot_reach = 16
const line_reach = 3

pub data Point { x: Int, y: Int }

// The line runs straight from each point to the next, and its summit's dot is on the last.
pub type Leader = List<Point> where it.size >= 2

// The square of the length of (x, y).
spec fn square(x: Int, y: Int) -> Int { x * x + y * y }

// Whether all of the piece from `a` to `b` is farther than this from `point`. A place on the piece
// is a weighted average of its ends.
spec fn stays_beyond(quarters: Int, point: Point, a: Point, b: Point) -> Bool {
  every a_weight: Int {
    every b_weight: Int {
      if a_weight >= 0 and b_weight >= 0 and a_weight + b_weight > 0 {
        is_beyond(quarters, point, a, b, a_weight, b_weight)
      }
    }
  }
}

spec fn is_beyond(
  quarters: Int,
  point: Point,
  a: Point,
  b: Point,
  a_weight: Int,
  b_weight: Int,
) -> Bool {
  x = a_weight * (a.x - point.x) + b_weight * (b.x - point.x)
  y = a_weight * (a.y - point.y) + b_weight * (b.y - point.y)
  limit = quarters * (a_weight + b_weight)
  16 * square(x, y) > limit * limit
}

// No part of `leader` is within 4¾ of the other's dot's center, and their dots are over 8 apart.
spec fn keeps_off(leader: Leader, other: Leader, gap: Int) -> Bool {
  (own, dot) = (leader[leader.size - 1], other[other.size - 1])
  square(own.x - dot.x, own.y - dot.y) > (8 + gap) * (8 + gap)
    and every i in 1..leader.size { stays_beyond(19 + 4 * gap, dot, leader[i - 1], leader[i]) }
}

pub spec fn leads_to_no_other_dot(leaders: [Leader], gap: Int) -> Bool {
  every right in 0..leaders.size {
    every left in 0..right {
      keeps_off(leaders[left], leaders[right], gap)
        and keeps_off(leaders[right], leaders[left], gap)
    }
  }
}

// Returns the positions of two leaders that touch, with their dots, or come within `gap` of it.
pub fn find_clash(leaders: [Leader], gap: Size = 0) -> (Size, Size)? {
  // **A leader on another summit's dot is never missed.**
  claim if result is none { leads_to_no_other_dot(leaders, gap) }

  for right, leader in leaders {
    for left in reverse 0..right {
      if clash(leaders[left], leader, gap) { return (left, right) }
    }
  }

  none
}

fn clash(a: Leader, b: Leader, gap: Size) -> Bool {
  claim result or (keeps_off(a, b, gap) and keeps_off(b, a, gap))

  quarters = 4 * gap
  (a_dot, b_dot) = (a[a.size - 1], b[b.size - 1])
  is_near(a_dot, b_dot, b_dot, 2 * dot_reach + quarters)
    or passes(a, b_dot, dot_reach + line_reach + quarters)
    or passes(b, a_dot, dot_reach + line_reach + quarters)
    or a.any(bend => passes(b, bend, 2 * line_reach + quarters))
    or b.any(bend => passes(a, bend, 2 * line_reach + quarters))
    or leaders_cross(a, b)
}

fn passes(leader: Leader, point: Point, quarters: Size) -> Bool {
  claim result
    or every i in 1..leader.size { stays_beyond(quarters, point, leader[i - 1], leader[i]) }

  for i in 1..leader.size {
    if is_near(point, leader[i - 1], leader[i], quarters) { return true }
  }

  false
}

// Whether any of the straight piece from `a` to `b` is within this distance of `point`.
fn is_near(point: Point, a: Point, b: Point, quarters: Size) -> Bool {
  claim result or stays_beyond(quarters, point, a, b)

  proof far_is_enough(quarters, point, a, b)
  limit = i128(quarters) * quarters
  if ahead(a, b, point) <= 0 { return 16 * ahead(a, point, point) <= limit }
  if ahead(b, a, point) <= 0 { return 16 * ahead(b, point, point) <= limit }
  16 * aside(a, b, point) * aside(a, b, point) <= limit * ahead(a, b, b)
}

fn leaders_cross(a: Leader, b: Leader) -> Bool {
  for i in 1..a.size {
    for j in 1..b.size {
      if separates(a[i - 1], a[i], b[j - 1], b[j]) and separates(b[j - 1], b[j], a[i - 1], a[i]) {
        return true
      }
    }
  }

  false
}

// Whether `one` and `other` are on opposite sides of the line through `a` and `b`.
fn separates(a: Point, b: Point, one: Point, other: Point) -> Bool {
  (first, second) = (aside(a, b, one), aside(a, b, other))
  (first < 0 and second > 0) or (first > 0 and second < 0)
}

// How far `point` is along the way from `a` to `b`, times the length of that way.
fn ahead(a: Point, b: Point, point: Point) -> i128 {
  i128(b.x - a.x) * (point.x - a.x) + i128(b.y - a.y) * (point.y - a.y)
}

// How far it is to one side of that way, in the same measure.
fn aside(a: Point, b: Point, point: Point) -> i128 {
  i128(b.x - a.x) * (point.y - a.y) - i128(b.y - a.y) * (point.x - a.x)
}
