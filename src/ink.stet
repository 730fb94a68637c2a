// Whether the signboard's dots and leaders touch, decided in exact integers.

pub const dot_radius = 4
pub const line_width = 1.5

// The same sizes in quarters of a unit, which makes them whole.
const dot_reach = 16
const line_reach = 3

pub data Point { x: Int, y: Int }

// The line runs straight from each point to the next, and its summit's dot is on the last.
pub type Leader = List<Point> where it.size >= 2

// Returns the positions of two leaders that touch, with their dots, or come within `gap` of it.
pub fn find_clash(leaders: [Leader], gap: Size = 0) -> (Size, Size)? {
  for right, leader in leaders {
    for left in reverse 0..right {
      if clash(leaders[left], leader, 4 * gap) { return (left, right) }
    }
  }

  none
}

fn clash(a: Leader, b: Leader, quarters: Size) -> Bool {
  (a_dot, b_dot) = (a[a.size - 1], b[b.size - 1])
  is_near(a_dot, b_dot, b_dot, 2 * dot_reach + quarters)
    or passes(a, b_dot, dot_reach + line_reach + quarters)
    or passes(b, a_dot, dot_reach + line_reach + quarters)
    or a.any(bend => passes(b, bend, 2 * line_reach + quarters))
    or b.any(bend => passes(a, bend, 2 * line_reach + quarters))
    or cross(a, b)
}

fn passes(leader: Leader, point: Point, quarters: Size) -> Bool {
  for i in 1..leader.size {
    if is_near(point, leader[i - 1], leader[i], quarters) { return true }
  }

  false
}

// Whether any of the straight piece from `a` to `b` is within this distance of `point`.
fn is_near(point: Point, a: Point, b: Point, quarters: Size) -> Bool {
  limit = i128(quarters) * quarters
  if ahead(a, b, point) <= 0 { return 16 * ahead(a, point, point) <= limit }
  if ahead(b, a, point) <= 0 { return 16 * ahead(b, point, point) <= limit }
  16 * aside(a, b, point) * aside(a, b, point) <= limit * ahead(a, b, b)
}

fn cross(a: Leader, b: Leader) -> Bool {
  for i in 1..a.size {
    for j in 1..b.size {
      if separates(a[i - 1], a[i], b[j - 1], b[j]) and separates(b[j - 1], b[j], a[i - 1], a[i]) {
        return true
      }
    }
  }

  false
}

// Whether `one` and `other` are on opposite sides of the line through `a` and `b`.
fn separates(a: Point, b: Point, one: Point, other: Point) -> Bool {
  (first, second) = (aside(a, b, one), aside(a, b, other))
  (first < 0 and second > 0) or (first > 0 and second < 0)
}

// How far `point` is along the way from `a` to `b`, times the length of that way.
fn ahead(a: Point, b: Point, point: Point) -> i128 {
  i128(b.x - a.x) * (point.x - a.x) + i128(b.y - a.y) * (point.y - a.y)
}

// How far it is to one side of that way, in the same measure.
fn aside(a: Point, b: Point, point: Point) -> i128 {
  i128(b.x - a.x) * (point.y - a.y) - i128(b.y - a.y) * (point.x - a.x)
}
