// Why the one distance that `is_near` measures stands for every place on a piece.
part of ink

// The piece begins at (x, y) from the point, and leads away from it, by (run, fall).
proof fn end_is_nearest(
  x: Int,
  y: Int,
  run: Int,
  fall: Int,
  whole: Int,
  share: Int,
  quarters: Int,
) {
  require whole > 0, share >= 0, x * run + y * fall >= 0
  require 16 * square(x, y) > quarters * quarters
  claim 16 * square(whole * x + share * run, whole * y + share * fall)
    > (quarters * whole) * (quarters * whole)
}

// No place on a line is nearer than the one that's square across from the point.
proof fn foot_is_nearest(
  x: Int,
  y: Int,
  run: Int,
  fall: Int,
  whole: Int,
  share: Int,
  quarters: Int,
) {
  require whole > 0
  require 16 * (run * y - fall * x) * (run * y - fall * x) > quarters * quarters * square(run, fall)
  claim 16 * square(whole * x + share * run, whole * y + share * fall)
    > (quarters * whole) * (quarters * whole)

  (across, down) = (whole * x + share * run, whole * y + share * fall)
  side = run * y - fall * x
  prove square(across, down) * square(run, fall) == square(whole * side, across * run + down * fall)
  prove whole * whole * (16 * side * side)
    > whole * whole * (quarters * quarters * square(run, fall))
  prove 16 * square(across, down) * square(run, fall)
    > (quarters * whole) * (quarters * whole) * square(run, fall)
}

proof fn far_is_enough(quarters: Int, point: Point, a: Point, b: Point) {
  claim if is_far(quarters, point, a, b) { stays_beyond(quarters, point, a, b) }

  prove every a_weight: Int {
    every b_weight: Int {
      if a_weight >= 0
          and b_weight >= 0
          and a_weight + b_weight > 0
          and is_far(quarters, point, a, b) {
        is_beyond(quarters, point, a, b, a_weight, b_weight)
      }
    }
  } by {
    nearest_is_measured(quarters, point, a, b, a_weight, b_weight)
  }
}

proof fn nearest_is_measured(
  quarters: Int,
  point: Point,
  a: Point,
  b: Point,
  a_weight: Int,
  b_weight: Int,
) {
  require a_weight >= 0, b_weight >= 0, a_weight + b_weight > 0
  require is_far(quarters, point, a, b)
  claim is_beyond(quarters, point, a, b, a_weight, b_weight)

  (run, fall, whole) = (b.x - a.x, b.y - a.y, a_weight + b_weight)
  if (a.x - point.x) * run + (a.y - point.y) * fall >= 0 {
    end_is_nearest(a.x - point.x, a.y - point.y, run, fall, whole, b_weight, quarters)
  } else if (b.x - point.x) * run + (b.y - point.y) * fall <= 0 {
    end_is_nearest(b.x - point.x, b.y - point.y, -run, -fall, whole, a_weight, quarters)
  } else {
    foot_is_nearest(a.x - point.x, a.y - point.y, run, fall, whole, b_weight, quarters)
  }
}

spec fn is_far(quarters: Int, point: Point, a: Point, b: Point) -> Bool {
  (x, y, run, fall) = (a.x - point.x, a.y - point.y, b.x - a.x, b.y - a.y)
  if x * run + y * fall >= 0 { return 16 * square(x, y) > quarters * quarters }
  if (b.x - point.x) * run + (b.y - point.y) * fall <= 0 {
    return 16 * square(b.x - point.x, b.y - point.y) > quarters * quarters
  }

  16 * (run * y - fall * x) * (run * y - fall * x) > quarters * quarters * square(run, fall)
}
