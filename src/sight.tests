// The line of sight runs due north, and rises by 1 in 10.
const target = Offset { east: 0, north: 1000, up: 100 }

fn hides(a: (space.Span, space.Span, space.Span), b: (space.Span, space.Span, space.Span)) -> Bool {
  from = Offset { east: a.0, north: a.1, up: a.2 }
  to = Offset { east: b.0, north: b.1, up: b.2 }
  expect (blocking(from, to, target) is none) == (blocking(to, from, target) is none)
  blocking(from, to, target) is not none
}

test "a crest hides a summit if it reaches the line of sight" {
  expect hides((-100, 500, 51), (100, 500, 51)) and hides((-100, 500, 50), (100, 500, 50))
  expect not hides((-100, 500, 49), (100, 500, 49))
}

test "a sloping crest counts with its height at the crossing" {
  expect hides((-100, 500, 0), (300, 500, 200))
  expect not hides((-100, 500, 0), (300, 500, 199))
}

test "a crest beside the line, beyond the summit or behind the guest hides nothing" {
  expect hides((0, 500, 900), (100, 500, 900)) and not hides((1, 500, 900), (100, 500, 900))
  expect not hides((-100, 1001, 900), (100, 1001, 900))
  expect not hides((-100, -1, 900), (100, -1, 900))
}

test "a ridge doesn't hide the peak that it leads to, unless it buries it" {
  expect not hides((0, 1000, 100), (300, 500, 900))
  expect hides((-100, 1000, 101), (100, 1000, 101))
}

test "a crest that's seen edge on" {
  expect hides((0, 200, 0), (0, 400, 40)) and not hides((0, 200, 0), (0, 400, 39))
  expect hides((0, 500, 51), (0, 1000, 100)) and not hides((0, 500, 49), (0, 1000, 100))
  expect hides((0, -100, 2), (0, 100, 0)) and not hides((0, -100, 0), (0, 100, 0))
  expect hides((0, 900, 0), (0, 1100, 202)) and not hides((0, 900, 0), (0, 1100, 200))
  expect hides((0, -100, -10), (0, 2000, 200))
}
