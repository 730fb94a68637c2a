test "350° comes before 10° in a view that spans north" {
  edge = Arc { facing: 0, width: 60 }.left_edge()
  expect comes_before(edge, toward(350), toward(0)) and comes_before(edge, toward(0), toward(10))
  expect not comes_before(edge, toward(10), toward(350))
}

test "whole degrees are ordered as their numbers are" (edge: Degrees, a: Degrees, b: Degrees) {
  expect comes_before(toward(edge), toward(a), toward(b))
    == ((a - edge).floor_mod(360) < (b - edge).floor_mod(360))
}

test "bearings too close for floating point are still told apart" {
  a = Offset { east: -99_999_998, north: -99_999_999 }
  b = Offset { east: -99_999_999, north: -100_000_000 }
  expect bearing(a) == bearing(b)
  expect comes_before(toward(0), a, b) and not comes_before(toward(0), b, a)
}

test "a view holds what's within half its width of its middle" (arc: Arc, degrees: Degrees) {
  turn = (degrees - arc.facing).floor_mod(360)
  expect arc.contains(toward(degrees)) == (min(turn, 360 - turn) <= arc.width / 2)
}

test "a summit on either edge is in view, and one a centimeter outside isn't" {
  arc = Arc { facing: 0, width: 90 }
  side = each(-1, 1)
  on_edge = Offset { east: side * 5_000_000, north: 5_000_000 }
  expect arc.contains(on_edge)
    and arc.column_of(on_edge, 1_000_000) == if side < 0 { 0 } else { 999_999 }
  expect not arc.contains(Offset { ..on_edge, north: 4_999_999 })
}

test "a bearing reads back" {
  for degrees in 0..360 {
    expect (bearing(toward(degrees)) - F64(degrees)).abs() < 0.00001
  }
}

test "a column is as far across the picture as its bearing is across the view" (
  arc: Arc,
  a: Offset,
  last_column: u16,
) {
  if not a.has_bearing() or not arc.contains(a) { return }

  columns = Int(last_column) + 1
  column_width = F64(arc.width) / F64(columns)
  middle = F64(arc.left()) + (F64(arc.column_of(a, columns)) + 0.5) * column_width
  expect [-360.0, 0.0, 360.0].any(
    turn => (bearing(a) + turn - middle).abs() <= column_width / 2.0 + 0.00001
  )
}
