fn leader(points: [(Int, Int)]) -> Leader { points.map(((x, y)) => Point { x, y }) }

fn touch(a: [(Int, Int)], b: [(Int, Int)], gap: Size = 0) -> Bool {
  found = find_clash([leader(a), leader(b)], gap)
  expect found == find_clash([leader(b), leader(a)], gap)
  found is not none
}

expect F64(dot_reach) / 4.0 == F64(dot_radius) and F64(line_reach) / 4.0 == line_width / 2.0

test "dots touch if their centers are 8 apart, and not 9" {
  expect touch([(0, 0), (0, 50)], [(8, 0), (8, 50)])
  expect not touch([(0, 0), (0, 50)], [(9, 0), (9, 50)])
}

test "a leader touches a dot that it passes at 4, and not at 5" {
  expect touch([(0, 0), (0, 90)], [(4, 0), (4, 50)])
  expect not touch([(0, 0), (0, 90)], [(5, 0), (5, 50)])
  expect touch([(0, 0), (0, 90)], [(5, 0), (5, 50)], gap: 1)
}

test "a leader that points at a dot but stops short doesn't touch it" {
  expect not touch([(0, 0), (0, 50)], [(30, 0), (30, 70), (0, 70)])
}

test "leaders touch if they cross, or run side by side" {
  expect touch([(0, 0), (50, 50)], [(50, 0), (0, 50)])
  expect touch([(0, 0), (400, 32), (400, 90)], [(16, 0), (416, 32), (416, 90)])
  expect not touch([(0, 0), (300, 32), (300, 90)], [(16, 0), (316, 32), (316, 90)])
}
