type Move = step(i8, i8) | zoom(i8) | go_to(Place) | fit(Place) | resize(u8, u8)

test "the cursor is always on the screen" (start: Place, moves: List<Move>) {
  var chart = Chart.new(start)
  chart.resize(30, 9)
  for move in moves {
    match move {
      :step(right, up) => chart.step(right, up)
      :zoom(steps) => chart.zoom_by(steps)
      :go_to(place) => chart.go_to(place)
      :fit(place) => chart.fit([place])
      :resize(columns, rows) => chart.resize(Int(columns) + 1, Int(rows) + 1)
    }

    expect chart.shows(chart.cursor)
  }
}

test "any two places fit on a map of an ordinary size" (start: Place, other: Place) {
  var chart = Chart.new(start)
  chart.resize(40, 13)
  chart.fit([other])
  expect chart.shows(start) and chart.shows(other)
}
