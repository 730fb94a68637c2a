import ./helpers { add_line, add_peak, at, cells_where, survey_of }

test "the line of sight is cut at the ridge that's in the way, and only that one turns red" {
  map = survey_of([
    add_peak("Far", at(0, 8000, 4000)),
    add_line(:ridge, "Low", [at(-1000, 6000, 2000), at(1000, 6000, 2000)]),
    add_line(:ridge, "High", [at(-1000, 2000, 3000), at(1000, 2000, 3000)]),
    add_line(:ridge, "Behind", [at(-1000, -2000, 3000), at(1000, -2000, 3000)]),
  ])

  // A cell is 500 m by 1,000 m, and the terrace is in column 10 of row 10.
  var editor = App { ..App.new(map), selected: :peak(0) }, frame = Frame.new((20, 20))
  editor.chart.resize(20, 20)
  editor.chart.zoom_to(500 * space.meter)
  draw(edit frame, editor, map, editor.panorama())
  expect cells_where(frame, style => style.color == paint.obstruction_color)
    == [(8, 8), (9, 8), (10, 8), (11, 8), (12, 8)]
  expect [2, 8, 10].map(row => frame.text().lines()[row].char_list()[10]) == ['▲', '×', '@']
}
