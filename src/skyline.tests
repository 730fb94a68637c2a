import ./helpers { add_peak, at, survey_of }
import ./sample

fn picture(map: Survey, viewpoint: Size, size: (Int, Int), selected: Size? = none) -> Text {
  var frame = Frame.new(size)
  draw(edit frame, map, Panorama.new(map, map.viewpoints[viewpoint]), selected)
  frame.text()
}

test "summits either side of north are drawn there, under their own names" {
  map = survey_of([add_peak("B", at(3000, 9000, 4000)), add_peak("A", at(-3000, 9000, 4000))], Arc {
    width: 90,
  })

  expect picture(map, 0, (40, 10)).lines().first_items(5) == [
    "        A Himal          B Himal",
    "        Mount A          Mount B",
    "           1                2",
    "           ▆▂              ▂▆",
    "          ▅██▂            ▂██▅",
  ]
}

test "a large skyline names just the summits that are visible" {
  (map, viewpoint) = (sample.ghorepani(), each(0, 1))
  text = picture(map, viewpoint, (160, 24))
  for index, peak in map.peaks {
    is_visible = viewpoint == 1 or 1 <= index <= 6
    expect text.contains(peak.names.visitor) == is_visible
    expect text.contains(peak.names.local) == is_visible
  }
}

test "in a crowd, a summit has both names or neither, and the selected one has both" (
  columns: u8,
  rows: u8,
) {
  names = ["A", "B", "C", "D", "E", "F", "G", "H", "I", "J", "K"]
  map = survey_of(
    List.filled_by(names.size, i => add_peak(names[i], at(i * i * 100, 9000, 4000 + i)))
  )
  text = picture(map, 0, (Int(columns), Int(rows)), selected: 1)
  for name in names {
    expect text.contains("Mount {name}") == text.contains("{name} Himal")
  }

  if columns >= 7 and rows >= 10 { expect text.contains("Mount B") }
}
