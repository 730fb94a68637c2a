import ./compass { Arc }
import ./helpers { scattered, view_of }

test "however the list is scrolled, a row has one summit's number and names" (
  seed: u64,
  arc: Arc,
  pick: u8,
) {
  map = scattered(seed, arc)
  view = view_of(map)
  selected = view.sightings[pick % view.sightings.size]
  var frame = Frame.new((60, 7))
  draw(edit frame, map, view, selected.index)

  lines = frame.text().lines().map(line => copy line)
  expect lines.size == 7 and lines.any(line => line.contains(selected.peak.names.joined()))
  first = view.sightings.find_where(sighting => lines[0].contains(sighting.peak.names.joined()))
    else panic("the first row has no names")
  for row, line in lines {
    sighting = view.sightings[first + row]
    number = view.labels.find(sighting).map(i => i + 1)
    expect line.contains(sighting.peak.names.joined()) and line.trim().cut(' ').0.to_int() == number
    expect line.ends_with("hidden") == (sighting.status is :hidden(_))
    expect line.ends_with("off view") == (sighting.status is :out_of_view)
    expect frame.runs()[row].any(run => run.style.reverse) == (sighting == selected)
  }
}
