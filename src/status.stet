// Says in words what's under the cursor, and what's wrong with a signboard.
import extra/tui
import ./angles { to_five_decimals }
import ./app { App, Item }
import ./legend
import ./measures { meters, rough_length }
import ./panorama { Cause, Panorama }
import ./signboard { Clash }
import ./space { place_of }
import ./survey { Survey }

// Where the cursor is from the viewpoint.
pub fn cursor(app: App, view: Panorama) -> Text {
  offset = place_of(view.viewpoint.spot).offset_to(app.chart.cursor)
  if not offset.has_bearing() { return "at viewpoint" }
  "{rough_length(offset.distance())} at {measures.bearing(offset)}"
}

// The cursor's latitude and longitude, if the map has an anchor.
pub fn location(app: App) -> Text? {
  here = (try app.map.anchor).location(app.chart.cursor)
  "{to_five_decimals(here.latitude)}, {to_five_decimals(here.longitude)}"
}

// Returns two lines.
pub fn describe(map: Survey, view: Panorama, item: Item) -> (Text, Text) {
  match item {
    :peak(index) => {
      peak = map.peaks[index]
      ("▲ {peak.names.joined()}, {meters(peak.spot.height)} m", visibility(map, view, index))
    }
    :viewpoint(index) => {
      viewpoint = map.viewpoints[index]
      ("Viewpoint: {viewpoint.name}", "The ground is at {meters(viewpoint.spot.height)} m.")
    }
    :corner(index, point) => {
      line = map.lines[index]
      ("Point {point + 1} of {line.name}", "It's at {meters(line.points[point].height)} m.")
    }
    :line(index) => {
      line = map.lines[index]
      (line.name, "A {line.kind.name} with {line.points.size} points.")
    }
  }
}

fn visibility(map: Survey, view: Panorama, peak: Size) -> Text {
  sighting = view.sighting_of(peak) else return "The viewpoint is right on it."
  match sighting.status {
    :visible => "Visible from {view.viewpoint.name}."
    :out_of_view => "Outside this view. Turn with , and ."
    :hidden(found) if found.at.reach == 0 =>
      "Hidden: the viewpoint is right under {cause_name(map, found.cause)}. w walks away."
    :hidden(found) => {
      away = rough_length(found.fraction() * sighting.offset.distance())
      rise = rough_length(found.rise(sighting.offset))
      "Hidden by {cause_name(map, found.cause)}, {away} away and {rise} too high. b shows where."
    }
  }
}

fn cause_name(map: Survey, cause: Cause) -> Text {
  match cause {
    :line(i) => map.lines[i].name
    :peak(i) => map.peaks[i].names.joined()
  }
}

// Long names are shortened, so that they can't push out each other or the warning.
pub fn crowding(clash: Clash, columns: Int) -> Text {
  room = max(columns - "It's crowded at  and .".size, 10)
  right_share = tui.display_width(clash.right.joined()).clamp(5, room / 2)
  left = legend.fitted(clash.left, room - right_share)
  "It's crowded at {left} and {legend.fitted(clash.right, room - tui.display_width(left))}."
}
