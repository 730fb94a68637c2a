// Short ways to build a map in a test. Lengths here are in meters.
import ./compass { Arc }
import ./space { Spot, meter }
import ./survey { Change, Kind, Line, Names, Peak, Survey, Viewpoint }

pub fn at(east: Int, north: Int, height: Int) -> Spot {
  Spot { east: east * meter, north: north * meter, height: height * meter }
}

pub fn add_peak(name: Str, spot: Spot) -> Change {
  :add_peak(Peak { names: Names { local: "{name} Himal", visitor: "Mount {name}" }, spot })
}

pub fn add_line(kind: Kind, name: Str, points: [Spot]) -> Change {
  :add_line(Line { kind, name: copy name, points: copy points })
}

// The terrace is at the origin, 2,000 m up.
pub fn survey_of(changes: [Change], arc: Arc = Arc {}) -> Survey {
  var map = Survey.new("Test Lodge", [Viewpoint { name: "Terrace", spot: at(0, 0, 2000), arc }])
  for change in changes { map.apply(change) }
  map
}
