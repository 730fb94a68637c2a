// Where the signboard's picture, names and leaders go, in the SVG's units.
import unicode
import ./compass { Columns }
import ./ink { Leader, Point }
import ./lanes { Lane }
import ./measures
import ./panorama { Panorama }
import ./scenery
import ./space { Offset }
import ./spread { spread }
import ./survey { Name, Peak }

pub const margin = 60
const least_picture_width = 1600
pub const title_size = 56
pub const subtitle_size = 26
pub const name_size = 26
pub const height_size = 19

// How far below a label's top each of its lines stands. The label ends just under the last, where
// its leader starts.
pub const upper_name_baseline = name_size
pub const lower_name_baseline = upper_name_baseline + name_size + 6
pub const height_baseline = lower_name_baseline + height_size + 7
const label_height = height_baseline + 8

// Labels take turns between two tiers, and a leader passes between the labels below it.
const tier_tops = [270, 175]

// Between here and the picture, leaders fan in from their names to their lanes.
const fan_top = 368
const least_fan_height = 32

// The least distance between the middles of two leaders in the fan, near enough.
const fan_gap = 4

// Beside a summit at the edge of the view, leaders can go this far out into the margin.
const overhang = 2 * lanes.pitch

// The sky above the highest summit.
const headroom = 40

// The compass scale goes in this much room, under the picture.
const footer_height = 90

pub data BoardLayout { title: Text, subtitle: Text, picture: Picture, labels: List<Label> }

// The board grows wider to hold every name in full.
pub fn BoardLayout.new(title: Name, view: Panorama) -> BoardLayout {
  subtitle = "{view.viewpoint.name} · {measures.meters(view.viewpoint.spot.height)} m"
  labels_width = (view.labels.size + 1) * label_pitch(view)
  heading_width = max(text_width(title, title_size), text_width(subtitle, subtitle_size))
  width = max(least_picture_width, max(heading_width, labels_width))
  fan = Fan.new(view, width)
  picture = Picture.new(view, fan_top + fan.height(), width)
  BoardLayout { title, subtitle, picture, labels: place_labels(view, picture, fan) }
}

pub fn BoardLayout.width(self) -> Int { @picture.width + 2 * margin }
pub fn BoardLayout.height(self) -> Int { @picture.bottom() + footer_height }

pub data Picture { top: Int, width: Columns, height: Int, low: F64, units_per_degree: F64 }

// Heights are stretched to at most twice their true scale, as on most panorama boards.
fn Picture.new(view: Panorama, top: Int, width: Columns) -> Picture {
  (low, high) = scenery.extent(view)
  units_per_degree =
    min(2.0 * F64(width) / F64(view.viewpoint.arc.width), 0.3 * F64(width) / (high - low))
  Picture {
    top,
    width,
    height: space.rounded((high - low) * units_per_degree) + headroom,
    low,
    units_per_degree,
  }
}

pub fn Picture.bottom(self) -> Int { @top + @height }

// What's above or below the picture is cut off.
pub fn Picture.y(self, elevation: F64) -> F64 {
  F64(@bottom()) - ((elevation - @low) * @units_per_degree).clamp(0.0, F64(@height))
}

fn Picture.y_of(self, a: Offset) -> Int { space.rounded(@y(scenery.elevation(a))) }

// The font is the sign maker's, so this can only be a generous guess.
fn text_width(text: Str, size: Int) -> Int {
  tenths = text.char_list().sum(
    char => unicode.char_width(char)
      * if unicode.is_upper(char) or char is 'm' | 'w' { 10 } else { 7 }
  )
  tenths * size / 10
}

pub fn height_text(peak: Peak) -> Text { "{measures.meters(peak.spot.height)} m" }

fn label_width(peak: Peak) -> Int {
  names = max(text_width(peak.names.local, name_size), text_width(peak.names.visitor, name_size))
  max(names, text_width(height_text(peak), name_size))
}

// Neighbors are on different tiers, so they only need to be half a label apart.
fn label_pitch(view: Panorama) -> Size {
  claim result >= lanes.pitch
  claim every label in view.labels { label_width(label.peak) < 2 * result }

  widest = Size(view.labels.map(label => label_width(label.peak)).max() else 0)
  max(widest / 2 + 12, lanes.pitch)
}

// For each label, the columns of the picture where its summit is, that its names are centered over,
// and where its leader enters. The names are at least `pitch` apart.
data Fan { summits: List<Int>, centers: List<Int>, entries: List<Int>, pitch: Size }

spec fn is_fan_of(fan: Fan, view: Panorama, width: Columns) -> Bool {
  count = view.labels.size
  fan.summits.size == count
    and fan.centers.size == count
    and fan.entries.size == count
    and fan.pitch > 0
    and (every i, label in view.labels {
      fan.summits[i] == view.viewpoint.arc.column_of(label.offset, width)
    })
    and (every label in view.labels { label_width(label.peak) < 2 * fan.pitch })
    and (every center in fan.centers { fan.pitch <= center <= width - fan.pitch })
    and every i in 1..count {
      fan.summits[i - 1] <= fan.summits[i]
        and fan.centers[i] - fan.centers[i - 1] >= fan.pitch
        and fan.entries[i] - fan.entries[i - 1] >= lanes.pitch
    }
}

fn Fan.new(view: Panorama, width: Columns) -> Fan {
  claim is_fan_of(result, view, width)

  (summits, pitch) = (scenery.label_columns(view, width), label_pitch(view))
  (centers, entries) = (spread(summits, pitch, width), spread(summits, lanes.pitch, width))
  Fan { summits, centers, entries, pitch }
}

// The flatter two leaders slant, the closer they run, so names that are far aside need more room.
fn Fan.height(self) -> Int {
  Fan { centers, entries, .. } = self
  var height = least_fan_height
  for i in 1..centers.size {
    aside = max((centers[i - 1] - entries[i - 1]).abs(), (centers[i] - entries[i]).abs())
    apart = min(centers[i] - centers[i - 1], entries[i] - entries[i - 1])
    height = max(height, (fan_gap * aside).ceil_div(apart))
  }

  height
}

// The names are centered on `x`, and a leader runs from them to the summit. It enters the picture
// beside the summit if another is on nearly the same bearing.
pub data Label { peak: Peak, x: Int, top: Int, lane: Lane, leader: Leader }

fn place_labels(view: Panorama, picture: Picture, fan: Fan) -> List<Label> {
  proved require is_fan_of(fan, view, picture.width)

  // **Names point at their own summit.**
  claim result.size == view.labels.size
  claim every i, seen in view.labels {
    result[i].peak == seen.peak
      and result[i].lane.dot.x == margin + view.viewpoint.arc.column_of(seen.offset, picture.width)
      and result[i].lane.dot.y == picture.y_of(seen.offset)
  }

  claim every label in result {
    label.leader[0] == Point { x: label.x, y: label.top + label_height }
      and label.leader.get(2) == label.lane.top
      and label.leader.last() == label.lane.dot
  }

  // **Names run from left to right,** as their summits do.
  claim every i in 1..result.size {
    result[i - 1].x < result[i].x and result[i - 1].lane.dot.x <= result[i].lane.dot.x
  }

  // Leaders enter the picture apart and in that order, and each misses its neighbors' names.
  claim every i in 1..result.size {
    result[i].lane.top.x - result[i - 1].lane.top.x >= lanes.pitch
  }

  claim every i in 1..result.size {
    max(label_width(result[i - 1].peak), label_width(result[i].peak))
      < 2 * (result[i].x - result[i - 1].x)
  }

  // A label is on the board, and clear of the next one on its tier.
  claim every label in result {
    label_width(label.peak) < 2 * min(label.x - margin, margin + picture.width - label.x)
  }

  claim every i in 1..result.size { (result[i].top - result[i - 1].top).abs() >= label_height }
  claim every i in 2..result.size {
    label_width(result[i - 2].peak) + label_width(result[i].peak)
      < 2 * (result[i].x - result[i - 2].x)
  }

  ways = List.filled_by(view.labels.size, i => Lane {
    top: Point { x: margin + fan.entries[i], y: picture.top },
    dot: Point { x: margin + fan.summits[i], y: picture.y_of(view.labels[i].offset) },
  })

  routes = lanes.route(ways, margin - overhang, margin + picture.width + overhang)
  List.filled_by(view.labels.size, i => {
    (x, top) = (margin + fan.centers[i], tier_tops[i % 2])
    start = [Point { x, y: top + label_height }, Point { x, y: fan_top }]
    Label {
      peak: view.labels[i].peak,
      x,
      top,
      lane: ways[i],
      leader: start + ways[i].leader(routes[i]),
    }
  })
}
