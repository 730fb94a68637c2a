// The signboard, as an SVG that a sign maker can print at any size.
import markup
import unicode
import ./ink { Leader, Point }
import ./lanes { Lane }
import ./measures
import ./panorama { Panorama }
import ./scenery { Band }
import ./space { Offset }
import ./spread { spread }
import ./survey { Names, Peak, Survey }

const margin = 60
const least_picture_width = 1600
const title_size = 56
const subtitle_size = 26
const name_size = 26

// Labels take turns between two tiers, and a leader passes between the labels below it.
const tier_tops = [270, 175]
const label_height = 92

// Between here and the picture, leaders fan in from their names to their lanes.
const fan_top = 368
const least_fan_height = 32

// The least distance between the middles of two leaders in the fan, near enough.
const fan_gap = 4

// Beside a summit at the edge of the view, leaders can go this far out into the margin.
const overhang = 2 * lanes.pitch

// The sky above the highest summit.
const headroom = 40

data Picture { top: Int, width: Size, height: Int, low: F64, units_per_degree: F64 }

// Heights are stretched to at most twice their true scale, as on most panorama boards.
fn Picture.new(view: Panorama, width: Size) -> Picture {
  (low, high) = scenery.extent(view)
  units_per_degree =
    min(2.0 * F64(width) / F64(view.viewpoint.arc.width), 0.3 * F64(width) / (high - low))
  Picture {
    top: fan_top + fan_height(view, width),
    width,
    height: space.rounded((high - low) * units_per_degree) + headroom,
    low,
    units_per_degree,
  }
}

fn Picture.bottom(self) -> Int { @top + @height }

// What's above or below the picture is cut off.
fn Picture.y(self, elevation: F64) -> F64 {
  F64(@bottom()) - ((elevation - @low) * @units_per_degree).clamp(0.0, F64(@height))
}

fn Picture.y_of(self, a: Offset) -> Int { space.rounded(@y(scenery.elevation(a))) }

// Two summits whose dots or leaders touch.
pub data Clash { left: Names, right: Names }

// `clash` is none if the board is clear.
pub data Board { svg: Text, clash: Clash? }

// The board grows wider to hold every name in full. A roof that's left out of the picture still
// hides its summits from guests, so they aren't named.
pub fn Board.new(map: Survey, view: Panorama, shows_roofs: Bool = true) -> Board {
  subtitle = "{view.viewpoint.name} · {measures.meters(view.viewpoint.spot.height)} m"
  labels_width = (view.labels.size + 1) * label_pitch(view)
  heading_width = max(text_width(map.title, title_size), text_width(subtitle, subtitle_size))
  picture = Picture.new(view, max(least_picture_width, max(heading_width, labels_width)))
  (width, height) = (picture.width + 2 * margin, picture.bottom() + 90)
  labels = place_labels(view, picture)
  board: Html = """
    <svg xmlns="http://www.w3.org/2000/svg" viewBox="0 0 {width} {height}" text-anchor="middle"
      font-family="'Noto Sans', 'Noto Sans Devanagari', sans-serif" fill="#33261a">
    <rect width="{width}" height="{height}" fill="#fbf4e4" stroke="#7a2e1d" stroke-width="36"/>
    <text x="{width / 2}" y="98" font-size="{title_size}" font-weight="bold" fill="#7a2e1d">{map.title}</text>
    <text x="{width / 2}" y="142" font-size="{subtitle_size}">{subtitle}</text>
    <rect x="{margin}" y="{picture.top}" width="{picture.width}" height="{picture.height}" fill="#8fbfe6"/>
    {land(map, view, picture, shows_roofs)}{compass_scale(view, picture)}{labels.map(label_group)}</svg>

    """
  Board { svg: board.xml(), clash: clash_among(labels) }
}

fn clash_among(labels: [Label]) -> Clash? {
  // **With no warning, each name leads to its own dot and touches no other.**
  claim if result is none {
    ink.leads_to_no_other_dot(labels.map(label => label.leader), 0)
  }

  (left, right) = try ink.find_clash(labels.map(label => label.leader))
  Clash { left: labels[left].peak.names, right: labels[right].peak.names }
}

// The font is the sign maker's, so this can only be a generous guess.
fn text_width(text: Str, size: Int) -> Int {
  tenths = text.char_list().sum(
    char => unicode.char_width(char)
      * if unicode.is_upper(char) or char is 'm' | 'w' { 10 } else { 7 }
  )
  tenths * size / 10
}

fn height_text(peak: Peak) -> Text { "{measures.meters(peak.spot.height)} m" }

fn label_width(peak: Peak) -> Int {
  names = max(text_width(peak.names.local, name_size), text_width(peak.names.visitor, name_size))
  max(names, text_width(height_text(peak), name_size))
}

// Neighbors are on different tiers, so they only need to be half a label apart.
fn label_pitch(view: Panorama) -> Size {
  claim result >= lanes.pitch
  claim every label in view.labels { label_width(label.peak) < 2 * result }

  widest = Size(view.labels.map(label => label_width(label.peak)).max() else 0)
  max(widest / 2 + 12, lanes.pitch)
}

// The columns of the picture that the names are over, and those where their leaders enter it.
fn fan_columns(view: Panorama, width: Size) -> (List<Int>, List<Int>) {
  summits = scenery.label_columns(view, width)
  (spread(summits, label_pitch(view), width), spread(summits, lanes.pitch, width))
}

// The flatter two leaders slant, the closer they run, so names that are far aside need more room.
fn fan_height(view: Panorama, width: Size) -> Int {
  (centers, entries) = fan_columns(view, width)
  var height = least_fan_height
  for i in 1..centers.size {
    aside = max((centers[i - 1] - entries[i - 1]).abs(), (centers[i] - entries[i]).abs())
    apart = min(centers[i] - centers[i - 1], entries[i] - entries[i - 1])
    height = max(height, (fan_gap * aside).ceil_div(apart))
  }

  height
}

// The names are centered on `x`, and a leader runs from them to the summit. It enters the picture
// beside the summit if another is on nearly the same bearing.
data Label { peak: Peak, x: Int, top: Int, lane: Lane, leader: Leader }

fn place_labels(view: Panorama, picture: Picture) -> List<Label> {
  // **Names point at their own summit.**
  claim result.size == view.labels.size
  claim every i, seen in view.labels {
    result[i].peak == seen.peak
      and result[i].lane.dot.x == margin + view.viewpoint.arc.column_of(seen.offset, picture.width)
      and result[i].lane.dot.y == picture.y_of(seen.offset)
  }

  claim every label in result {
    label.leader[0] == Point { x: label.x, y: label.top + label_height }
      and label.leader.get(2) == label.lane.top
      and label.leader.last() == label.lane.dot
  }

  // **Names run from left to right,** as their summits do.
  claim every i in 1..result.size {
    result[i - 1].x < result[i].x and result[i - 1].lane.dot.x <= result[i].lane.dot.x
  }

  // Leaders enter the picture apart and in that order, and each misses its neighbors' names.
  claim every i in 1..result.size {
    result[i].lane.top.x - result[i - 1].lane.top.x >= lanes.pitch
  }

  claim every i in 1..result.size {
    max(label_width(result[i - 1].peak), label_width(result[i].peak))
      < 2 * (result[i].x - result[i - 1].x)
  }

  // A label is on the board, and clear of the next one on its tier.
  claim every label in result {
    label_width(label.peak) < 2 * min(label.x - margin, margin + picture.width - label.x)
  }

  claim every i in 1..result.size { (result[i].top - result[i - 1].top).abs() >= label_height }
  claim every i in 2..result.size {
    label_width(result[i - 2].peak) + label_width(result[i].peak)
      < 2 * (result[i].x - result[i - 2].x)
  }

  summits = scenery.label_columns(view, picture.width)
  (centers, entries) = fan_columns(view, picture.width)
  ways = List.filled_by(view.labels.size, i => Lane {
    top: Point { x: margin + entries[i], y: picture.top },
    dot: Point { x: margin + summits[i], y: picture.y_of(view.labels[i].offset) },
  })

  routes = lanes.route(ways, margin - overhang, margin + picture.width + overhang)
  List.filled_by(view.labels.size, i => {
    (x, top) = (margin + centers[i], tier_tops[i % 2])
    start = [Point { x, y: top + label_height }, Point { x, y: fan_top }]
    Label {
      peak: view.labels[i].peak,
      x,
      top,
      lane: ways[i],
      leader: start + ways[i].leader(routes[i]),
    }
  })
}

fn label_group(label: Label) -> Html {
  Label { peak, x, top, lane, leader } = label
  points = leader.map(point => "{point.x},{point.y}").join(" ")
  """
    <g class="summit">
    {name_lines(label)}<text x="{x}" y="{top + 84}" font-size="19">{height_text(peak)}</text>
    <polyline points="{points}" fill="none" stroke="#33261a" stroke-width="{ink.line_width}" stroke-linejoin="round"/>
    <circle cx="{lane.dot.x}" cy="{lane.dot.y}" r="{ink.dot_radius}" fill="#7a2e1d"/>
    </g>

    """
}

// A single name takes the lower line, so that there's no gap above the height and the leader.
fn name_lines(label: Label) -> Html {
  (names, x, y) = (label.peak.names.shown(), label.x, label.top + 58)
  first: Html = """
    <text x="{x}" y="{y - 32 * (names.size - 1)}" font-size="{name_size}" font-weight="bold" fill="#7a2e1d">{names[0]}</text>

    """
  second = names.get(1) else return first
  """
    {first}<text x="{x}" y="{y}" font-size="{name_size}">{second}</text>

    """
}

fn compass_scale(view: Panorama, picture: Picture) -> List<Html> {
  (arc, y) = (view.viewpoint.arc, picture.bottom())
  step = if arc.width <= 60 { 5 } else { 15 }
  var marks = List<Html>()
  for degrees in arc.left()..=arc.left() + arc.width {
    if degrees % step != 0 { continue }
    x = margin + (degrees - arc.left()) * picture.width / arc.width
    marks.push("""
      <rect x="{x - 1}" y="{y}" width="2" height="12"/>
      <text x="{x}" y="{y + 42}" font-size="{if degrees % 45 == 0 { 28 } else { 18 }}">{measures.compass_mark(degrees)}</text>

      """)
  }

  marks
}

// A run of strips in which the same band shows. It has a top and a bottom for each.
data Patch { band: Band, left: Int, edges: List<(F64, F64)> = [] }

fn land(map: Survey, view: Panorama, picture: Picture, shows_roofs: Bool) -> List<Html> {
  var shapes = List<Html>(), open = List<Patch>()
  for x in 0..picture.width {
    var continued = List<Patch>(), bottom = F64(picture.bottom())
    for band in scenery.strip(map, view, (F64(x) + 0.5) / F64(picture.width), shows_roofs) {
      top = picture.y(band.top)
      if top == bottom { continue }

      found = open.find_where(
        patch => patch.band.cause == band.cause and patch.band.color() == band.color()
      )
      var patch = if found is some(i) { open.remove(i) } else { Patch { band, left: margin + x } }
      patch.edges.push((top, bottom))
      continued.push(patch)
      bottom = top
    }

    shapes.append(replace(edit open, continued).map(polygon))
  }

  shapes + open.map(polygon)
}

// The stroke closes the hairline gaps that would show between neighbors.
fn polygon(patch: Patch) -> Html {
  edges = patch.edges + patch.edges.last_items(1)
  var points = List<Text>()
  for i, (top, _) in edges { points.push("{patch.left + i},{top.to_fixed(1)}") }
  for i, (_, bottom) in reverse edges { points.push("{patch.left + i},{bottom.to_fixed(1)}") }

  (red, green, blue) = patch.band.color()
  color = "#{red.hex(2)}{green.hex(2)}{blue.hex(2)}"
  "<polygon points=\"{points.join(" ")}\" fill=\"{color}\" stroke=\"{color}\" stroke-linejoin=\"round\"/>\n"
}
