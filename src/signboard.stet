// The signboard, as an SVG that a sign maker can print at any size.
import markup
import ./board_layout {
  BoardLayout, Label, Picture, height_baseline, height_size, height_text, lower_name_baseline,
  margin, name_size, subtitle_size, title_size, upper_name_baseline,
}
import ./ink
import ./measures
import ./panorama { Panorama }
import ./scenery { Band }
import ./survey { Names, Survey }

// Two summits whose dots or leaders touch.
pub data Clash { left: Names, right: Names }

// `clash` is none if the board is clear.
pub data Board { svg: Text, clash: Clash? }

// A roof that's left out of the picture still hides its summits from guests, so they aren't named.
pub fn Board.new(map: Survey, view: Panorama, shows_roofs: Bool = true) -> Board {
  layout = BoardLayout.new(map.title, view)
  BoardLayout { title, subtitle, picture, labels } = layout
  (width, height) = (layout.width(), layout.height())
  board: Html = """
    <svg xmlns="http://www.w3.org/2000/svg" viewBox="0 0 {width} {height}" text-anchor="middle"
      font-family="'Noto Sans', 'Noto Sans Devanagari', sans-serif" fill="#33261a">
    <rect width="{width}" height="{height}" fill="#fbf4e4" stroke="#7a2e1d" stroke-width="36"/>
    <text x="{width / 2}" y="98" font-size="{title_size}" font-weight="bold" fill="#7a2e1d">{title}</text>
    <text x="{width / 2}" y="142" font-size="{subtitle_size}">{subtitle}</text>
    <rect x="{margin}" y="{picture.top}" width="{picture.width}" height="{picture.height}" fill="#8fbfe6"/>
    {land(map, view, picture, shows_roofs)}{compass_scale(view, picture)}{labels.map(label_group)}</svg>

    """
  Board { svg: board.xml(), clash: clash_among(labels) }
}

fn clash_among(labels: [Label]) -> Clash? {
  // **With no warning, each name leads to its own dot and touches no other.**
  claim if result is none {
    ink.leads_to_no_other_dot(labels.map(label => label.leader), 0)
  }

  (left, right) = try ink.find_clash(labels.map(label => label.leader))
  Clash { left: labels[left].peak.names, right: labels[right].peak.names }
}

fn label_group(label: Label) -> Html {
  Label { peak, x, top, lane, leader } = label
  points = leader.map(point => "{point.x},{point.y}").join(" ")
  """
    <g class="summit">
    {name_lines(label)}<text x="{x}" y="{top + height_baseline}" font-size="{height_size}">{height_text(peak)}</text>
    <polyline points="{points}" fill="none" stroke="#33261a" stroke-width="{ink.line_width}" stroke-linejoin="round"/>
    <circle cx="{lane.dot.x}" cy="{lane.dot.y}" r="{ink.dot_radius}" fill="#7a2e1d"/>
    </g>

    """
}

// A single name takes the lower line, so that there's no gap above the height and the leader.
fn name_lines(label: Label) -> Html {
  (names, x) = (label.peak.names.shown(), label.x)
  (upper, lower) = (label.top + upper_name_baseline, label.top + lower_name_baseline)
  first: Html = """
    <text x="{x}" y="{if names.size == 1 { lower } else { upper }}" font-size="{name_size}" font-weight="bold" fill="#7a2e1d">{names[0]}</text>

    """
  second = names.get(1) else return first
  """
    {first}<text x="{x}" y="{lower}" font-size="{name_size}">{second}</text>

    """
}

fn compass_scale(view: Panorama, picture: Picture) -> List<Html> {
  (arc, y) = (view.viewpoint.arc, picture.bottom())
  step = if arc.width <= 60 { 5 } else { 15 }
  var marks = List<Html>()
  for degrees in arc.left()..=arc.left() + arc.width {
    if degrees % step != 0 { continue }
    x = margin + (degrees - arc.left()) * picture.width / arc.width
    marks.push("""
      <rect x="{x - 1}" y="{y}" width="2" height="12"/>
      <text x="{x}" y="{y + 42}" font-size="{if degrees % 45 == 0 { 28 } else { 18 }}">{measures.compass_mark(degrees)}</text>

      """)
  }

  marks
}

// A run of strips in which the same band shows. It has a top and a bottom for each.
data Patch { band: Band, left: Int, edges: List<(F64, F64)> = [] }

fn land(map: Survey, view: Panorama, picture: Picture, shows_roofs: Bool) -> List<Html> {
  var shapes = List<Html>(), open = List<Patch>()
  for x in 0..picture.width {
    var continued = List<Patch>(), bottom = F64(picture.bottom())
    for band in scenery.strip(map, view, (F64(x) + 0.5) / F64(picture.width), shows_roofs) {
      top = picture.y(band.top)
      if top == bottom { continue }

      found = open.find_where(
        patch => patch.band.cause == band.cause and patch.band.color() == band.color()
      )
      var patch = if found is some(i) { open.remove(i) } else { Patch { band, left: margin + x } }
      patch.edges.push((top, bottom))
      continued.push(patch)
      bottom = top
    }

    shapes.append(replace(edit open, continued).map(polygon))
  }

  shapes + open.map(polygon)
}

// The stroke closes the hairline gaps that would show between neighbors.
fn polygon(patch: Patch) -> Html {
  edges = patch.edges + patch.edges.last_items(1)
  var points = List<Text>()
  for i, (top, _) in edges { points.push("{patch.left + i},{top.to_fixed(1)}") }
  for i, (_, bottom) in reverse edges { points.push("{patch.left + i},{bottom.to_fixed(1)}") }

  (red, green, blue) = patch.band.color()
  color = "#{red.hex(2)}{green.hex(2)}{blue.hex(2)}"
  "<polygon points=\"{points.join(" ")}\" fill=\"{color}\" stroke=\"{color}\" stroke-linejoin=\"round\"/>\n"
}
