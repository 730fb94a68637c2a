// Writes a signboard that has been laid out and traced, as SVG.
import markup
import ./board_land { Patch }
import ./board_layout {
  BoardLayout, Label, Picture, height_baseline, height_size, height_text, lower_name_baseline,
  margin, name_size, subtitle_size, title_size, upper_name_baseline,
}
import ./compass { Arc }
import ./ink
import ./measures

const paper_color = "#fbf4e4"
const sky_color = "#8fbfe6"
const ink_color = "#33261a"

// For the frame, the title, each summit's first name and its dot.
const accent_color = "#7a2e1d"

pub fn write(layout: BoardLayout, land: [Patch], arc: Arc) -> Text {
  BoardLayout { title, subtitle, picture, labels } = layout
  (width, height) = (layout.width(), layout.height())
  board: Html = """
    <svg xmlns="http://www.w3.org/2000/svg" viewBox="0 0 {width} {height}" text-anchor="middle"
      font-family="'Noto Sans', 'Noto Sans Devanagari', sans-serif" fill="{ink_color}">
    <rect width="{width}" height="{height}" fill="{paper_color}" stroke="{accent_color}" stroke-width="36"/>
    <text x="{width / 2}" y="98" font-size="{title_size}" font-weight="bold" fill="{accent_color}">{title}</text>
    <text x="{width / 2}" y="142" font-size="{subtitle_size}">{subtitle}</text>
    <rect x="{margin}" y="{picture.top}" width="{picture.width}" height="{picture.height}" fill="{sky_color}"/>
    {land.map(polygon)}{compass_scale(arc, picture)}{labels.map(label_group)}</svg>

    """
  board.xml()
}

fn label_group(label: Label) -> Html {
  Label { peak, x, top, lane, leader } = label
  points = leader.map(point => "{point.x},{point.y}").join(" ")
  """
    <g class="summit">
    {name_lines(label)}<text x="{x}" y="{top + height_baseline}" font-size="{height_size}">{height_text(peak)}</text>
    <polyline points="{points}" fill="none" stroke="{ink_color}" stroke-width="{ink.line_width}" stroke-linejoin="round"/>
    <circle cx="{lane.dot.x}" cy="{lane.dot.y}" r="{ink.dot_radius}" fill="{accent_color}"/>
    </g>

    """
}

// A single name takes the lower line, so that there's no gap above the height and the leader.
fn name_lines(label: Label) -> Html {
  (names, x) = (label.peak.names.shown(), label.x)
  (upper, lower) = (label.top + upper_name_baseline, label.top + lower_name_baseline)
  first: Html = """
    <text x="{x}" y="{if names.size == 1 { lower } else { upper }}" font-size="{name_size}" font-weight="bold" fill="{accent_color}">{names[0]}</text>

    """
  second = names.get(1) else return first
  """
    {first}<text x="{x}" y="{lower}" font-size="{name_size}">{second}</text>

    """
}

fn compass_scale(arc: Arc, picture: Picture) -> List<Html> {
  y = picture.bottom()
  step = if arc.width <= 60 { 5 } else { 15 }
  var marks = List<Html>()
  for degrees in arc.left()..=arc.left() + arc.width {
    if degrees % step != 0 { continue }
    x = margin + (degrees - arc.left()) * picture.width / arc.width
    marks.push("""
      <rect x="{x - 1}" y="{y}" width="2" height="12"/>
      <text x="{x}" y="{y + 42}" font-size="{if degrees % 45 == 0 { 28 } else { 18 }}">{measures.compass_mark(degrees)}</text>

      """)
  }

  marks
}

// The stroke closes the hairline gaps that would show between neighbors.
fn polygon(patch: Patch) -> Html {
  edges = patch.edges + patch.edges.last_items(1)
  var points = List<Text>()
  for i, (top, _) in edges { points.push("{patch.left + i},{top.to_fixed(1)}") }
  for i, (_, bottom) in reverse edges { points.push("{patch.left + i},{bottom.to_fixed(1)}") }

  (red, green, blue) = patch.band.color()
  color = "#{red.hex(2)}{green.hex(2)}{blue.hex(2)}"
  "<polygon points=\"{points.join(" ")}\" fill=\"{color}\" stroke=\"{color}\" stroke-linejoin=\"round\"/>\n"
}
