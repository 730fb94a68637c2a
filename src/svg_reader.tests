// Reads a signboard's SVG back, with none of the program's code.

// The colors that land should have. They're written out here, and not taken from scenery.stet, so
// that a slip there fails a test.
pub data Shades { sunny: Text, shaded: Text }

pub const roof = Shades { sunny: "#ba8448", shaded: "#96662c" }
pub const hill = Shades { sunny: "#5c8c64", shaded: "#4e7c5c" }
pub const far_hill = Shades { sunny: "#6c9092", shaded: "#60828a" }
pub const rock = Shades { sunny: "#909eb4", shaded: "#7e8aa6" }
pub const snow = Shades { sunny: "#fcfcff", shaded: "#ccd8ee" }

pub fn Shades.has(self, color: Str) -> Bool { color == @sunny or color == @shaded }

// Each element is on a line of its own.
pub fn elements(source: Str, tag: Str) -> List<Str> {
  source.lines().filter(line => line.starts_with("<{tag} "))
}

pub fn attribute(element: Str, name: Str) -> Text {
  rest = element.cut_text(" {name}=\"").1 else panic("{element} has no {name}")
  rest.cut('"').0
}

pub fn number(element: Str, name: Str) -> Int {
  attribute(element, name).to_int() else panic("{name} isn't a number")
}

pub fn content(element: Str) -> Text { (element.cut('>').1 else panic("a tag ends")).cut('<').0 }

pub fn points_of(element: Str) -> List<(F64, F64)> {
  attribute(element, "points").words().map(pair => {
    [x, y] = pair.split(',').filter_map(part => part.to_float()) else panic("{pair} isn't a point")
    (x, y)
  })
}

pub fn sky(source: Str) -> Text { elements(source, "rect")[1] }

// Each summit's names, height, leader and dot.
pub fn summit_groups(source: Str) -> List<Str> {
  source.split_text(`<g class="summit">`).list()[1..]
}

// The lines of each summit's label, joined by bars.
pub fn captions(source: Str) -> List<Text> {
  summit_groups(source).map(group => {
    texts = group.lines().filter_map(line => line.strip_suffix("</text>"))
    texts.map(line => line.cut('>').1 else panic("a tag ends")).join(" | ")
  })
}

pub fn dots_of(source: Str) -> List<(F64, F64)> {
  elements(source, "circle").map(circle => (F64(number(circle, "cx")), F64(number(circle, "cy"))))
}

pub fn land_colors(source: Str) -> List<Text> {
  elements(source, "polygon").map(shape => attribute(shape, "fill"))
}

pub fn all_but_land(source: Str) -> List<Str> {
  source.lines().filter(line => not line.starts_with("<polygon "))
}

// The color of what reaches the foot of the picture at `x`, or none if that's sky.
pub fn color_at_foot(source: Str, x: Int) -> Text? {
  foot = (F64(x), F64(number(sky(source), "y") + number(sky(source), "height")))
  shapes = elements(source, "polygon")
  attribute(try shapes.first_where(shape => points_of(shape).has(foot)), "fill")
}

// The color of the land that's against the sky at `x`, or none if there's only sky.
pub fn color_at_top(source: Str, x: Int) -> Text? {
  edges = elements(source, "polygon").flat_map(shape => {
    points_of(shape)
      .filter(point => point.0 == F64(x))
      .map(point => (point.1, attribute(shape, "fill")))
  })

  (try edges.min_by(edge => edge.0)).1
}

pub fn has_roof_color(source: Str) -> Bool {
  source.contains(roof.sunny) or source.contains(roof.shaded)
}
