// Reads a signboard's SVG back, with none of the program's code.

// Each element is on a line of its own.
pub fn elements(source: Str, tag: Str) -> List<Str> {
  source.lines().filter(line => line.starts_with("<{tag} "))
}

pub fn attribute(element: Str, name: Str) -> Text {
  rest = element.cut_text(" {name}=\"").1 else panic("{element} has no {name}")
  rest.cut('"').0
}

pub fn number(element: Str, name: Str) -> Int {
  attribute(element, name).to_int() else panic("{name} isn't a number")
}

pub fn content(element: Str) -> Text { (element.cut('>').1 else panic("a tag ends")).cut('<').0 }

pub fn points_of(element: Str) -> List<(F64, F64)> {
  attribute(element, "points").words().map(pair => {
    [x, y] = pair.split(',').filter_map(part => part.to_float()) else panic("{pair} isn't a point")
    (x, y)
  })
}

pub fn sky(source: Str) -> Text { elements(source, "rect")[1] }

pub fn all_but_land(source: Str) -> List<Str> {
  source.lines().filter(line => not line.starts_with("<polygon "))
}

// The color of what reaches the foot of the picture at `x`, or none if that's sky.
pub fn color_at_foot(source: Str, x: Int) -> Text? {
  foot = (F64(x), F64(number(sky(source), "y") + number(sky(source), "height")))
  shapes = elements(source, "polygon")
  attribute(try shapes.first_where(shape => points_of(shape).has(foot)), "fill")
}

// The color of the land that's against the sky at `x`, or none if there's only sky.
pub fn color_at_top(source: Str, x: Int) -> Text? {
  edges = elements(source, "polygon").flat_map(shape => {
    points_of(shape)
      .filter(point => point.0 == F64(x))
      .map(point => (point.1, attribute(shape, "fill")))
  })

  (try edges.min_by(edge => edge.0)).1
}

pub fn has_roof_color(source: Str) -> Bool {
  source.contains("#ba8448") or source.contains("#96662c")
}
