// Compass bearings. Order is decided with integer cross products, and never from angles in floating
// point, which are only for showing and drawing.
import ./space { Offset, cross }

pub type Degrees = Int where 0 <= it < 360
pub type Width = Int where 10 <= it <= 360 and it % 10 == 0

// How many columns a picture has. The limit only keeps a column's bearing from overflowing.
pub type Columns = Int where 1 <= it <= 1 << 48

// The part of the horizon that's in view, in degrees.
pub data Arc { facing: Degrees = 0, width: Width = 120 }

// Whether the bearing is at least 0° and less than 180°.
fn is_easterly(a: Offset) -> Bool { a.east > 0 or (a.east == 0 and a.north > 0) }

// Whether `a` has a smaller bearing than `b`, counting from 0° at north.
fn has_smaller_bearing(a: Offset, b: Offset) -> Bool {
  if is_easterly(a) == is_easterly(b) { cross(a, b) > 0 } else { is_easterly(a) }
}

// Whether someone who faces `edge` and turns to the right faces `a` before `b`.
pub fn comes_before(edge: Offset, a: Offset, b: Offset) -> Bool {
  a_is_past_north = has_smaller_bearing(a, edge)
  b_is_past_north = has_smaller_bearing(b, edge)
  if a_is_past_north == b_is_past_north { has_smaller_bearing(a, b) } else { b_is_past_north }
}

// Returns a far point at a bearing of `degrees / parts`. It's exact for the eight main points of
// the compass.
pub fn toward(degrees: Int, parts: Columns = 1) -> Offset {
  claim result.has_bearing()

  angle = (F64(degrees.floor_mod(90 * parts)) / F64(parts)).to_radians()
  along = (angle.cos() * F64(space.map_reach)).round().to_int_clamped(1, space.map_reach)
  across = (angle.sin() * F64(space.map_reach)).round().to_int_clamped(0, space.map_reach)
  match degrees.floor_mod(360 * parts) / (90 * parts) {
    0 => Offset { east: across, north: along }
    1 => Offset { east: along, north: -across }
    2 => Offset { east: -across, north: -along }
    else => Offset { east: -along, north: across }
  }
}

// The bearing of the left edge. It's negative if the view begins west of north.
pub fn Arc.left(self) -> Int { @facing - @width / 2 }

pub fn Arc.left_edge(self) -> Offset { toward(@left()) }

// Both edges are part of the view.
pub fn Arc.contains(self, a: Offset) -> Bool {
  @width == 360 or not comes_before(@left_edge(), toward(@left() + @width), a)
}

// The left side of a column, in a picture of the view.
fn Arc.column_edge(self, column: Size, columns: Columns) -> Offset {
  require column <= columns

  toward(@left() * columns + column * @width, columns)
}

// Returns the column that `a` is drawn in. It's found by the same exact test that orders the
// labels, so that rounding can't swap two of them.
pub fn Arc.column_of(self, a: Offset, columns: Columns) -> Size {
  claim result < columns
  claim result == 0 or not @is_left_of(a, result, columns)
  claim result == columns - 1 or @is_left_of(a, result + 1, columns)

  @column_among(a, 0, columns, columns)
}

fn Arc.is_left_of(self, a: Offset, column: Size, columns: Columns) -> Bool {
  require column <= columns

  comes_before(@left_edge(), a, @column_edge(column, columns))
}

fn Arc.column_among(self, a: Offset, low: Size, high: Size, columns: Columns) -> Size {
  require low < high <= columns
  claim low <= result < high
  claim result == low or not @is_left_of(a, result, columns)
  claim result == high - 1 or @is_left_of(a, result + 1, columns)
  decreases high - low

  if high - low == 1 { return low }
  middle = (low + high) / 2
  if @is_left_of(a, middle, columns) {
    @column_among(a, low, middle, columns)
  } else {
    @column_among(a, middle, high, columns)
  }
}

// In degrees, from 0 to 360.
pub fn bearing(a: Offset) -> F64 {
  degrees = F64(a.east).atan2(F64(a.north)).to_degrees()
  if degrees < 0.0 { degrees + 360.0 } else { degrees }
}

spec fn is_in_first_half_turn(edge: Offset, a: Offset) -> Bool {
  cross(edge, a) > 0 or (cross(edge, a) == 0 and space.dot(edge, a) > 0)
}

// **North is nowhere special.** The half turn that follows the edge comes first, and within a half
// turn, `a` comes before `b` just when `b` is to its right.
pub proof fn order_is_left_to_right(edge: Offset, a: Offset, b: Offset) {
  require edge.has_bearing(), a.has_bearing(), b.has_bearing()
  claim comes_before(edge, a, b)
    == if is_in_first_half_turn(edge, a) == is_in_first_half_turn(edge, b) {
      cross(a, b) > 0
    } else {
      is_in_first_half_turn(edge, a)
    }
}

// This is what sorting needs of an order.
pub proof fn order_is_consistent(edge: Offset, a: Offset, b: Offset, c: Offset) {
  require a.has_bearing(), b.has_bearing(), c.has_bearing()
  claim not (comes_before(edge, a, b) and comes_before(edge, b, a))
  claim if comes_before(edge, a, c) { comes_before(edge, a, b) or comes_before(edge, b, c) }
}

// **A later bearing is never drawn to the left of an earlier one.**
pub proof fn columns_keep_order(arc: Arc, a: Offset, b: Offset, columns: Columns) {
  require a.has_bearing(), b.has_bearing(), not comes_before(arc.left_edge(), b, a)
  claim arc.column_of(a, columns) <= arc.column_of(b, columns)

  search_keeps_order(arc, a, b, 0, columns, columns)
}

// The two searches take the same steps until `a` goes left and `b` goes right.
proof fn search_keeps_order(
  arc: Arc,
  a: Offset,
  b: Offset,
  low: Size,
  high: Size,
  columns: Columns,
) {
  require a.has_bearing(), b.has_bearing(), not comes_before(arc.left_edge(), b, a)
  require low < high <= columns
  claim arc.column_among(a, low, high, columns) <= arc.column_among(b, low, high, columns)
  decreases high - low

  if high - low > 1 {
    middle = (low + high) / 2
    order_is_consistent(arc.left_edge(), b, a, arc.column_edge(middle, columns))
    search_keeps_order(arc, a, b, low, middle, columns)
    search_keeps_order(arc, a, b, middle, high, columns)
  }
}
