// What the parts of the screen share.
import extra/tui { Frame, Style }

pub const selection_color = tui.Color.rgb(255, 214, 64)
pub const obstruction_color = tui.Color.rgb(226, 60, 50)

// Terminals disagree about how wide Devanagari is. In a frame of its own, a name can't push what's
// beside it out of place. A name that would start outside the frame is left out.
pub fn put_name(edit frame: Frame, column: Int, row: Int, name: Str, style: Style) {
  if column < 0 or row < 0 { return }
  var box = Frame.new((tui.display_width(name), 1))
  box.put(0, 0, name, style)
  frame.put_frame(column, row, box)
}
