// Makes room between labels without changing their order.

// Returns a position near each wanted one, at least `pitch` from its neighbors and from 0 and
// `width`. A crowd fans out evenly to both sides.
pub fn spread(wanted: [Int], pitch: Size, width: Size) -> List<Int> {
  require (wanted.size + 1) * pitch <= width

  claim result.size == wanted.size
  claim every i in 1..result.size { result[i] - result[i - 1] >= pitch }
  claim every position in result { pitch <= position <= width - pitch }

  // With the room that they need taken out, positions only have to be in order.
  packed = List.filled_by(wanted.size, i => wanted[i] - (i + 1) * pitch)
  slack = width - (wanted.size + 1) * pitch
  shifts = List.filled_by(packed.size, i => {
    pushed_right = packed[..i + 1].max() else panic("it has this item")
    pushed_left = packed[i..].min() else panic("it has this item")
    ((pushed_right + pushed_left) / 2).clamp(0, slack)
  })

  List.filled_by(shifts.size, i => shifts[i] + (i + 1) * pitch)
}

expect spread([20, 50, 80], 10, 100) == [20, 50, 80]
expect spread([15, 50, 50, 50], 10, 100) == [15, 40, 50, 60]
expect spread([0, 1, 99, 100], 10, 100) == [10, 20, 80, 90]
