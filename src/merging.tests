import ./helpers { at }
import ./survey { Names }

fn spot(east: Int) -> Spot { at(east, 9000, 6000) }

fn peak(local: Str, visitor: Str, east: Int) -> Peak {
  Peak { names: Names { local: copy local, visitor: copy visitor }, spot: spot(east) }
}

fn imported(peaks: [Peak], listed: [Peak]) -> List<Peak> {
  merge = Merge.new(peaks, List.filled_by(listed.size, i => Row { number: i + 2, peak: listed[i] }))
  survey.placed(peaks, merge.spots, merge.added)
}

const pair: List<Peak> = [peak("Seto", "White", 1), peak("Kalo", "Black", 2)]

test "a row finds a peak by either of its names, and leaves them as they are" {
  expect imported(pair, [peak("Kalo", each("Seto", "White"), 3)])
    == [peak("Seto", "White", 3), pair[1]]
}

test "a name has to be exact, and a local name only counts if it's the row's only one" {
  listed = each(peak("Seto", "Snowy", 3), peak("white", "white", 3))
  expect imported(pair, [listed]) == pair + [listed]
}

test "failing a name, a row finds a peak by its spot, height included" {
  expect imported(pair, [peak("Rato", "Red", 1)]) == pair
  higher = Peak { ..peak("Rato", "Red", 1), spot: Spot { ..spot(1), height: 600_001 } }
  expect imported(pair, [higher]) == pair + [higher]
}

test "a conflict names its rows" {
  (listed, reason): (List<Peak>, Text) = each(
    (
      [peak("A", "Red", 3), peak("B", "B", 4), peak("Red", "Red", 5)],
      "rows 2 and 4 both go by Red",
    ),
    ([peak("A", "White", 3), peak("B", "Seto", 4)], "rows 2 and 3 both belong to White / Seto"),
    // The second row is judged by where White was before the first moved it.
    ([peak("A", "White", 3), peak("B", "Red", 1)], "rows 2 and 3 both belong to White / Seto"),
    ([peak("A", "A", 3), peak("B", "B", 3)], "rows 2 and 3 would put two peaks on one spot"),
    ([peak("A", "A", 3), peak("B", "White", 3)], "rows 2 and 3 would put two peaks on one spot"),
    ([peak("A", "White", 2)], "row 2 would put White / Seto and Black / Kalo on one spot"),
  )

  _ = imported(pair, listed) catch e {
    expect e.reason == reason
    return
  }

  panic("it wasn't refused")
}

test "a row doesn't fit a peak that the same import adds, until the next import" {
  listed = [peak("Chuli", "West", 1), peak("Chuli", "Chuli", 2)]
  expect imported([], listed) == listed
  expect imported(listed, listed) fails _
}

// README.md's rules for importing, a row at a time. This returns none if the list is refused.
fn model(peaks: [Peak], listed: [Peak]) -> List<Peak>? {
  var finished = copy peaks, names = Set<Text>(), taken = Set<Int>()
  for row in listed {
    name = row.names.visitor
    if names.has(name) { return none }
    _ = names.add(name)

    positions = List.filled_by(peaks.size, i => i)
    var fits = positions.filter(i => peaks[i].names.shown().has(name))
    if fits.is_empty() { fits = positions.filter(i => peaks[i].spot == row.spot) }
    match fits {
      [] => finished.push(row)
      [i] if not taken.has(i) => {
        _ = taken.add(i)
        finished[i].spot = row.spot
      }
      else => return none
    }
  }

  if finished.any(a => finished.count(b => a.spot == b.spot) > 1) { none } else { finished }
}

// With few names and spots, rows and peaks often meet.
type Few = List<(u8, u8, u8)> where it.size <= 4

fn peaks_of(few: Few) -> List<Peak> {
  few.map(((local, visitor, east)) => peak("N{local % 7}", "N{visitor % 7}", east % 6))
}

test "an import follows the plain rules, and a second changes nothing" (mapped: Few, rows: Few) {
  var peaks = peaks_of(mapped).sorted_by(each => each.spot.east)
  peaks.dedup_by(each => each.spot.east)
  listed = peaks_of(rows)
  finished = model(peaks, listed) else {
    expect imported(peaks, listed) fails _
    return
  }

  expect imported(peaks, listed) == finished
  expect (imported(finished, listed) catch _ { finished }) == finished
}
