// Decides which peak each row of a list belongs to, and so what importing it does to the map.
import ./peak_list { BadList, Row }
import ./space { Spot }
import ./survey { Peak }

// `spots` says where each peak that's on the map ends up.
pub data Merge { spots: List<Spot>, added: List<Peak> }

pub fn Merge.new(peaks: [Peak], rows: [Row]) -> Merge {
  claim if succeeds and survey.are_apart(peaks) { is_merged(peaks, rows, result) }

  refuse_repeated_names(rows)
  owners = rows.map(row => owner_of(row, peaks))
  refuse_shared_owners(rows, owners, peaks)

  spots = List.filled_by(peaks.size, index => {
    listed = owners.find_where(owner => owner == index) else return peaks[index].spot
    rows[listed].peak.spot
  })

  var added = List<Peak>()
  for i, row in rows {
    if owners[i] is none { added.push(row.peak) }
  }

  refuse_twins(rows, survey.placed(peaks, spots, added))
  Merge { spots, added }
}

spec fn has_name(peak: Peak, row: Row) -> Bool {
  [peak.names.local, peak.names.visitor].has(row.peak.names.visitor)
}

spec fn belongs(row: Row, peak: Peak, peaks: [Peak]) -> Bool {
  has_name(peak, row)
    or (peak.spot == row.peak.spot and every other in peaks { not has_name(other, row) })
}

// Each row's peak takes its spot, a row with no peak adds one, and nothing else moves or is added.
spec fn is_merged(peaks: [Peak], rows: [Row], merge: Merge) -> Bool {
  merge.spots.size == peaks.size
    and (every i, peak in peaks {
      every row in rows {
        if belongs(row, peak, peaks) { merge.spots[i] == row.peak.spot }
      }
    })
    and (every i, peak in peaks {
      merge.spots[i] == peak.spot or any row in rows { belongs(row, peak, peaks) }
    })
    and (every row in rows {
      if is_new(row, peaks) { merge.added.has(row.peak) }
    })
    and every peak in merge.added {
      any row in rows { row.peak == peak and is_new(row, peaks) }
    }
}

spec fn is_new(row: Row, peaks: [Peak]) -> Bool {
  every peak in peaks { not belongs(row, peak, peaks) }
}

// **Importing the same list again moves nothing and adds nothing.**
pub proof fn second_import_changes_nothing(
  rows: [Row],
  before: [Peak],
  first: Merge,
  after: [Peak],
  second: Merge,
) {
  require is_merged(before, rows, first)
  require survey.is_placed(before, after, first.spots, first.added)
  require is_merged(after, rows, second)
  claim every i, peak in after { second.spots[i] == peak.spot }
  claim second.added.is_empty()
}

pub fn Merge.count_moved(self, peaks: [Peak]) -> Int {
  var count = 0
  for index, peak in peaks {
    if @spots[index] != peak.spot { count += 1 }
  }

  count
}

// A row with no visitor name has its local name as both.
fn is_named_by(peak: Peak, row: Row) -> Bool {
  peak.names.local == row.peak.names.visitor or peak.names.visitor == row.peak.names.visitor
}

// Returns the position of the peak that the row belongs to.
fn owner_of(row: Row, peaks: [Peak]) -> Size? {
  claim if succeeds and result is some(index) { index < peaks.size }
  claim if succeeds and survey.are_apart(peaks) {
    every i, peak in peaks { (result == i) == belongs(row, peak, peaks) }
  }

  first = peaks.find_where(peak => is_named_by(peak, row))
    else return peaks.find_where(peak => peak.spot == row.peak.spot)

  if peaks[first + 1..].first_where(peak => is_named_by(peak, row)) is some(second) {
    fail BadList { reason: "row {row.number} fits two peaks, {both(peaks[first], second)}" }
  }

  first
}

fn refuse_repeated_names(rows: [Row]) {
  for i, row in rows {
    name = row.peak.names.visitor
    earlier = rows[..i].first_where(other => other.peak.names.visitor == name) else continue
    fail BadList { reason: "rows {earlier.number} and {row.number} both go by {name}" }
  }
}

fn refuse_shared_owners(rows: [Row], owners: [Size?], peaks: [Peak]) {
  claim if succeeds {
    every later in 0..owners.size {
      every earlier in 0..later { owners[later] is none or owners[earlier] != owners[later] }
    }
  }

  for i, owner in owners {
    index = owner else continue
    earlier = owners[..i].find_where(other => other == index) else continue
    name = peaks[index].names.joined()
    fail BadList {
      reason: "rows {rows[earlier].number} and {rows[i].number} both belong to {name}",
    }
  }
}

// The survey would refuse these too, but it can't say which rows to mend.
fn refuse_twins(rows: [Row], finished: [Peak]) {
  (first, second) = survey.find_twins(finished) else return
  fail BadList {
    reason: match rows.filter(row => row.peak.spot == finished[first].spot) {
      [] => panic("the map's own peaks are apart")
      [row] => "row {row.number} would put {both(finished[first], finished[second])} on one spot"
      [row, other, ..] => "rows {row.number} and {other.number} would put two peaks on one spot"
    },
  }
}

fn both(first: Peak, second: Peak) -> Text { "{first.names.joined()} and {second.names.joined()}" }
