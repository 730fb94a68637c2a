// All that has been put on the map. It changes only through `apply`.
import json { Json }
import unicode
import ./compass { Arc }
import ./globe { Anchor }
import ./space { Spot }

pub type Name = Text where is_name(it), "can't be blank or have control characters"

fn is_name(text: Str) -> Bool {
  not unicode.trim(text).is_empty() and not text.chars.any(char => char.is_unsafe_to_print())
}

// Whether none of it shows. Forms take such a name to be missing, but an older file may have one.
pub fn looks_blank(text: Str) -> Bool {
  text.chars.all(char => char.is_space() or unicode.is_default_ignorable(char))
}

// The two names are one value, so that no code can carry one of them off without the other. A
// summit with one name has it as both.
pub data Names { local: Name, visitor: Name }

// What a guest reads: the one name, or the local name and then the visitor's.
pub fn Names.shown(self) -> List<Name> {
  // **Each name is shown once.**
  claim result == [@local] or result == [@visitor] or result == [@local, @visitor]
  claim every name in [@local, @visitor] {
    looks_blank(name) or result.count(other => other == name) == 1
  }

  claim if result.size == 2 { not looks_blank(@local) and not looks_blank(@visitor) }

  if @local == @visitor or looks_blank(@visitor) { return [@local] }
  if looks_blank(@local) { [@visitor] } else { [@local, @visitor] }
}

pub fn Names.joined(self) -> Text { @shown().reversed().join(" / ") }

pub data Peak { names: Names, spot: Spot }

pub type Kind = ridge | roof
pub type Points = List<Spot> where it.size >= 2, "needs at least two points"

// The top edge of a ridge or a roof, which runs straight from each point to the next. It's joined
// to a peak, or to another line, by having a point at exactly the same spot.
pub data Line { kind: Kind, name: Name, points: Points }

// `spot` is the ground that a guest stands on.
pub data Viewpoint { name: Name, spot: Spot, arc: Arc = Arc {} }
pub type Viewpoints = List<Viewpoint> where it.size >= 1, "needs at least one viewpoint"

pub type Survey {
  pub readonly title: Name,
  pub readonly viewpoints: Viewpoints,
  pub readonly peaks: List<Peak> = [],
  pub readonly lines: List<Line> = [],
  pub readonly anchor: Anchor? = none,
}
  // Two peaks at one spot would share their ridges, and the first to leave would take them all.
  // allow(slow-guard): every redraw also compares each peak with every other.
  claim are_apart(@peaks)

pub spec fn are_apart(peaks: [Peak]) -> Bool {
  every later in 0..peaks.size {
    every earlier in 0..later { peaks[earlier].spot != peaks[later].spot }
  }
}

// Returns the positions of two peaks on one spot, the earlier first.
pub fn find_twins(peaks: [Peak]) -> (Size, Size)? {
  claim (result is none) == are_apart(peaks)

  for later, peak in peaks {
    earlier = peaks[..later].find_where(other => other.spot == peak.spot) else continue
    return (earlier, later)
  }

  none
}

pub Survey is Json { is_saved = true }

pub fn Survey.new(take title: Name, take viewpoints: Viewpoints) -> Survey {
  Survey { title, viewpoints }
}

// A Size is a position in one of the survey's lists. A corner is a line's point that isn't a peak.
pub type Change =
  | set_title(Name)
  | set_anchor(Anchor)
  | add_peak(Peak)
  | rename_peak(Size, Names)
  | move_peak(Size, Spot)
  | remove_peak(Size)
  | place_peaks(spots: List<Spot>, added: List<Peak>)  // `spots` has one for each peak on the map
  | add_line(Line)
  | rename_line(Size, Name)
  | remove_line(Size)
  | move_corner(from: Spot, to: Spot)
  | remove_corner(line: Size, point: Size)
  | add_viewpoint(Viewpoint)
  | set_viewpoint(Size, Viewpoint)
  | remove_viewpoint(Size)

pub table Refusal | message: Str {
  peak_is_there   | "There's already a peak at exactly that spot."
  too_few_points  | "A line needs two points. Remove the whole line instead."
  last_viewpoint  | "The last viewpoint can't be removed."
}

pub fn Survey.has_peak_at(self, spot: Spot) -> Bool { @peaks.any(peak => peak.spot == spot) }

pub fn Survey.apply(edit self, change: Change) {
  claim if fails { self == old self }
  claim fails == match change {
    :add_peak(peak) => is_summit(old @peaks, peak.spot)
    :move_peak(at, to) => to != (old @peaks)[at].spot and is_summit(old @peaks, to)
    :place_peaks(spots, added) => not are_apart(placed(old @peaks, spots, added))
    :move_corner(from, _) => is_summit(old @peaks, from)
    :remove_corner(line, _) => (old @lines)[line].points.size == 2
    :remove_viewpoint(_) => (old @viewpoints).size == 1
    else => false
  }

  // **Names stay with their summit.** This is all that any change does to the peaks.
  claim if succeeds {
    match change {
      :add_peak(peak) => @peaks == old @peaks + [peak]
      :remove_peak(at) => @peaks == (old @peaks)[..at] + (old @peaks)[at + 1..]
      :rename_peak(at, names) => is_replaced(old @peaks, @peaks, at, names, (old @peaks)[at].spot)
      :move_peak(at, to) => is_replaced(old @peaks, @peaks, at, (old @peaks)[at].names, to)
      :place_peaks(spots, added) => is_placed(old @peaks, @peaks, spots, added)
      else => @peaks == old @peaks
    }
  }

  // This is all that it does to the ridges and roofs. They go on hiding things when a peak is
  // removed.
  claim if succeeds {
    match change {
      :add_line(line) => @lines == old @lines + [line]
      :remove_line(at) => @lines == (old @lines)[..at] + (old @lines)[at + 1..]
      :rename_line(at, name) => is_same_except(old @lines, @lines, at)
        and @lines[at] == Line { ..(old @lines)[at], name }
      :remove_corner(at, point) =>
        is_same_except(old @lines, @lines, at) and is_shortened((old @lines)[at], @lines[at], point)
      :move_peak(at, to) => is_carried(old @lines, @lines, (old @peaks)[at].spot, to)
      :move_corner(from, to) => is_carried(old @lines, @lines, from, to)
        and every peak in @peaks { peak.spot != from }
      :place_peaks(spots, _) => is_following(old @lines, @lines, old @peaks, spots)
      else => @lines == old @lines
    }
  }

  // **Ridges stay on their peaks.** Only a removal can part a line's point from its peak.
  claim if succeeds and change is not :remove_peak(_) | :remove_line(_) | :remove_corner(_, _) {
    stays_joined(old self, self)
  }

  // This is all that it does to the viewpoints, the title and the anchor.
  claim if succeeds {
    match change {
      :add_viewpoint(viewpoint) => @viewpoints == old @viewpoints + [viewpoint]
      :remove_viewpoint(at) => @viewpoints == (old @viewpoints)[..at] + (old @viewpoints)[at + 1..]
      :set_viewpoint(at, viewpoint) =>
        is_same_except(old @viewpoints, @viewpoints, at) and @viewpoints[at] == viewpoint
      else => @viewpoints == old @viewpoints
    }
  }

  claim @title == if change is :set_title(title) { title } else { old @title }
  claim if change is :set_anchor(anchor) { @anchor == anchor } else { @anchor == old @anchor }

  match change {
    :set_title(title) => @title = title
    :set_anchor(anchor) => @anchor = anchor
    :add_peak(peak) => {
      if @has_peak_at(peak.spot) { fail Refusal.peak_is_there }
      @peaks.push(peak)
    }
    :rename_peak(at, names) => @peaks[at].names = names
    :move_peak(at, to) => {
      from = @peaks[at].spot
      if to != from and @has_peak_at(to) { fail Refusal.peak_is_there }
      @lines = carried(@lines, from, to)
      @peaks[at].spot = to
    }
    :remove_peak(at) => _ = @peaks.remove(at)
    :place_peaks(spots, added) => {
      // The peaks all move at once, so that one can take the spot that another leaves.
      peaks = placed(@peaks, spots, added)
      if find_twins(peaks) is not none { fail Refusal.peak_is_there }
      @lines = following(@lines, @peaks, spots)
      @peaks = peaks
    }
    :add_line(line) => @lines.push(line)
    :rename_line(at, name) => @lines[at].name = name
    :remove_line(at) => _ = @lines.remove(at)
    :move_corner(from, to) => {
      if @has_peak_at(from) { fail Refusal.peak_is_there }
      @lines = carried(@lines, from, to)
    }
    :remove_corner(line, point) => {
      points = @lines[line].points
      @lines[line].points =
        Points.of(points[..point] + points[point + 1..]) else fail Refusal.too_few_points
    }
    :add_viewpoint(viewpoint) => @viewpoints.push(viewpoint)
    :set_viewpoint(at, viewpoint) => @viewpoints[at] = viewpoint
    :remove_viewpoint(at) => {
      if @viewpoints.size == 1 { fail Refusal.last_viewpoint }
      _ = @viewpoints.remove(at)
    }
  }
}

pub fn Survey.after(self, changes: [Change]) -> Survey {
  claim if succeeds {
    every change in changes { Survey.apply(_, change) returned _ }
  }

  var changed = self
  for change in changes { changed.apply(change) }
  changed
}

spec fn is_replaced(before: [Peak], after: [Peak], at: Int, names: Names, spot: Spot) -> Bool {
  after.size == before.size and every i in 0..after.size {
    if i == at { after[i].names == names and after[i].spot == spot } else { after[i] == before[i] }
  }
}

spec fn is_summit(peaks: [Peak], spot: Spot) -> Bool {
  any peak in peaks { peak.spot == spot }
}

spec fn is_same_except<T: Exact>(before: [T], after: [T], at: Int) -> Bool {
  after.size == before.size
    and every i in 0..after.size { i == at or identical(after[i], before[i]) }
}

spec fn is_same_line(before: Line, after: Line) -> Bool {
  after.kind == before.kind and after.name == before.name
}

spec fn is_shortened(before: Line, after: Line, point: Int) -> Bool {
  is_same_line(before, after)
    and 0 <= point < before.points.size
    and after.points == before.points[..point] + before.points[point + 1..]
}

spec fn stays_joined(before: Survey, after: Survey) -> Bool {
  every p, peak in before.peaks {
    every i, line in before.lines {
      every j, point in line.points {
        if point == peak.spot {
          p < after.peaks.size
            and i < after.lines.size
            and after.lines[i].points.get(j) == after.peaks[p].spot
        }
      }
    }
  }
}

spec fn is_carried(before: [Line], after: [Line], from: Spot, to: Spot) -> Bool {
  after.size == before.size and every i in 0..after.size {
    is_same_line(before[i], after[i])
      and after[i].points.size == before[i].points.size
      and every j in 0..after[i].points.size {
        after[i].points[j] == if before[i].points[j] == from { to } else { before[i].points[j] }
      }
  }
}

fn carried(lines: [Line], from: Spot, to: Spot) -> List<Line> {
  claim is_carried(lines, result, from, to)

  lines.map(line => Line {
    ..line,
    points: line.points.map(point => if point == from { to } else { point }),
  })
}

pub spec fn is_placed(before: [Peak], after: [Peak], spots: [Spot], added: [Peak]) -> Bool {
  spots.size == before.size
    and after.size == before.size + added.size
    and after[before.size..] == added
    and every i, peak in before { after[i].names == peak.names and after[i].spot == spots[i] }
}

pub fn placed(peaks: [Peak], spots: [Spot], added: [Peak]) -> List<Peak> {
  require spots.size == peaks.size
  claim is_placed(peaks, result, spots, added)

  List.filled_by(peaks.size, i => Peak { ..peaks[i], spot: spots[i] }) + added
}

// A point that's on a peak goes with that peak, and any other stays.
spec fn is_following(before: [Line], after: [Line], peaks: [Peak], spots: [Spot]) -> Bool {
  after.size == before.size and every i in 0..after.size {
    is_same_line(before[i], after[i])
      and after[i].points.size == before[i].points.size
      and every j, point in before[i].points {
        (is_summit(peaks, point) or after[i].points[j] == point) and every p, peak in peaks {
          if peak.spot == point { spots.get(p) == after[i].points[j] }
        }
      }
  }
}

fn following(lines: [Line], peaks: [Peak], spots: [Spot]) -> List<Line> {
  claim if are_apart(peaks) { is_following(lines, result, peaks, spots) }

  lines.map(line => Line {
    ..line,
    points: line.points.map(point => {
      index = peaks.find_where(peak => peak.spot == point) else return point
      spots[index]
    }),
  })
}
