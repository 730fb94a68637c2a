// All that has been put on the map. It changes only through `apply`.
import json { Json }
import unicode
import ./compass { Arc }
import ./space { Spot }

pub type Name = Text where is_name(it), "can't be blank or have control characters"

fn is_name(text: Str) -> Bool {
  not unicode.trim(text).is_empty() and not text.chars.any(char => char.is_unsafe_to_print())
}

// The two names are one value, so that no code can carry one of them off without the other.
pub data Names { local: Name, visitor: Name }

pub fn Names.both(self) -> Text { "{@visitor} / {@local}" }

pub data Peak { names: Names, spot: Spot }

pub type Kind = ridge | roof
pub type Points = List<Spot> where it.size >= 2, "needs at least two points"

// The top edge of a ridge or a roof, which runs straight from each point to the next. It's joined
// to a peak, or to another line, by having a point at exactly the same spot.
pub data Line { kind: Kind, name: Name, points: Points }

// `spot` is the ground that a guest stands on.
pub data Viewpoint { name: Name, spot: Spot, arc: Arc = Arc {} }
pub type Viewpoints = List<Viewpoint> where it.size >= 1, "needs at least one viewpoint"

pub type Survey {
  pub readonly title: Name,
  pub readonly viewpoints: Viewpoints,
  pub readonly peaks: List<Peak> = [],
  pub readonly lines: List<Line> = [],
}

pub Survey is Json { is_saved = true }

pub fn Survey.new(
  take title: Name,
  take viewpoints: Viewpoints,
  take peaks: List<Peak> = [],
  take lines: List<Line> = [],
) -> Survey {
  Survey { title, viewpoints, peaks, lines }
}

// A Size is a position in one of the survey's lists. A corner is a line's point that isn't a peak.
pub type Change =
  | set_title(Name)
  | add_peak(Peak)
  | rename_peak(Size, Names)
  | move_peak(Size, Spot)
  | remove_peak(Size)
  | add_line(Line)
  | rename_line(Size, Name)
  | remove_line(Size)
  | move_corner(from: Spot, to: Spot)
  | remove_corner(line: Size, point: Size)
  | add_viewpoint(Viewpoint)
  | set_viewpoint(Size, Viewpoint)
  | remove_viewpoint(Size)

pub table Refusal | message: Str {
  peak_is_there   | "There's already a peak at exactly that spot."
  too_few_points  | "A line needs two points. Remove the whole line instead."
  last_viewpoint  | "The last viewpoint can't be removed."
}

pub fn Survey.has_peak_at(self, spot: Spot) -> Bool { @peaks.any(peak => peak.spot == spot) }

pub fn Survey.apply(edit self, change: Change) {
  claim if fails { self == old self }

  // **Names stay with their summit.** This is all that any change does to the peaks.
  claim if succeeds {
    match change {
      :add_peak(peak) => @peaks == old @peaks + [peak]
      :remove_peak(at) => @peaks == (old @peaks)[..at] + (old @peaks)[at + 1..]
      :rename_peak(at, names) => is_replaced(old @peaks, @peaks, at, names, (old @peaks)[at].spot)
      :move_peak(at, to) => is_replaced(old @peaks, @peaks, at, (old @peaks)[at].names, to)
      else => @peaks == old @peaks
    }
  }

  // **Ridges stay on their peaks,** and go on hiding things when a peak is removed.
  claim if succeeds {
    match change {
      :move_peak(at, to) => is_carried(old @lines, @lines, (old @peaks)[at].spot, to)
      :move_corner(from, to) => is_carried(old @lines, @lines, from, to)
        and every peak in @peaks { peak.spot != from }
      :remove_peak(_) | :rename_peak(_, _) => @lines == old @lines
      else => true
    }
  }

  match change {
    :set_title(title) => @title = title
    :add_peak(peak) => {
      if @has_peak_at(peak.spot) { fail Refusal.peak_is_there }
      @peaks.push(peak)
    }
    :rename_peak(at, names) => @peaks[at].names = names
    :move_peak(at, to) => {
      from = @peaks[at].spot

      // Two peaks at one spot would share their ridges, and the first to leave would take them all.
      if to != from and @has_peak_at(to) { fail Refusal.peak_is_there }
      @lines = carried(@lines, from, to)
      @peaks[at].spot = to
    }
    :remove_peak(at) => _ = @peaks.remove(at)
    :add_line(line) => @lines.push(line)
    :rename_line(at, name) => @lines[at].name = name
    :remove_line(at) => _ = @lines.remove(at)
    :move_corner(from, to) => {
      if @has_peak_at(from) { fail Refusal.peak_is_there }
      @lines = carried(@lines, from, to)
    }
    :remove_corner(line, point) => {
      points = @lines[line].points
      @lines[line].points =
        Points.of(points[..point] + points[point + 1..]) else fail Refusal.too_few_points
    }
    :add_viewpoint(viewpoint) => @viewpoints.push(viewpoint)
    :set_viewpoint(at, viewpoint) => @viewpoints[at] = viewpoint
    :remove_viewpoint(at) => {
      if @viewpoints.size == 1 { fail Refusal.last_viewpoint }
      _ = @viewpoints.remove(at)
    }
  }
}

spec fn is_replaced(before: [Peak], after: [Peak], at: Int, names: Names, spot: Spot) -> Bool {
  after.size == before.size and every i in 0..after.size {
    if i == at { after[i].names == names and after[i].spot == spot } else { after[i] == before[i] }
  }
}

spec fn is_carried(before: [Line], after: [Line], from: Spot, to: Spot) -> Bool {
  after.size == before.size and every i in 0..after.size {
    after[i].points.size == before[i].points.size and every j in 0..after[i].points.size {
      after[i].points[j] == if before[i].points[j] == from { to } else { before[i].points[j] }
    }
  }
}

fn carried(lines: [Line], from: Spot, to: Spot) -> List<Line> {
  claim is_carried(lines, result, from, to)

  lines.map(line => Line {
    ..line,
    points: line.points.map(point => if point == from { to } else { point }),
  })
}
