// The state of the editor, and what the user can do to it. It knows nothing of keys or files.
import ./chart { Chart }
import ./compass { Arc }
import ./drawing { Sketch }
import ./exporting { Export }
import ./globe { Anchor }
import ./jobs { Job }
import ./moving { Load }
import ./panorama { Panorama }
import ./questions { Question }
import ./signboard { Clash }
import ./space { Place, Spot, place_of }
import ./survey { Change, Survey, Viewpoint }

// Something on the map, by its position in the survey's lists.
pub type Item = viewpoint(Size) | peak(Size) | corner(line: Size, point: Size) | line(Size)

pub type Mode = browsing | drawing(Sketch) | carrying(Load)
pub type Layout = both | skyline | map

// A message that's shown until the next key. It has a clash if it tells of a crowded board.
pub data Notice { text: Text = "", clash: Clash? = none }

pub data App {
  map: Survey,
  // Earlier maps for undo, and later ones for redo. The nearest is last.
  past: List<Frozen<Survey>> = [],
  future: List<Frozen<Survey>> = [],
  // The viewpoint that the skyline is seen from.
  standing: Size = 0,
  chart: Chart,
  selected: Item? = none,
  mode: Mode = :browsing,
  layout: Layout = :both,
  question: Question? = none,
  job: Job? = none,
  // Its file is already there, so the user is being asked whether to replace that.
  export_to_confirm: Export? = none,
  shows_help: Bool = false,
  notice: Notice = Notice {},
  // Why the map isn't saved. It's shown for as long as that lasts.
  save_problem: Text? = none,
}

pub fn App.new(take map: Survey) -> App {
  App { chart: Chart.new(place_of(map.viewpoints[0].spot)), map }
}

pub fn App.viewpoint(self) -> Viewpoint { @map.viewpoints[@standing] }

pub fn App.panorama(self) -> Panorama {
  map = @preview()
  Panorama.new(map, map.viewpoints[@standing])
}

pub fn App.sketch(self) -> Sketch {
  :drawing(sketch) = @mode else panic("a line is being drawn")
  sketch
}

// The map as it would be if the work in progress were finished now.
pub fn App.preview(self) -> Survey {
  var map = @map
  if @pending_change() is some(change) {
    map.apply(change) catch _ {}  // The refusal is reported when the user tries to finish.
  }

  map
}

fn App.pending_change(self) -> Change? {
  match @mode {
    :browsing => none
    :carrying(load) => moving.change_for(self, load)
    :drawing(sketch) => :add_line(try sketch.to_line("the new {sketch.kind.name}"))
  }
}

pub fn App.selected_peak(self) -> Size? {
  if @selected is some(:peak(index)) { index } else { none }
}

pub fn App.selected_line(self) -> Size? {
  if @selected is some(:line(index) | :corner(index, _)) { index } else { none }
}

pub fn App.need_selection(edit self) -> Item? {
  if @selected is none { @say("Select something first, with Tab or the cursor.") }
  @selected
}

pub fn App.need_anchor(edit self) -> Bool {
  if @map.anchor is none {
    @say("Press a first, to anchor the map at the viewpoint's latitude and longitude.")
  }

  @map.anchor is not none
}

pub fn App.anchor(self) -> Anchor { @map.anchor else panic("the form opens only with an anchor") }

// A whole line isn't at any one spot.
pub fn App.spot_of(self, item: Item) -> Spot? {
  match item {
    :viewpoint(index) => @map.viewpoints[index].spot
    :peak(index) => @map.peaks[index].spot
    :corner(line, point) => @map.lines[line].points[point]
    :line(_) => none
  }
}

spec fn is_pushed(shorter: [Frozen<Survey>], longer: [Frozen<Survey>], map: Survey) -> Bool {
  longer.size == shorter.size + 1
    and longer[..shorter.size] == shorter
    and longer[shorter.size].value == map
}

// Makes all of these changes, or fails and makes none.
pub fn App.change(edit self, changes: [Change]) {
  claim if fails { @map == old @map }
  claim if succeeds { @map == (old @map).after(changes) }

  // **A map that's replaced is kept for undo.**
  claim if @map == old @map {
    @past == old @past and @future == old @future
  } else {
    is_pushed(old @past, @past, old @map)
  }

  changed = @map.after(changes)
  if changed == @map { return }

  @past.push(Frozen.of(replace(edit @map, changed)))
  @future.clear()
}

// Returns false if the change is refused, and says why.
pub fn App.attempt(edit self, change: Change) -> Bool {
  @change([change]) catch refusal {
    @say(refusal.message)
    return false
  }

  true
}

// When viewpoints come or go, the view is still from the same one, unless that one went.
spec fn keeps_view(before: App, after: App) -> Bool {
  viewpoint = before.map.viewpoints.get(before.standing) else return true
  if after.map.viewpoints.size == before.map.viewpoints.size {
    return after.standing == before.standing
  }

  after.map.viewpoints.get(after.standing) == viewpoint or not after.map.viewpoints.has(viewpoint)
}

pub fn App.remove(edit self, item: Item) {
  claim keeps_view(old self, self)

  viewpoints = @map.viewpoints
  is_removed = @attempt(match item {
    :peak(index) => :remove_peak(index)
    :viewpoint(index) => :remove_viewpoint(index)
    :corner(line, point) => :remove_corner(line, point)
    :line(index) => :remove_line(index)
  })

  if not is_removed { return }
  @mend_positions(viewpoints)
  @say("Removed. Press u to undo.")
}

pub fn App.undo(edit self) {
  claim if (old @past).is_empty() {
    @map == old @map and @past == old @past and @future == old @future
  } else {
    is_pushed(@past, old @past, @map) and is_pushed(old @future, @future, old @map)
  }

  claim keeps_view(old self, self)

  earlier = @past.pop() else return @say("There's nothing to undo.")
  viewpoints = @map.viewpoints
  @future.push(Frozen.of(replace(edit @map, earlier.value)))
  @mend_positions(viewpoints)
  @say("Undone. Press U to redo.")
}

pub fn App.redo(edit self) {
  claim if (old @future).is_empty() {
    @map == old @map and @past == old @past and @future == old @future
  } else {
    is_pushed(@future, old @future, @map) and is_pushed(old @past, @past, old @map)
  }

  claim keeps_view(old self, self)

  later = @future.pop() else return @say("There's nothing to redo.")
  viewpoints = @map.viewpoints
  @past.push(Frozen.of(replace(edit @map, later.value)))
  @mend_positions(viewpoints)
}

// After the survey's lists have shifted, a position may name something else, or nothing. `former`
// is the viewpoints before that.
fn App.mend_positions(edit self, former: [Viewpoint]) {
  @selected = none
  if former.size == @map.viewpoints.size { return }
  @standing = @map.viewpoints.find(former[@standing]) else min(@standing, @map.viewpoints.size - 1)
}

pub fn App.next_viewpoint(edit self) {
  @standing = (@standing + 1) % @map.viewpoints.size
  if @selected is some(:viewpoint(_)) { @select(:viewpoint(@standing)) }
}

pub fn App.next_layout(edit self) { @layout = Layout.all[(Int(@layout) + 1) % Layout.all.size] }

pub fn App.turn(edit self, degrees: Int) {
  arc = @viewpoint().arc
  @look(Arc { ..arc, facing: (arc.facing + degrees).floor_mod(360) })
}

pub fn App.widen(edit self, degrees: Int) {
  arc = @viewpoint().arc
  width = compass.Width.of(arc.width + degrees) else return @say("A view is from 10° to 360° wide.")
  @look(Arc { ..arc, width })
}

fn App.look(edit self, arc: Arc) {
  _ = @attempt(:set_viewpoint(@standing, Viewpoint { ..@viewpoint(), arc }))
}

pub fn App.say(edit self, text: Str) { @notice = Notice { text } }

// Selects the next peak to the right, or to the left if `step` is -1.
pub fn App.step_through_peaks(edit self, step: Int) {
  sightings = @panorama().sightings
  if sightings.is_empty() {
    return @say("There are no peaks to look at. Press p to place one.")
  }

  current = sightings.find_where(sighting => @selected_peak() == sighting.index)
  next = if current is some(position) { position + step } else { min(step, 0) }
  @select(:peak(sightings[next.floor_mod(sightings.size)].index))
}

pub fn App.select(edit self, item: Item) {
  @selected = item
  if @spot_of(item) is some(spot) { @chart.go_to(place_of(spot)) }
}

pub fn App.move_cursor(edit self, right: Int, up: Int) {
  @chart.step(right, up)
  if @mode is not :carrying(_) { @selected = @items_at_cursor().first() }
}

// This is an exact place, so it doesn't select what's merely in the same cell.
pub fn App.put_cursor(edit self, place: Place) {
  @chart.go_to(place)
  @selected = none
}

// One cell can hold many things, when the map is zoomed out.
pub fn App.select_next_at_cursor(edit self) {
  items = @items_at_cursor()
  if items.is_empty() { return @say("There's nothing under the cursor.") }

  current = items.find_where(item => @selected == item) else items.size - 1
  @select(items[(current + 1) % items.size])
}

fn App.items_at_cursor(self) -> List<Item> {
  var items = List<Item>()
  for index, peak in @map.peaks {
    if @chart.is_at_cursor(peak.spot) { items.push(:peak(index)) }
  }

  for index, viewpoint in @map.viewpoints {
    if @chart.is_at_cursor(viewpoint.spot) { items.push(:viewpoint(index)) }
  }

  var lines = List<Item>()
  for index, line in @map.lines {
    for i, point in line.points {
      if @chart.is_at_cursor(point) and not @map.has_peak_at(point) {
        items.push(:corner(index, i))
      }

      if i > 0 and @chart.passes_cursor(line.points[i - 1], point) {
        lines.push_unique(:line(index))
      }
    }
  }

  items + lines
}

pub fn App.show_whole_map(edit self) {
  spots = @map.peaks.map(peak => peak.spot)
    + @map.viewpoints.map(viewpoint => viewpoint.spot)
    + @map.lines.flat_map(line => line.points)
  @chart.fit(spots.map(place_of))
}

pub fn App.resize_map(edit self, columns: Size, rows: Size) {
  if columns == 0 or rows == 0 or (columns, rows) == (@chart.columns, @chart.rows) { return }

  is_first = @chart.columns == 0
  @chart.resize(columns, rows)
  if is_first and not @map.peaks.is_empty() { @show_whole_map() }
}

// Takes the map to the place where the selected peak's line of sight is cut.
pub fn App.show_obstruction(edit self) {
  view = @panorama()
  (some(peak), some(found)) = (@selected_peak(), view.obstruction_of(@selected_peak()))
    else return @say("Select a hidden summit first. They're marked × in the list.")

  stand = place_of(view.viewpoint.spot)
  @chart.go_to(stand.toward(place_of(@map.peaks[peak].spot), found.fraction()))
  @chart.fit([stand])
  @layout = :both
}
