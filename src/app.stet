// The state of the editor, and what the user can do to it. It knows nothing of keys or files.
import ./compass { Arc }
import ./panorama { Panorama }
import ./survey { Change, Survey, Viewpoint }

// Something on the map, by its position in the survey's lists.
pub type Item = viewpoint(Size) | peak(Size) | corner(line: Size, point: Size) | line(Size)

pub data App {
  map: Survey,
  // The viewpoint that the skyline is seen from.
  standing: Size = 0,
  selected: Item? = none,
  // This is shown until the next key.
  notice: Text = "",
}

pub fn App.new(take map: Survey) -> App { App { map } }

pub fn App.viewpoint(self) -> Viewpoint { @map.viewpoints[@standing] }
pub fn App.panorama(self) -> Panorama { Panorama.new(@map, @viewpoint()) }

pub fn App.selected_peak(self) -> Size? {
  if @selected is some(:peak(index)) { index } else { none }
}

// Returns false if the change is refused, and says why.
pub fn App.change(edit self, change: Change) -> Bool {
  @map.apply(change) catch refusal {
    @notice = refusal.message
    return false
  }

  true
}

pub fn App.next_viewpoint(edit self) { @standing = (@standing + 1) % @map.viewpoints.size }

pub fn App.turn(edit self, degrees: Int) {
  arc = @viewpoint().arc
  @look(Arc { ..arc, facing: (arc.facing + degrees).floor_mod(360) })
}

pub fn App.widen(edit self, degrees: Int) {
  arc = @viewpoint().arc
  width = compass.Width.of(arc.width + degrees) else return @say("A view is from 10° to 360° wide.")
  @look(Arc { ..arc, width })
}

fn App.look(edit self, arc: Arc) {
  _ = @change(:set_viewpoint(@standing, Viewpoint { ..@viewpoint(), arc }))
}

pub fn App.say(edit self, notice: Str) { @notice = notice }

// Selects the next peak to the right, or to the left if `step` is -1.
pub fn App.step_through_peaks(edit self, step: Int) {
  sightings = @panorama().sightings
  if sightings.is_empty() {
    return @say("There are no peaks to look at. Press p to place one.")
  }

  current = sightings.find_where(sighting => @selected_peak() == sighting.index)
  next = if current is some(position) { position + step } else { min(step, 0) }
  @selected = :peak(sightings[next.floor_mod(sightings.size)].index)
}
