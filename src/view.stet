// Lays out the screen.
import extra/term_ui as ui
import extra/tui { Style }
import ./app { App }
import ./keys
import ./legend
import ./measures
import ./panorama { Panorama }
import ./skyline

pub fn show(edit app: App) {
  ui.on_event(
    event => event is :key(key, mods)
      and mods is :plain | :shift
      and keys.press(edit app, key, mods.has_shift)
  )
  if ui.is_pressed(:char('q')) { ui.quit() }

  map = app.map
  view = Panorama.new(map, map.viewpoints[app.standing])
  heading(view)
  ui.canvas(
    height: :percent(50),
    (edit frame) => skyline.draw(edit frame, map, view, app.selected_peak()),
  )
  ui.panel("Summits, left to right", () => {
    ui.canvas((edit frame) => legend.draw(edit frame, map, view, app.selected_peak()))
  })

  ui.label(app.notice, style: Style { color: :yellow, bold: true })
  ui.label("v viewpoint  Tab summit  , . turn  q quit", style: Style { dim: true })
}

fn heading(view: Panorama) {
  (name, arc) = (view.viewpoint.name, view.viewpoint.arc)
  height = measures.meters(view.viewpoint.spot.height)
  hidden = view.sightings.count(sighting => sighting.status is :hidden(_))
  ui.row(gap: 1, padding: (1, 0), style: Style { reverse: true }, () => {
    ui.label("From {name}, {height} m · facing {arc.facing}°, {arc.width}° wide", width: :fill)
    ui.label("{view.labels.size} visible, {hidden} hidden")
  })
}
