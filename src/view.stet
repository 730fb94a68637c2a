// Lays out the screen.
import extra/term_ui as ui
import extra/tui { Style }
import ./app { App }
import ./dialogs
import ./keys
import ./legend
import ./map_panel
import ./measures
import ./panorama { Panorama }
import ./skyline
import ./status
import ./survey { Survey }

pub const options = ui.Options { uses_mouse: false, uses_alt: true }

pub fn show(edit app: App) {
  keys.listen(edit app)

  map = app.preview()
  view = Panorama.new(map, map.viewpoints[app.standing])
  heading(view)
  if app.layout is not :map {
    ui.canvas(
      height: :weighted(6),
      (edit frame) => skyline.draw(edit frame, map, view, app.selected_peak()),
    )
  }

  if app.layout is not :skyline { map_and_legend(edit app, map, view) }
  status_lines(app, map, view)
  if app.notice.clash is some(clash) {
    ui.with_size(height: :fixed(1), (columns, _) => {
      ui.label(status.crowding(clash, columns), style: Style { color: :red, bold: true })
    })
  }

  if app.save_problem is some(problem) {
    ui.text("NOT SAVED: {problem}", style: Style { color: :red, bold: true })
  }

  ui.label(keys.hint(app), style: Style { color: :cyan, reverse: app.mode is not :browsing })
  dialogs.show(edit app)
}

fn map_and_legend(edit app: App, map: Survey, view: Panorama) {
  ui.row(height: :weighted(5), () => {
    ui.panel(
      "Map · {status.cursor(app, view)}",
      width: :fill,
      () => ui.with_size((columns, rows) => {
        app.resize_map(columns, rows)
        ui.canvas((edit frame) => map_panel.draw(edit frame, app, map, view))

        // This lies on the panel's bottom border, so it takes no room from the map.
        if status.location(app) is some(location) {
          ui.overlay(:below, () => ui.label(" {location} "))
        }
      }),
    )

    ui.panel("Summits, left to right", width: :percent(55), () => {
      ui.canvas((edit frame) => legend.draw(edit frame, map, view, app.selected_peak()))
    })
  })
}

fn status_lines(app: App, map: Survey, view: Panorama) {
  (title, detail): (Text, Text) = if app.selected is some(item) {
    status.describe(map, view, item)
  } else {
    ("", "")
  }

  ui.label(title, style: Style { bold: true })
  if app.notice.text.is_empty() { return ui.label(detail) }
  ui.text(app.notice.text, style: Style { color: :yellow, bold: true })
}

fn heading(view: Panorama) {
  (name, arc) = (view.viewpoint.name, view.viewpoint.arc)
  height = measures.meters(view.viewpoint.spot.height)
  hidden = view.sightings.count(sighting => sighting.status is :hidden(_))
  ui.row(gap: 1, padding: (1, 0), style: Style { reverse: true }, () => {
    ui.label("From {name}, {height} m · facing {arc.facing}°, {arc.width}° wide", width: :fill)
    ui.label("{view.labels.size} visible, {hidden} hidden")
  })
}
