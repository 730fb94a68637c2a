// The forms that the editor opens, and what their answers do.
import ./app { App, Item }
import ./drawing
import ./exporting { Export }
import ./fields { Field, Mistake, Values }
import ./form { Form, name_entries, spot_entries }
import ./globe { Anchor }
import ./space { Place, Spot, place_of }
import ./survey { Peak, Viewpoint }

pub type Purpose =
  | new_peak
  | new_viewpoint
  | new_point
  | new_line
  | revise(Item)
  | go_to
  | go_to_location
  | set_anchor
  | import_list
  | export

pub data Question { purpose: Purpose, form: Form }

pub fn ask(edit app: App, purpose: Purpose) {
  app.question = Question { purpose, form: form_for(app, purpose) }
}

fn form_for(app: App, purpose: Purpose) -> Form {
  here = spot_entries(app.chart.cursor, none)
  match purpose {
    :new_peak => Form { title: "New peak", entries: [(:local, ""), (:visitor, "")] + here }
    :new_viewpoint => Form { title: "New viewpoint", entries: [(:plain_name, "")] + here }
    :new_point => {
      // A roof is often level, and a ridge hardly ever is.
      sketch = app.sketch()
      height = if sketch.kind is :roof { sketch.points.last()?.height } else { none }
      entries = spot_entries(app.chart.cursor, height)
      Form { title: "Top of the {sketch.kind.name} here", entries }
    }
    :new_line => Form { title: "New {app.sketch().kind.name}", entries: [(:plain_name, "")] }
    :export => Form {
      title: "Export the signboard",
      entries: [
        (:title, app.map.title),
        (:file, "{exporting.suggested_stem(app.viewpoint().name)}.svg"),
        (:roofs, "yes"),
      ],
    }
    :import_list => Form { title: "Import a list of peaks", entries: [(:file, "")] }
    :go_to => Form {
      title: "Go out from the viewpoint",
      entries: [(:bearing, ""), (:distance, "")],
    }
    :go_to_location => Form { title: "Go to a place", entries: [(:latitude, ""), (:longitude, "")] }
    :set_anchor => Form {
      title: "Anchor the map at {app.viewpoint().name}",
      entries: [(:latitude, ""), (:longitude, "")],
    }
    :revise(:peak(index)) => {
      peak = app.map.peaks[index]
      with_spot("Peak", name_entries(peak.names), peak.spot)
    }
    :revise(:viewpoint(index)) => {
      viewpoint = app.map.viewpoints[index]
      with_spot("Viewpoint", [(:plain_name, viewpoint.name)], viewpoint.spot)
    }
    :revise(:corner(line, point)) => with_spot("Point", [], app.map.lines[line].points[point])
    :revise(:line(index)) => Form {
      title: "Rename",
      entries: [(:plain_name, app.map.lines[index].name)],
    }
  }
}

fn with_spot(title: Str, names: List<(Field, Text)>, spot: Spot) -> Form {
  Form { title, entries: names + spot_entries(place_of(spot), spot.height) }
}

// Nothing on a new map looks right until the terrace has its real height.
pub fn ask_for_first_viewpoint(edit app: App) {
  terrace = app.viewpoint()
  entries = [(Field.plain_name, terrace.name)] + spot_entries(place_of(terrace.spot), none)
  app.question = Question {
    purpose: :revise(:viewpoint(0)),
    form: Form { title: "Where do guests stand?", entries },
  }
}

// Closes the question, unless the answer has a mistake or is refused. A form that asks for a job
// stays open until that has been tried.
pub fn answer(edit app: App, question: Question) {
  (values, ground) = (question.form.values(), app.viewpoint().spot.height)
  match question.purpose {
    :new_peak => {
      app.change([:add_peak(Peak { names: values.names(), spot: values.spot(ground) })])
      app.select(:peak(app.map.peaks.size - 1))
    }
    :new_viewpoint => {
      app.change([:add_viewpoint(viewpoint_from(values, app.viewpoint()))])
      app.standing = app.map.viewpoints.size - 1
      app.select(:viewpoint(app.standing))
    }
    :new_point => {
      spot = values.spot(ground)
      app.put_cursor(place_of(spot))
      drawing.add_point(edit app, spot)
    }
    :new_line => drawing.finish(edit app, values.name(:plain_name))
    :revise(item) => {
      app.change(revisions(app, item, values))
      app.select(item)
    }
    :export => request_export(edit app, values)
    :import_list => app.job = :import_list(values.name(:file))
    :go_to => app.put_cursor(destination(app.viewpoint().spot, values))
    :go_to_location => app.put_cursor(place_on_map(app.anchor(), values))
    :set_anchor => {
      app.change([:set_anchor(anchor_at(app.viewpoint().spot, values))])
      app.say("The map is anchored at {app.viewpoint().name}.")
    }
  }

  if app.job is none { app.question = none }
}

// Shows in the open form why its answer can't be accepted.
pub fn refuse(edit app: App, problem: Str) {
  if edit app.question is some(question) { question.form.problem = problem }
}

fn request_export(edit app: App, values: Values) {
  claim if fails { app.map == old app.map and app.job == old app.job }

  // **Leaving the roofs out never changes the map.** Only a new title does.
  claim app.map.lines == old app.map.lines
  claim if app.map.title == old app.map.title {
    app.map == old app.map and app.past == old app.past
  }

  export = Export {
    stem: values.name(:file).trim_suffix(".svg"),
    shows_roofs: values.is_yes(:roofs),
  }

  app.change([:set_title(values.name(:title))])
  app.job = :export(export)
}

fn revisions(app: App, item: Item, values: Values) -> List<survey.Change> {
  ground = app.viewpoint().spot.height
  match item {
    :peak(index) => [:rename_peak(index, values.names()), :move_peak(index, values.spot(ground))]
    :viewpoint(index) => [:set_viewpoint(index, viewpoint_from(values, app.map.viewpoints[index]))]
    :corner(line, point) => [:move_corner(app.map.lines[line].points[point], values.spot(ground))]
    :line(index) => [:rename_line(index, values.name(:plain_name))]
  }
}

// The new or edited viewpoint keeps the arc of `base`, and a + is measured from its ground.
fn viewpoint_from(values: Values, base: Viewpoint) -> Viewpoint {
  Viewpoint { ..base, name: values.name(:plain_name), spot: values.spot(base.spot.height) }
}

fn destination(from: Spot, values: Values) -> Place {
  place_of(from).along(values.bearing().to_radians(), F64(values.distance()))
    else fail Mistake { field: :distance, message: "leads off the edge of the map" }
}

fn place_on_map(anchor: Anchor, values: Values) -> Place {
  anchor.place(values.location())
    else fail Mistake { field: :latitude, message: "and longitude are off the map" }
}

fn anchor_at(spot: Spot, values: Values) -> Anchor {
  Anchor.of(place_of(spot), values.location())
    else fail Mistake { field: :latitude, message: "can't put the anchor on a pole" }
}
