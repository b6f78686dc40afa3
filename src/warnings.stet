// Words the warnings. Each screen, and the question about a new layer, decides where they go.
import ./app { App }
import ./log_health { is_broken }
import ./section { drying_elsewhere }
import ./wording

// `brief` is for a line that has no room for `full`.
pub data Warning { full: Text, brief: Text }

// `elsewhere` names another section, and `here` is about the selected one. Whatever else is on the
// screen, these have to stay in view.
pub data Drying { elsewhere: Warning? = none, here: Warning? = none }

pub fn Drying.new(app: App) -> Drying {
  var drying = Drying {}
  if drying_elsewhere(app.sections, app.selected) is some(index) {
    drying.elsewhere = Warning {
      full: "Section {index + 1} is drying.",
      brief: "Drying elsewhere.",
    }
  }

  area = app.section().totals.square_meters(:drying)
  if area > 0.0 {
    drying.here = Warning { full: "Drying soon: {area} m².", brief: "Drying." }
  }

  drying
}

pub fn Drying.in_full(self) -> List<Text> {
  [@elsewhere, @here].filter_map(warning => warning?.full)
}

pub fn water_again(app: App) -> Text? {
  totals = app.section().totals
  rows = try totals.dried_rows
  "Water again: {totals.square_meters(:dried)} m² within {wording.stretch(rows)}."
}

pub fn logs_to_check(app: App) -> Warning? {
  roller = is_broken(app.roller_log, app.layer.roller, app.layer.now)
  truck = is_broken(app.truck_log, app.layer.truck, app.layer.now)
  full = match (roller, truck) {
    (true, true) => "Check both logs."
    (true, false) => "Check roller log."
    (false, true) => "Check truck log."
    (false, false) => return none
  }

  Warning { full, brief: "Check logs." }
}
