// Lays out the full screen, which a job opens on.
import time
import extra/term_ui as ui
import extra/tui { Run, Style }
import ./app { App }
import ./log_health { is_broken }
import ./map_view
import ./notice { cover_bottom, show_notice }
import ./position_log { PositionLog }
import ./status
import ./strip_map
import ./styles
import ./track { Track }
import ./warnings { Drying, water_again }

const keys: [(Str, Str)] = [
  ("q", "quit"),
  ("n", "new layer"),
  ("s", "save report"),
  ("←→", "scroll"),
  ("+-", "zoom"),
  ("f", "follow"),
  ("g", "strip"),
  ("m", "map"),
]

// Some of the words are shorter, to fit 80 columns.
const keys_with_sections: [(Str, Str)] = [
  ("q", "quit"),
  ("n", "layer"),
  ("s", "save"),
  ("[]", "section"),
  ("←→", "pan"),
  ("+-", "zoom"),
  ("f", "follow"),
  ("g", "strip"),
  ("m", "map"),
]

pub fn show(edit app: App, lines: Size) {
  ui.row(gap: 1, () => {
    ui.label(status.heading(app), style: styles.heading, width: :fill)
    ui.label("{time.time_of_day(app.layer.now.round_down(1s))} UTC")
  })

  ui.label(status.suggestion(app), style: styles.suggestion)
  attention(app)
  map_view.show(edit app)
  ui.styled_text(strip_map.legend(), wraps: false)
  map_view.show_overview(app)
  machine_status("R Roller", app.roller_log, app.layer.roller, app)
  machine_status("W Water ", app.truck_log, app.layer.truck, app)
  if app.notice is some(notice) {
    show_notice(notice)

    // A screen that's too short for all of this loses its last lines, but a failure has to show.
    if notice is :failure(_) { cover_bottom(notice, room: lines - 3) }
  } else {
    key_help(if app.has_breaks() { keys_with_sections } else { keys })
  }
}

fn attention(app: App) {
  var parts = Drying(app).in_full()
  if water_again(app) is some(text) { parts.push(text) }

  // Any two of these fit in 80 columns, but a third may need a line of its own.
  ui.with_size(height: :fit, (columns, _) => {
    if parts.size == 3 and parts.join(" ").char_count() > columns {
      ui.label(parts[..2].join(" "), style: styles.warning)
      ui.label(parts[2], style: styles.warning)
    } else {
      ui.label(parts.join(" "), style: styles.warning)
    }
  })
}

fn machine_status(name: Str, log: PositionLog, track: Track, app: App) {
  is_live = track.latest() is not none and not is_broken(log, track, app.layer.now)
  style = if is_live { Style {} } else { styles.warning }
  ui.label("{name}  {status.machine(log, track, app)}", style: style)
}

// The library's line of help lists each key by itself, which wouldn't fit in 80 columns.
fn key_help(listed: [(Str, Str)]) {
  runs = listed.flat_map(((key, action)) => [
    Run { text: "  " },
    Run { text: key, style: Style { bold: true } },
    Run { text: " {action}", style: Style { dim: true } },
  ])
  ui.styled_text(runs[1..], wraps: false)
}
