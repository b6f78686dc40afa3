// Lays out the full screen, which a job opens on.
import time
import extra/term_ui as ui
import extra/tui { Run, Style }
import ./app { App }
import ./log_health { is_broken }
import ./map_view
import ./notice { add_at_bottom }
import ./position_log { PositionLog }
import ./status
import ./strip_map
import ./styles
import ./track { Track }
import ./warnings { Drying, water_again }

// A job with sections has one more key, so some of its words are shorter, to fit 80 columns.
table KeyHelp | keys: Str | action: Str?  | action_with_sections: Str {
  quit        | "q"       | "quit"        | "quit"
  new_layer   | "n"       | "new layer"   | "layer"
  save        | "s"       | "save report" | "save"
  select      | "[]"      | none          | "section"
  scroll      | "←→"      | "scroll"      | "pan"
  zoom        | "+-"      | "zoom"        | "zoom"
  follow      | "f"       | "follow"      | "follow"
  strip       | "g"       | "strip"       | "strip"
  switch      | "m"       | "map"         | "map"
}

// A failure never covers these, since the last of them says what's drying.
type TopLine = heading | suggestion | warnings

pub fn show(edit app: App, columns: Size, lines: Size) {
  for line in TopLine.all { top_line(line, app) }
  map_view.show(edit app)
  ui.styled_text(strip_map.legend(), wraps: false)
  map_view.show_overview(app)
  machine_status("R Roller", app.roller_log, app.layer.roller, app)
  machine_status("W Water ", app.truck_log, app.layer.truck, app)
  if app.notice is some(notice) {
    add_at_bottom(notice, columns, room: lines - TopLine.all.size)
  } else {
    key_help(app.has_breaks())
  }
}

fn top_line(line: TopLine, app: App) {
  match line {
    :heading => ui.row(gap: 1, () => {
      ui.label(status.heading(app), style: styles.heading, width: :fill)
      ui.label("{time.time_of_day(app.layer.now.round_down(1s))} UTC")
    })
    :suggestion => ui.label(status.suggestion(app), style: styles.suggestion)
    :warnings => warning_lines(app)
  }
}

fn warning_lines(app: App) {
  var parts = Drying(app).in_full()
  if water_again(app) is some(text) { parts.push(text) }

  // Any two of these fit in 80 columns, but a third may need a line of its own.
  ui.with_size(height: :fit, (columns, _) => {
    if parts.size == 3 and parts.join(" ").char_count() > columns {
      ui.label(parts[..2].join(" "), style: styles.warning)
      ui.label(parts[2], style: styles.warning)
    } else {
      ui.label(parts.join(" "), style: styles.warning)
    }
  })
}

fn machine_status(name: Str, log: PositionLog, track: Track, app: App) {
  is_live = track.latest() is not none and not is_broken(log, track, app.layer.now)
  style = if is_live { Style {} } else { styles.warning }
  ui.label("{name}  {status.machine(log, track, app)}", style: style)
}

// The library's line of help lists each key by itself, which wouldn't fit in 80 columns.
fn key_help(has_sections: Bool) {
  var runs = List<Run>()
  for help in KeyHelp.all {
    action = if has_sections { help.action_with_sections } else { help.action else continue }
    runs.extend([
      Run { text: "  " },
      Run { text: help.keys, style: Style { bold: true } },
      Run { text: " {action}", style: Style { dim: true } },
    ])
  }

  ui.styled_text(runs[1..], wraps: false)
}
