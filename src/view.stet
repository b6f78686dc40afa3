// What the screen shows, and what each key does.
import time
import extra/term_ui as ui
import extra/tui { Run, Style }
import ./app { App }
import ./job { patch_length }
import ./layer { Layer }
import ./position_log { PositionLog }
import ./strip_map
import ./track { Track }
import ./wording

const refresh_interval = 500ms

// A logger's clock may be this far ahead of the computer's without a warning.
const clock_tolerance = 10s

const keys: [(Str, Str)] = [("q", "quit"), ("←→", "scroll"), ("+-", "zoom"), ("f", "follow")]

const warning = Style { color: :yellow, bold: true }

// This runs again after every key or timer, so change the state only inside a handler, such as
// `if ui.is_pressed(…)` or `if ui.every(…)`.
pub fn show(edit app: App, now: Moment) {
  if ui.every("refresh", refresh_interval) { app.refresh(now) }

  heading(app)
  map(edit app)
  ui.styled_text(strip_map.legend(), wraps: false)
  ui.canvas(height: :fixed(1), (edit frame) => strip_map.draw_overview(edit frame, app.layer))
  machine_status("R Roller", app.roller_log, app.layer.roller, app.layer)
  machine_status("W Water ", app.truck_log, app.layer.truck, app.layer)

  if ui.is_pressed(:char('q')) { ui.quit() }
  key_help()
}

fn heading(app: App) {
  target = app.layer.job.target_passes.with_noun("pass", "passes")
  ui.row(gap: 1, () => {
    ui.label("{app.totals.percent_done()}% has {target}", style: Style { bold: true }, width: :fill)
    ui.label("{time.time_of_day(app.layer.now.round_down(1s))} UTC")
  })
}

fn map(edit app: App) {
  ui.with_size((columns, _) => {
    if columns <= strip_map.gutter { return }
    row_count = app.layer.rows.size
    roller_row = (app.layer.roller.latest()?.place.station else 0) / patch_length
    window = app.camera.window(row_count, columns - strip_map.gutter, roller_row)
    ui.canvas((edit frame) => strip_map.draw(edit frame, app.layer, window))

    if ui.is_pressed(:left) { app.camera.scroll(window, -1) }
    if ui.is_pressed(:right) { app.camera.scroll(window, 1) }
    if ui.is_pressed(:char('+')) or ui.is_pressed(:char('=')) { app.camera.zoom_in() }
    if ui.is_pressed(:char('-')) { app.camera.zoom_out(window, row_count) }
    if ui.is_pressed(:char('f')) { app.camera.center = none }
  })
}

// The library's line of help lists each key by itself, which wouldn't fit in 80 columns.
fn key_help() {
  runs = keys.flat_map(((key, action)) => [
    Run { text: key, style: Style { bold: true } },
    Run { text: " {action}  ", style: Style { dim: true } },
  ])
  ui.styled_text(runs, wraps: false)
}

// Says where a machine is, and whatever is wrong with its log.
fn machine_status(name: Str, log: PositionLog, track: Track, layer: Layer) {
  if log.problem is some(problem) {
    return ui.label("{name}  can't read {problem}", style: warning)
  }

  var parts = List<Text>(), is_live = false
  if track.latest() is some(fix) {
    silence = layer.now - fix.time
    is_live = silence <= layer.job.max_gap_time()
    if not is_live { parts.push("silent for {wording.period(silence)}") }
    parts.push("at {wording.meters(fix.place.station)} m, {wording.side(fix.place.offset)}")
    if is_live and log.machine is :truck {
      parts.push(if fix.is_working { "spraying" } else { "spray off" })
    }
  } else {
    parts.push("no reports yet")
  }

  if track.waiting().last() is some(fix) and fix.time - layer.now > clock_tolerance {
    parts.insert(0, "log is {wording.period(fix.time - layer.now)} ahead of this clock")
    is_live = false
  }

  if track.gaps > 0 { parts.push(track.gaps.with_noun("gap", "gaps")) }
  if log.unreadable_lines > 0 {
    parts.push(log.unreadable_lines.with_noun("bad line", "bad lines"))
  }

  ui.label("{name}  {parts.join(" · ")}", style: if is_live { Style {} } else { warning })
}
