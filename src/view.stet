// What the screen shows, and what each key does.
import time
import extra/term_ui as ui
import extra/tui { Run, Style }
import ./app { App, Notice }
import ./job { patch_length }
import ./log_health { is_broken, lead, silence }
import ./position_log { PositionLog }
import ./section
import ./strip_map { SectionMarks }
import ./survey
import ./track { Track }
import ./warnings { Drying, Warning, logs_to_check, water_again }
import ./wording

const refresh_interval = 500ms
const notice_time = 5s

const keys: [(Str, Str)] = [
  ("q", "quit"),
  ("n", "new layer"),
  ("s", "save report"),
  ("←→", "scroll"),
  ("+-", "zoom"),
  ("f", "follow"),
  ("g", "strip"),
  ("m", "map"),
]

// Some of the words are shorter, to fit 80 columns.
const keys_with_sections: [(Str, Str)] = [
  ("q", "quit"),
  ("n", "layer"),
  ("s", "save"),
  ("[]", "section"),
  ("←→", "pan"),
  ("+-", "zoom"),
  ("f", "follow"),
  ("g", "strip"),
  ("m", "map"),
]

const heading_style = Style { bold: true }
const warning = Style { color: :yellow, bold: true }

// This runs again after every key or timer, so change the state only inside a handler, such as
// `if ui.is_pressed(…)` or `if ui.every(…)`.
pub fn show(edit app: App, now: Moment) {
  if ui.every("refresh", refresh_interval) { app.refresh(now) }

  ui.with_size((_, lines) => {
    if app.is_compact { compact_screen(edit app, lines) } else { full_screen(edit app, lines) }
    if app.is_confirming_layer { confirm_layer(edit app, lines, now) }
  })

  if ui.is_pressed(:char('q')) { ui.quit() }
  if ui.is_pressed(:char('s')) { app.notice = save_report(edit app, now) }
  if ui.is_pressed(:char('n')) { app.is_confirming_layer = true }
  if app.has_breaks() and ui.is_pressed(:char('[')) { app.step_selection(-1) }
  if app.has_breaks() and ui.is_pressed(:char(']')) { app.step_selection(1) }
  if ui.is_pressed(:char('m')) { app.switch_screen() }
  expire_notice(edit app)
}

fn full_screen(edit app: App, lines: Size) {
  ui.row(gap: 1, () => {
    ui.label(heading(app), style: heading_style, width: :fill)
    ui.label("{time.time_of_day(app.layer.now.round_down(1s))} UTC")
  })

  ui.label(suggestion(app), style: strip_map.suggestion_style)
  attention(app)
  map(edit app)
  ui.styled_text(strip_map.legend(), wraps: false)
  overview(app)
  machine_status("R Roller", app.roller_log, app.layer.roller, app)
  machine_status("W Water ", app.truck_log, app.layer.truck, app)
  if app.notice is some(notice) {
    show_notice(notice)

    // A screen that's too short for all of this loses its last lines, but a failure has to show.
    if notice is :failure(_) { cover_bottom(notice, room: lines - 3) }
  } else {
    key_help(if app.has_breaks() { keys_with_sections } else { keys })
  }
}

fn compact_screen(edit app: App, lines: Size) {
  drying = Drying(app)
  label_with_warnings(heading(app), heading_style, [logs_to_check(app), drying.elsewhere])
  label_with_warnings(suggestion(app), strip_map.suggestion_style, [drying.here])
  map(edit app)

  // If a notice took a line from the map, its lanes would be regrouped for as long as that showed.
  if app.notice is some(notice) { cover_bottom(notice, room: lines - 2) }
}

// `room` counts the lines below the drying warnings, which mustn't be covered.
fn cover_bottom(notice: Notice, room: Int) {
  if room <= 0 { return }
  ui.overlay(:bottom_left, width: :fill, height: :at_most(room), () => show_notice(notice))
}

// The compact screen has no line for warnings, so they follow a line's text, with the one that
// matters most last. To make room, each in turn is made brief, then the text is cut, and then all
// but the last are left out.
fn label_with_warnings(text: Str, style: Style, candidates: [Warning?]) {
  warnings = candidates.filter_map(candidate => candidate)
  if warnings.is_empty() { return ui.label(text, style: style) }

  ui.with_size(height: :fixed(1), (columns, _) => {
    var parts = warnings.map(found => copy found.full)
    for index, found in warnings {
      if "{text} {parts.join(" ")}".char_count() > columns { parts[index] = found.brief }
    }

    if parts.join(" ").char_count() > columns { parts = copy parts.last_items(1) }
    words = parts.join(" ")
    if "… {words}".char_count() > columns { return ui.label(words, style: warning) }
    ui.row(gap: 1, () => {
      ui.label(text, style: style, width: :fill)
      ui.label(words, style: warning)
    })
  })
}

// The dialog's borders and its line of keys.
const dialog_frame_lines = 3

// The most that its explanation takes, in 30 columns.
const explanation_lines = 3

fn confirm_layer(edit app: App, lines: Size, now: Moment) {
  number = app.layer_id().number
  cleared = if app.has_breaks() { "this section" } else { "the map" }

  // The dialog can cover the lines that say what's drying, so it repeats them. On a short screen it
  // gives up its blank lines, and then the end of its explanation, to keep them in view.
  warnings = Drying(app).in_full()
  room = lines - dialog_frame_lines - warnings.size
  gap = if room >= explanation_lines + warnings.size + 1 { 1 } else { 0 }
  ui.dialog("layer", "{section_prefix(app)}Begin layer {number + 1}?", gap: gap, () => {
    ui.column(
      height: :at_most(max(room, 1)),
      () => ui.text(
        "Layer {number} is {app.section().totals.percent_done()}% done. This saves its report and clears {cleared}."
      ),
    )
    for text in warnings { ui.label(text, style: warning) }

    if ui.is_pressed(:char('y'), help: "begin") {
      app.is_confirming_layer = false
      app.notice = begin_layer(edit app, now)
    }

    if ui.is_pressed(:escape, help: "cancel") or ui.is_pressed(:char('n')) {
      app.is_confirming_layer = false
    }

    ui.key_help()
  })
}

fn begin_layer(edit app: App, now: Moment) -> Notice {
  begun = app.begin_layer(now) catch e { return :failure("No new layer: {e}") }
  number = app.layer_id().number
  match begun.start {
    :synced => :success("Began layer {number}, and saved records/{begun.report_name}")
    :unsynced => :failure("Began layer {number}, but the disk failed, so a power cut may undo it")
  }
}

fn save_report(edit app: App, now: Moment) -> Notice {
  name = app.save_report(now) catch e { return :failure("Not saved: {e}") }
  :success("Saved records/{name}")
}

fn show_notice(notice: Notice) {
  match notice {
    :success(text) => ui.label(text, style: Style { color: :green, bold: true })
    :failure(text) => ui.text("{text} (Esc to dismiss)", style: Style { color: :red, bold: true })
  }
}

// A failure stays until it's dismissed, since the user may have looked away.
fn expire_notice(edit app: App) {
  match app.notice {
    none => {}
    some(:success(text)) => if ui.after(text, notice_time) { app.notice = none }
    some(:failure(_)) => if ui.is_pressed(:escape) { app.notice = none }
  }
}

fn section_prefix(app: App) -> Text {
  if not app.has_breaks() { return "" }
  "Section {app.selected + 1} ({wording.stretch(app.section().rows)}) · "
}

fn heading(app: App) -> Text {
  target = app.layer.job.target_passes.with_noun("pass", "passes")
  "{section_prefix(app)}Layer {app.layer_id().number} · {app.section().totals.percent_done()}% has {target}"
}

fn suggestion(app: App) -> Text {
  if app.section().next_strip is some(strip) {
    side = wording.side(survey.middle_offset(app.layer.job, strip.area.lanes))
    time_left = wording.period(strip.dries_at - app.layer.now)
    "Roll next: {wording.stretch(strip.area.rows)}, {side}. It starts to dry out in {time_left}."
  } else if app.layer_id().start is some(start) and start > app.layer.now {
    "Check this computer's clock: the layer doesn't begin for {wording.period(start - app.layer.now)}."
  } else if app.section().totals.percent_done() == 100 {
    "This layer is done."
  } else {
    "Nothing to roll until the truck has watered."
  }
}

fn attention(app: App) {
  var parts = Drying(app).in_full()
  if water_again(app) is some(text) { parts.push(text) }

  // Any two of these fit in 80 columns, but a third may need a line of its own.
  ui.with_size(height: :fit, (columns, _) => {
    if parts.size == 3 and parts.join(" ").char_count() > columns {
      ui.label(parts[..2].join(" "), style: warning)
      ui.label(parts[2], style: warning)
    } else {
      ui.label(parts.join(" "), style: warning)
    }
  })
}

fn section_marks(app: App) -> SectionMarks? {
  if not app.has_breaks() { return none }
  SectionMarks {
    breaks: app.sections[1..].map(section => section.rows.from),
    selected: app.section().rows,
  }
}

fn overview(app: App) {
  rows = app.sections.flat_map(section => section.totals.worst_by_row)
  ui.canvas(
    height: :fixed(if app.has_breaks() { 2 } else { 1 }),
    (edit frame) => strip_map.draw_overview(edit frame, rows, section_marks(app)?.selected),
  )
}

fn map(edit app: App) {
  ui.with_size((columns, _) => {
    if columns <= strip_map.gutter { return }
    row_count = app.layer.rows.size
    roller_row = (app.layer.roller.latest()?.place.station else 0) / patch_length
    window = app.camera.window(row_count, columns - strip_map.gutter, roller_row)
    ui.canvas(
      (edit frame) => strip_map.draw(
        edit frame,
        app.layer,
        window,
        app.section().next_strip?.area,
        section_marks(app),
      )
    )

    if ui.is_pressed(:left) { app.camera.scroll(window, -1) }
    if ui.is_pressed(:right) { app.camera.scroll(window, 1) }
    if ui.is_pressed(:char('+')) or ui.is_pressed(:char('=')) { app.camera.zoom_in() }
    if ui.is_pressed(:char('-')) { app.camera.zoom_out(window, row_count) }
    if ui.is_pressed(:char('f')) { app.camera.center = none }
    if ui.is_pressed(:char('g')) and app.section().next_strip?.area.rows is some(rows) {
      app.camera.center = rows.from + min(rows.size(), window.rows.size()) / 2
    }
  })
}

// The library's line of help lists each key by itself, which wouldn't fit in 80 columns.
fn key_help(listed: [(Str, Str)]) {
  runs = listed.flat_map(((key, action)) => [
    Run { text: "  " },
    Run { text: key, style: Style { bold: true } },
    Run { text: " {action}", style: Style { dim: true } },
  ])
  ui.styled_text(runs[1..], wraps: false)
}

// Says where a machine is, and whatever is wrong with its log.
fn machine_status(name: Str, log: PositionLog, track: Track, app: App) {
  if log.problem is some(problem) {
    return ui.label("{name}  can't read {problem}", style: warning)
  }

  var parts = List<Text>()
  if lead(track, app.layer.now) is some(period) {
    parts.push("log is {wording.period(period)} ahead of this clock")
  }

  if silence(track, app.layer.now) is some(period) {
    parts.push("silent for {wording.period(period)}")
  }

  if track.latest() is some(fix) {
    parts.push("at {wording.meters(fix.place.station)} m, {wording.side(fix.place.offset)}")
    if silence(track, app.layer.now) is none and log.machine is :truck {
      parts.push(if fix.is_working { "spraying" } else { "spray off" })
    }
  } else {
    parts.push("no reports yet")
  }

  gaps = track.gaps(since: app.layer_id().start)
  if gaps > 0 { parts.push(gaps.with_noun("gap", "gaps")) }
  if log.unreadable_lines > 0 {
    parts.push(log.unreadable_lines.with_noun("bad line", "bad lines"))
  }

  is_live = track.latest() is not none and not is_broken(log, track, app.layer.now)
  ui.label("{name}  {parts.join(" · ")}", style: if is_live { Style {} } else { warning })
}
