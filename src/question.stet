// Asks whether to begin a new layer, and acts on the answer.
import extra/term_ui as ui
import ./app { App, Notice }
import ./status { section_prefix }
import ./styles
import ./warnings { Drying }

// The dialog's borders and its line of keys.
const dialog_frame_lines = 3

// The most that its explanation takes, in 30 columns.
const explanation_lines = 3

pub fn show(edit app: App, lines: Size, now: Moment) {
  number = app.layer_id().number
  cleared = if app.has_breaks() { "this section" } else { "the map" }

  // The dialog can cover the lines that say what's drying, so it repeats them. On a short screen it
  // gives up its blank lines, and then the end of its explanation, to keep them in view.
  warnings = Drying(app).in_full()
  room = lines - dialog_frame_lines - warnings.size
  gap = if room >= explanation_lines + warnings.size + 1 { 1 } else { 0 }
  ui.dialog("layer", "{section_prefix(app)}Begin layer {number + 1}?", gap: gap, () => {
    ui.column(
      height: :at_most(max(room, 1)),
      () => ui.text(
        "Layer {number} is {app.section().totals.percent_done()}% done. This saves its report and clears {cleared}."
      ),
    )
    for text in warnings { ui.label(text, style: styles.warning) }

    if ui.is_pressed(:char('y'), help: "begin") {
      app.is_confirming_layer = false
      app.notice = begin_layer(edit app, now)
    }

    if ui.is_pressed(:escape, help: "cancel") or ui.is_pressed(:char('n')) {
      app.is_confirming_layer = false
    }

    ui.key_help()
  })
}

fn begin_layer(edit app: App, now: Moment) -> Notice {
  begun = app.begin_layer(now) catch e { return :failure("No new layer: {e}") }
  number = app.layer_id().number
  match begun.start {
    :synced => :success("Began layer {number}, and saved records/{begun.report_name}")
    :unsynced => :failure("Began layer {number}, but the disk failed, so a power cut may undo it")
  }
}
