// Chooses the screen, and takes the keys that belong to neither the map nor the question.
import extra/term_ui as ui
import ./app { App, Notice }
import ./compact_screen
import ./full_screen
import ./notice { expire_notice }
import ./question

const refresh_interval = 500ms

// This runs again after every key or timer, so change the state only inside a handler, such as
// `if ui.is_pressed(…)` or `if ui.every(…)`.
pub fn show(edit app: App, now: Moment) {
  if ui.every("refresh", refresh_interval) { app.refresh(now) }

  ui.with_size((columns, lines) => {
    if app.is_compact {
      compact_screen.show(edit app, lines)
    } else {
      full_screen.show(edit app, columns, lines)
    }

    if app.is_confirming_layer { question.show(edit app, lines, now) }
  })

  if ui.is_pressed(:char('q')) { ui.quit() }
  if ui.is_pressed(:char('s')) { app.notice = save_report(edit app, now) }
  if ui.is_pressed(:char('n')) { app.is_confirming_layer = true }
  if app.has_breaks() and ui.is_pressed(:char('[')) { app.step_selection(-1) }
  if app.has_breaks() and ui.is_pressed(:char(']')) { app.step_selection(1) }
  if ui.is_pressed(:char('m')) { app.switch_screen() }
  expire_notice(edit app)
}

fn save_report(edit app: App, now: Moment) -> Notice {
  name = app.save_report(now) catch e { return :failure("Not saved: {e}") }
  :success("Saved records/{name}")
}
