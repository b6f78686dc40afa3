// Shows what came of the last thing that the user asked for, and takes it away again.
import extra/term_ui as ui
import ./app { App, Notice }
import ./styles

const notice_time = 5s

pub fn show_notice(notice: Notice) {
  match notice {
    :success(text) => ui.label(text, style: styles.success)
    :failure(text) => ui.text("{text} (Esc to dismiss)", style: styles.failure)
  }
}

// `room` counts the lines below the drying warnings, which mustn't be covered.
pub fn cover_bottom(notice: Notice, room: Int) {
  if room <= 0 { return }
  ui.overlay(:bottom_left, width: :fill, height: :at_most(room), () => show_notice(notice))
}

// A failure stays until it's dismissed, since the user may have looked away.
pub fn expire_notice(edit app: App) {
  match app.notice {
    none => {}
    some(:success(text)) => if ui.after(text, notice_time) { app.notice = none }
    some(:failure(_)) => if ui.is_pressed(:escape) { app.notice = none }
  }
}
