// Shows what came of the last thing that the user asked for, and takes it away again.
import extra/term_ui as ui
import extra/tui { Run }
import ./app { App, Notice }
import ./styles

const notice_time = 5s

fn failure_text(text: Str) -> Text { "{text} (Esc to dismiss)" }

fn show_notice(notice: Notice) {
  match notice {
    :success(text) => ui.label(text, style: styles.success)
    :failure(text) => ui.text(failure_text(text), style: styles.failure)
  }
}

// `room` counts the lines below the drying warnings, which mustn't be covered.
pub fn cover_bottom(notice: Notice, room: Int) {
  if room <= 0 { return }
  ui.overlay(:bottom_left, width: :fill, height: :at_most(room), () => show_notice(notice))
}

// Gives a notice lines of its own. A screen that's too short loses its last lines, but a failure
// has to show. So its lines are left blank, and it covers whichever end up at the bottom.
pub fn add_at_bottom(notice: Notice, columns: Size, room: Int) {
  :failure(text) = notice else return show_notice(notice)
  wrapped = tui.wrap([Run { text: failure_text(text) }], columns)
  ui.text(wrapped.map(_ => " ").join("\n"))
  cover_bottom(notice, room)
}

// A failure stays until it's dismissed, since the user may have looked away.
pub fn expire_notice(edit app: App) {
  match app.notice {
    none => {}
    some(:success(text)) => if ui.after(text, notice_time) { app.notice = none }
    some(:failure(_)) => if ui.is_pressed(:escape) { app.notice = none }
  }
}
