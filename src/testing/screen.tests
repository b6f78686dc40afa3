// Works a saved job by its keys, and reads its screen, with no terminal.
import extra/term_ui as ui
import extra/tui { Frame }
import ../app { App, Paths }
import ../view
import ./fixes { at }
import ./job_files { job_paths, open_job }

pub const escape = "\x1b"

pub table Keystroke | text: Str {
  left              | "\x1b[D"
  right             | "\x1b[C"
  zoom_in           | "+"
  zoom_out          | "-"
  follow            | "f"
  strip             | "g"
  previous          | "["
  next              | "]"
  switch            | "m"
  save              | "s"
  ask               | "n"
  confirm           | "y"
  begin             | "ny"
  dismiss           | escape
  down              | "\x1b[B"
  page_down         | "\x1b[6~"
}

pub data Screen { app: App, session: ui.Session, now: Moment }

pub fn Screen.new(
  elapsed: Duration = 1h,
  columns: Int = 80,
  lines: Int = 24,
  paths: Paths = job_paths(),
) -> Screen {
  now = at(elapsed)
  Screen { app: open_job(now, paths), session: ui.Session.new((columns, lines)), now }
}

pub fn Screen.frame_after(edit self, keys: Str) -> Frame {
  @session.send_keys(keys)
  @session.render((edit provider) => with ui.View = edit provider { view.show(edit @app, @now) })
}

pub fn Screen.press(edit self, keys: Str) -> Text { @frame_after(keys).text() }

pub fn Screen.lines_after(edit self, keys: Str) -> List<Text> { lines_of(@press(keys)) }

pub fn Screen.expect_after(edit self, keys: Str, phrases: [Str]) {
  text = @press(keys)
  for phrase in phrases { expect text.contains(phrase) }
}

pub fn Screen.wait(edit self, period: Duration) -> Text {
  _ = @press("")  // The first frame starts the timer that refreshes the map.
  @now += period
  @session.advance(period)
  @press("")
}

pub fn lines_of(text: Str) -> List<Text> { text.lines().map(line => "{line}") }

// These open the job, press some keys and close it again.
pub fn lines_on_opening(keys: Str, columns: Int = 80, lines: Int = 24) -> List<Text> {
  var screen = Screen.new(columns: columns, lines: lines)
  screen.lines_after(keys)
}

pub fn expect_on_opening(keys: Str, phrases: [Str], elapsed: Duration = 1h) {
  var screen = Screen.new(elapsed)
  screen.expect_after(keys, phrases)
}
