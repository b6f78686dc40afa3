// Works a saved job by its keys, and reads its screen, with no terminal.
import extra/term_ui as ui
import extra/tui { Frame }
import ../app { App, Paths }
import ../segment { Point }
import ../view
import ./fixes { at, drive, fix_at, small_job }
import ./job_files { job_paths, open_job, save_job, save_logs, straight_road }
import ./random_jobs { Work }

pub const escape = "\x1b"

pub table Keystroke | text: Str {
  left              | "\x1b[D"
  right             | "\x1b[C"
  zoom_in           | "+"
  zoom_out          | "-"
  follow            | "f"
  strip             | "g"
  previous          | "["
  next              | "]"
  switch            | "m"
  save              | "s"
  ask               | "n"
  confirm           | "y"
  begin             | "ny"
  dismiss           | escape
  down              | "\x1b[B"
  page_down         | "\x1b[6~"
}

pub data Screen { app: App, session: ui.Session, now: Moment }

pub fn Screen.new(
  elapsed: Duration = 1h,
  columns: Int = 80,
  lines: Int = 24,
  paths: Paths = job_paths(),
) -> Screen {
  now = at(elapsed)
  Screen { app: open_job(now, paths), session: ui.Session.new((columns, lines)), now }
}

pub fn Screen.frame_after(edit self, keys: Str) -> Frame {
  @session.send_keys(keys)
  @session.render((edit provider) => with ui.View = edit provider { view.show(edit @app, @now) })
}

pub fn Screen.press(edit self, keys: Str) -> Text { @frame_after(keys).text() }

pub fn Screen.lines_after(edit self, keys: Str) -> List<Text> { lines_of(@press(keys)) }

pub fn Screen.expect_after(edit self, keys: Str, phrases: [Str]) {
  text = @press(keys)
  for phrase in phrases { expect text.contains(phrase) }
}

pub fn Screen.wait(edit self, period: Duration) -> Text {
  _ = @press("")  // The first frame starts the timer that refreshes the map.
  @now += period
  @session.advance(period)
  @press("")
}

pub fn lines_of(text: Str) -> List<Text> { text.lines().map(line => "{line}") }

// These open the job, press some keys and close it again.
pub fn lines_on_opening(keys: Str, columns: Int = 80, lines: Int = 24) -> List<Text> {
  var screen = Screen.new(columns: columns, lines: lines)
  screen.lines_after(keys)
}

pub fn expect_on_opening(keys: Str, phrases: [Str], elapsed: Duration = 1h) {
  var screen = Screen.new(elapsed)
  screen.expect_after(keys, phrases)
}

// The legend's "! drying" doesn't count.
pub fn says_drying(screen: Str) -> Bool {
  ["Drying soon", "Drying.", "Drying elsewhere.", "is drying."].any(words => screen.contains(words))
}

// The road is 110 m long and needs 2 passes. The first 30 m are watered. The roller has done the
// left of the first 10 m, and been once over the next 10, with a gap in its log. Then it raced up
// the right.
pub fn patchy_screen(center_line: [Point] = straight_road(110.5)) -> Screen {
  save_job(center_line, settings: small_job)
  left = drive(60s, 0, 12, -1000) + drive(77s, 17, 20, -1000) + drive(2m, 10, 0, -1000)
  save_logs(drive(0s, 0, 30), left + [fix_at(238s, 0, 1000), fix_at(240s, 8000, 1000)])
  Screen.new(4m, lines: 26)
}

pub fn screen_of(work: Work, breaks: [Int] = [], columns: Int = 80, lines: Int = 24) -> Screen {
  save_job(straight_road(F64(work.meters) + 0.5), "{breaks}", work.job)
  save_logs(work.truck, work.roller)
  Screen.new(work.now - at(0s), columns, lines)
}
