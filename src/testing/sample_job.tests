// A job in three sections, and a screen to work it on, for tests.
import io
import extra/term_ui as ui
import ../app { App, Paths }
import ../sweep { Fix }
import ../view
import ./fixes { at, fix_at }
import ./job_files { road_text, roller_text, straight_road, truck_text }

pub fn save_settings(breaks: Str?, drum_width: Int = 2) {
  var settings = "\"road_width_m\": 4, \"drum_width_m\": {drum_width}, \"spray_width_m\": 4"
  if breaks is some(list) { settings.add(", \"section_breaks_m\": {list}") }
  io.save("job/job.json", "\{{settings}, \"target_passes\": 1}")
}

// Runs along the center from -3 m to a station, with a report every half meter.
fn run_to(station: Int, start: Duration, kmh: Int) -> List<Fix> {
  List.filled_by(station / 500 + 7, step => fix_at(start + 1800ms * step / kmh, 500 * step - 3000))
}

pub fn roller_run(start: Duration) -> Text { roller_text(run_to(30_500, start, kmh: 4)) }

// The road is 60.2 m long, with breaks at 20 and 40 m. The job will be opened at 1 h.
pub fn save_job(watered_ago: Duration = 10m) {
  io.make_folders("job/records")
  save_settings("[20, 40]")
  io.save("job/road.csv", road_text(straight_road(60.2)))
  io.save("truck", truck_text(run_to(43_500, 1h - watered_ago, kmh: 8)))
  io.save("roller", roller_run(51m))
}

pub fn open_job(now: Moment) -> App {
  App.open(Paths { job: "job", truck_log: "truck", roller_log: "roller" }, now)
}

pub data Screen { app: App, session: ui.Session, now: Moment }

pub fn Screen.new(elapsed: Duration = 1h) -> Screen {
  Screen { app: open_job(at(elapsed)), session: ui.Session.new((80, 24)), now: at(elapsed) }
}

pub fn Screen.press(edit self, keys: Str) -> Text {
  @session.send_keys(keys)
  @session
    .render((edit provider) => with ui.View = edit provider { view.show(edit @app, @now) })
    .text()
}

pub fn Screen.expect_after(edit self, keys: Str, phrases: [Str]) {
  text = @press(keys)
  for phrase in phrases { expect text.contains(phrase) }
}

pub fn expect_report(name: Str, phrases: [Str]) {
  text = io.read_text("job/records/{name}")
  for phrase in phrases { expect text.contains(phrase) }
}
