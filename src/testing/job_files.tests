// Saves a job on a test's fake disk, and opens it. It's in the folder "job", and its logs are the
// files "truck" and "roller".
import io
import json
import time
import vectors { vec2 }
import ../app { App, Paths }
import ../job { Job }
import ../segment { Point }
import ../sweep { Fix }
import ./equator { coordinates }
import ./fixes { fix_at, small_job }

pub const usual_settings = Job { ..small_job, target_passes: 1 }

// `breaks` is JSON, so that a test can give bad ones. If it's none, job.json doesn't mention them.
pub fn save_settings(breaks: Str?, settings: Job = usual_settings, folder: Path = "job") {
  var text = json.encode(settings)
  if breaks is some(list) { text = text.replace("}", ",\"section_breaks_m\":{list}}") }
  io.save("{folder}/job.json", text)
}

// This leaves the logs as they are.
pub fn save_job(
  center_line: [Point],
  breaks: Str? = none,
  settings: Job = usual_settings,
  folder: Path = "job",
) {
  io.make_folders(folder)
  save_settings(breaks, settings, folder)
  io.save("{folder}/road.csv", road_text(center_line))
}

pub fn save_logs(truck: [Fix], roller: [Fix]) {
  io.save("truck", truck_text(truck))
  io.save("roller", roller_text(roller))
}

// Most tests start from this job, and open it at 1 h. The truck has watered 43 m of its 60, and the
// roller has been once along the middle of the first 30.
pub fn save_usual_job(
  breaks: Str? = "[20, 40]",
  settings: Job = usual_settings,
  watered_ago: Duration = 10m,
) {
  save_job(straight_road(60.2), breaks, settings)
  save_logs(run_to(43_500, 1h - watered_ago, kmh: 8), roller_run(51m))
}

// Some ways to divide the usual job.
pub table Breaks | json: Str {
  unbroken       | "[]"
  one            | "[50]"
  two            | "[20, 40]"
}

pub fn roller_run(start: Duration) -> List<Fix> { run_to(30_500, start, kmh: 4) }

// Runs along the center from -3 m to a station, with a report each second and one on arriving.
fn run_to(station: Int, start: Duration, kmh: Int) -> List<Fix> {
  ms = (station + 3000) * 3600 / (kmh * 1000)
  on_the_way = List.filled_by(ms.ceil_div(1000), second => {
    fix_at(start + 1s * second, second * kmh * 1_000_000 / 3600 - 3000)
  })

  on_the_way + [fix_at(start + 1ms * ms, station)]
}

pub fn job_paths(folder: Path = "job") -> Paths {
  Paths { folder, truck_log: "truck", roller_log: "roller" }
}

pub fn open_job(now: Moment, paths: Paths = job_paths()) -> App { App.open(paths, now) }

// Returns the number of each section's layer.
pub fn layer_numbers(app: App) -> List<Int> {
  app.sections.map(section => app.layer.ids[section.rows.from].number)
}

pub fn expect_report(name: Str, phrases: [Str]) {
  text = io.read_text("job/records/{name}")
  for phrase in phrases { expect text.contains(phrase) }
}

pub fn straight_road(meters: F64) -> List<Point> { [vec2(0.0, 0.0), vec2(0.0, meters)] }

pub fn road_text(center_line: [Point]) -> Text {
  "latitude,longitude\n" + center_line.map(point => "{coordinates(point)}\n").join("")
}

fn time_and_position(fix: Fix) -> Text { "{time.format_ms(fix.time)},{coordinates(fix.point)}" }

pub fn roller_text(fixes: [Fix]) -> Text { fixes.map(fix => "{time_and_position(fix)}\n").join("") }

pub fn truck_text(fixes: [Fix]) -> Text {
  fixes.map(fix => "{time_and_position(fix)},{Int(fix.is_working)}\n").join("")
}

// For tests of main, which fill their disk themselves. The road runs 110 m north.
pub const job_json =
  `{"road_width_m": 4, "drum_width_m": 2, "spray_width_m": 4, "target_passes": 2}`

pub const road_csv = "latitude,longitude\n0,0\n0.001,0\n"
