// A job's files.
import time
import vectors { vec2 }
import ../road { Point }
import ../sweep { Fix }
import ./equator { coordinates }

// The files of `small_job`, on a road that runs 110 m north from the equator.
pub const job_json =
  `{"road_width_m": 4, "drum_width_m": 2, "spray_width_m": 4, "target_passes": 2}`

pub const road_csv = "latitude,longitude\n0,0\n0.001,0\n"

pub fn straight_road(meters: F64) -> List<Point> { [vec2(0.0, 0.0), vec2(0.0, meters)] }

pub fn road_text(center_line: [Point]) -> Text {
  "latitude,longitude\n" + center_line.map(point => "{coordinates(point)}\n").join("")
}

fn log_text(fixes: [Fix], ending: Str) -> Text {
  fixes.map(fix => "{time.format_ms(fix.time)},{coordinates(fix.point)}{ending}").join("")
}

pub fn roller_text(fixes: [Fix]) -> Text { log_text(fixes, "\n") }
pub fn truck_text(fixes: [Fix]) -> Text { log_text(fixes, ",1\n") }
