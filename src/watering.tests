// What a truck's log waters, from the job's files to its saved report. Stations are in millimeters.
import io
import system { FakeDisk }
import ./app { App, Paths }
import ./helpers { at, fix_at, roller_text, truck_text }
import ./sweep { Fix }

with Fs, Disk, FileInfo, FileControl = FakeDisk.new()

// The road is straight and 20.2 m long. After the truck, a roller drives along all of it at 4 km/h,
// and crosses 8 patches in each meter.
fn report_after(truck_log: Str, more_settings: Str = "") -> Text {
  settings = `"road_width_m": 4, "drum_width_m": 2, "spray_width_m": 4, "target_passes": 1`
  io.make_folders("job")
  io.save("job/job.json", "\{{settings}{more_settings}}")
  io.save("job/road.csv", "latitude,longitude\n0,0\n{20.2 / 110_574.28},0\n")
  io.save("truck", truck_log)
  io.save("roller", roller_text(List.filled_by(27, i => fix_at(70s + 900ms * i, 1000 * (i - 3)))))
  var live = App.open(Paths { job: "job", truck_log: "truck", roller_log: "roller" }, at(2m))
  io.read_text("job/records/{live.save_report(at(2m))}")
}

fn expect_totals(report: Str, counted: Int, truck_gaps: Int) {
  expect report.contains("Patch crossings: {counted} counted, 0 too fast")
  expect report.lines().any(line => line.contains("truck:") and line.contains(", {truck_gaps} gap"))
}

fn each_second(stations: [Int]) -> List<Fix> {
  List.filled_by(stations.size, second => fix_at(1s * second, stations[second]))
}

// The truck stands at 0.5 m for ten seconds, and the report halfway through is a stray.
fn standing(stray: Int, reports_a_second: Int) -> Text {
  truck_text(List.filled_by(10 * reports_a_second + 1, index => {
    fix_at(1s * index / reports_a_second, if index == 5 * reports_a_second { stray } else { 500 })
  }))
}

test "a stray position of a standing truck waters nothing" {
  report = report_after(standing(stray: 14_000, reports_a_second: each(1, 10)))
  expect_totals(report, counted: 0, truck_gaps: 2)
}

test "a stray position during a run leaves the ground around it dry" {
  report = report_after(truck_text(each_second([-1500, 500, 2500, 4500, 18_500, 8500, 10_500])))
  expect_totals(report, counted: 40, truck_gaps: 2)
  expect report.contains("....11111111....  0-4 m") and report.contains("....11111111....  9-10 m")
}
