// What a truck's log waters, from the job's files to its saved report. Stations are in millimeters.
import io
import math { tau }
import random { Rng }
import system { FakeDisk }
import vectors { vec2 }
import ./job { Job }
import ./sweep { Fix }
import ./testing/fixes { at, fix_at }
import ./testing/job_files { open_job, save_job, save_logs, straight_road, usual_settings }

with Fs, Disk, FileInfo, FileControl = FakeDisk.new()

// The road is straight and 20.2 m long. After the truck, a roller drives along all of it at 4 km/h,
// and crosses 8 patches in each meter.
fn report_after(truck: [Fix], settings: Job = usual_settings) -> Text {
  save_job(straight_road(20.2), settings: settings)
  save_logs(truck, List.filled_by(27, i => fix_at(70s + 900ms * i, 1000 * (i - 3))))
  var live = open_job(at(2m))
  io.read_text("job/records/{live.save_report(at(2m))}")
}

fn expect_totals(report: Str, counted: Int, truck_gaps: Int) {
  expect report.contains("Patch crossings: {counted} counted, 0 too fast")
  expect report.lines().any(line => line.contains("truck:") and line.contains(", {truck_gaps} gap"))
}

fn each_second(stations: [Int]) -> List<Fix> {
  List.filled_by(stations.size, second => fix_at(1s * second, stations[second]))
}

// The truck stands at 0.5 m for ten seconds, and the report halfway through is a stray.
fn standing(stray: Int, reports_a_second: Int) -> List<Fix> {
  List.filled_by(10 * reports_a_second + 1, index => {
    fix_at(1s * index / reports_a_second, if index == 5 * reports_a_second { stray } else { 500 })
  })
}

test "a stray position of a standing truck waters nothing" {
  report = report_after(standing(stray: 14_000, reports_a_second: each(1, 10)))
  expect_totals(report, counted: 0, truck_gaps: 2)
}

test "a stray position during a run leaves the ground around it dry" {
  report = report_after(each_second([-1500, 500, 2500, 4500, 18_500, 8500, 10_500]))
  expect_totals(report, counted: 40, truck_gaps: 2)
  expect report.contains("....11111111....  0-4 m") and report.contains("....11111111....  9-10 m")
}

test "a nearer stray is seen only if the truck couldn't have driven there" {
  (sparse, dense) = (standing(5500, reports_a_second: 1), standing(5500, reports_a_second: 10))
  expect_totals(report_after(dense), counted: 0, truck_gaps: 2)
  expect_totals(report_after(sparse), counted: 32, truck_gaps: 0)
  expect_totals(
    report_after(sparse, Job { ..usual_settings, max_spray_kmh: 15 }),
    counted: 0,
    truck_gaps: 2,
  )
}

fn run_at_36_kmh() -> List<Fix> { each_second([-4500, 5500, 15_500, 25_500]) }

test "a fast run waters only if the job allows its speed" {
  expect_totals(report_after(run_at_36_kmh()), counted: 0, truck_gaps: 3)
  report = report_after(run_at_36_kmh(), Job { ..usual_settings, max_spray_kmh: 36 })
  expect_totals(report, counted: 160, truck_gaps: 0)
  expect report.contains("Spray speed limit: 36 km/h")
}

test "a fast run with the spray off adds no gaps" {
  dry_run = run_at_36_kmh().map(fix => Fix { ..fix, is_working: false })
  expect_totals(report_after(dry_run), counted: 0, truck_gaps: 0)
}

// Moves a report in any direction, and as often as not by the whole 10 cm.
fn scattered(edit rng: Rng, fix: Fix) -> Fix {
  (bearing, meters) = (rng.float() * tau, min(rng.float() * 0.2, 0.1))
  Fix { ..fix, point: fix.point + vec2(bearing.sin(), bearing.cos()) * meters }
}

test "a scattered run at just 30 km/h waters the whole road, at any rate" (seed: u32) {
  run_as_written()  // This is about what the files say, and not whether they can be read.
  var rng = random.new(seed)
  for rate in [1, 2, 5, 10, 20] {
    log = List.filled_by(6 * rate + 1, index => {
      point = vec2(0.0, -10.0 + 30.0 / 3.6 * F64(index) / F64(rate))
      scattered(edit rng, Fix { ..fix_at(1s * index / rate, 0), point })
    })

    expect_totals(report_after(log), counted: 160, truck_gaps: 0)
  }
}
