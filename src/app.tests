import system { FakeDisk }
import ./sweep { Machine }
import ./testing/fixes { at, drive, small_job }
import ./testing/job_files {
  job_paths, open_job, roller_text, save_job, save_logs, straight_road, truck_text,
}

with Fs, Disk, FileInfo, FileControl = FakeDisk.new()

// Saves a job on a road of 5 m, and opens it. Every folder's job reads the same two logs.
fn short_job(now: Moment, breaks: [Int] = [], folder: Path = "job") -> App {
  save_job(straight_road(5.5), "{breaks}", small_job, folder)
  open_job(now, job_paths(folder))
}

// Returns what a restart would find. It opens a copy, since the live job holds the lock.
fn restarted(now: Moment, breaks: [Int] = []) -> App {
  io.make_folders("copy/records")
  if io.exists("job/records/layers.json") {
    io.copy_file("job/records/layers.json", "copy/records/layers.json")
  }

  short_job(now, breaks, folder: "copy")
}

fn App.report_text(self, index: Size = 0) -> Text {
  report.compose(@layer, @sections[index].rows, @truck_log, @roller_log)
}

test "reports that are ahead of the clock when a layer begins go to the new layer" {
  save_logs(drive(61s, 0, 5), drive(63s, 0, 5))
  var live = short_job(at(1m))
  _ = live.begin_layer(at(1m))
  live.refresh(at(2m))
  expect live.report_text().contains("40 counted, 0 too fast, 0 on dry gravel")
}

test "a report says when its layer began, and what's wrong with its logs" {
  io.save("truck", "static\n")
  var live = short_job(at(1m))
  _ = live.begin_layer(at(1m))
  text = io.read_text("job/records/{live.save_report(at(2m))}")
  expect text.contains("From 1970-01-01T00:01:00Z to 1970-01-01T00:02:00Z")
  expect text.contains("roller: no reports, 0 gaps, 0 bad lines, can't read roller: no such file")
  expect text.contains("truck: no reports, 0 gaps, 1 bad line\n")
}

type Seconds = Int where -12 <= it <= 12
type Meter = Int where -1 <= it <= 6
type HeldBytes = Int where 0 <= it <= 60

// A run that starts `lead` seconds ahead of the clock. The logger holds back its last few bytes
// until it next writes.
data Run { machine: Machine, lead: Seconds, from: Meter, to: Meter, held: HeldBytes }

type Event = log(Run) | bad_line(Machine) | idle | save_report | begin_layer | select(is_next: Bool)

// Before each event, the clock moves by some seconds, forward or back.
type Day = List<(Seconds, Event)> where it.size <= 16

type Logger { path: Path, unwritten: Text = "" }

fn Logger.write(edit self, lines: Str, held: Size) {
  text = @unwritten + lines
  @unwritten = text.last_bytes(held)
  io.open_to_write(@path).add(text[..text.size - @unwritten.size])
}

fn expect_same_after_restart(day: Day, breaks: [Int]) {
  run_as_written()  // A log that can't be read would rightly differ between the two.
  var loggers = [Logger { path: "truck" }, Logger { path: "roller" }]
  var elapsed = 1h, live = short_job(at(elapsed), breaks)
  var starts = List.filled(breaks.size + 1, List<Moment>()), selected = 0
  var reports = List<(Text, Text)>()
  for (seconds, event) in day + [(12, :idle), (12, :idle)] {
    elapsed += 1s * seconds
    now = at(elapsed)
    match event {
      :log(run) => {
        fixes = drive(elapsed + 1s * run.lead, run.from, run.to)
        lines = if run.machine is :truck { truck_text(fixes) } else { roller_text(fixes) }
        loggers[Int(run.machine)].write(lines, run.held)
      }
      :bad_line(machine) => loggers[Int(machine)].write("static\n", 0)
      :idle => {}
      :select(is_next) => {
        live.step_selection(if is_next { 1 } else { -1 })
        selected = if is_next { min(selected + 1, breaks.size) } else { max(selected - 1, 0) }
      }
      :save_report =>
        reports.push((live.save_report(now), restarted(now, breaks).report_text(selected)))
      :begin_layer => if starts[selected].any(start => now <= start) {
        expect live.begin_layer(now) fails ClockIsBehind {}
      } else {
        last_report = restarted(now, breaks).report_text(selected)
        before = copy restarted(now, breaks).layer.rows
        reports.push((live.begin_layer(now).report_name, last_report))
        starts[selected].push(now)
        (from, to) = (breaks.get(selected - 1) else 0, breaks.get(selected) else 5)
        expect live.report_text(selected).contains("not watered: {4 * (to - from)} m²")
        expect live.report_text(selected).contains("................  {from}-{to} m")
        expect live.layer.rows[..from] == before[..from] and live.layer.rows[to..] == before[to..]
      }
    }

    live.refresh(now)
    fresh = restarted(now, breaks)
    expect live.report_text(selected) == fresh.report_text(selected)
    expect live.layer == fresh.layer
    expect live.sections == fresh.sections
    expect live.layer_id().number == starts[selected].size + 1
    expect live.selected == selected and live.layer_id().start == starts[selected].last()
  }

  for (name, text) in reports { expect io.read_text("job/records/{name}") == text }
  expect restarted(at(elapsed), [1, 2, 3, 4]).layer == live.layer
}

test "a job that's followed live is the same as after a restart" (day: Day) {
  expect_same_after_restart(day, [])
}

test "so is one in sections, and a new layer changes no other section" (day: Day) {
  expect_same_after_restart(day, [2, 3])
}

fn with_and_without_breaks() -> List<Int> {
  if each(false, true) { [2] } else { [] }
}

test "whatever the disk does, a layer is left only once its report is saved" {
  save_logs(drive(0s, 0, 5), drive(10s, 0, 5))
  breaks = with_and_without_breaks()
  var live = short_job(at(1m), breaks)
  (old_layer, old_report) = (copy live.layer, live.report_text(live.selected))
  has_begun = simulate(() => {
    _ = live.begin_layer(at(1m)) catch _ { return false }
    true
  })

  if restarted(at(1m), breaks).layer != old_layer {
    // If the fault hit the reading of a log, the report says so too.
    prefix = if breaks.is_empty() { "" } else { "2-5m-" }
    saved = io.read_text("job/records/{prefix}layer-1-report-1.txt")
    expect saved.lines().map(line => line.cut_text(", can't read").0) == old_report.lines()
  }

  // A disk that can't be read either may hide a save that took effect. Trying again settles it.
  if not has_begun {
    expect live.layer == old_layer
    _ = live.begin_layer(at(1m))
  }

  expect live.layer_id().number == 2 and restarted(at(1m), breaks).layer == live.layer
}

test "if the last sync fails as a layer begins, the screen and a restart agree" {
  breaks = with_and_without_breaks()
  var live = short_job(at(1m), breaks)
  Fs.syncs_before_failure = 3
  _ = live.begin_layer(at(1m)) catch _ {}
  Fs.syncs_before_failure = none
  expect Fs.has_met_fault
    and (live.layer_id().number, restarted(at(1m), breaks).layer_id().number) == (2, 2)
}

test "wherever the disk fails, the screen has the layer that a restart finds" {
  breaks = with_and_without_breaks()
  var live = short_job(at(1m), breaks)
  if each(false, true) { _ = live.begin_layer(at(1m)) }
  if each(false, true) {
    Fs.failing_calls = [each(0..60)]
  } else {
    Fs.syncs_before_failure = each(0..8)
  }

  _ = live.begin_layer(at(2m)) catch _ {}
  (Fs.failing_calls, Fs.syncs_before_failure) = ([], none)
  expect restarted(at(2m), breaks).layer == live.layer
}
