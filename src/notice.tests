// How long a notice stays, and what it may cover, on either screen.
import system { FakeDisk }
import ./testing/job_files { expect_report, save_usual_job }
import ./testing/screen { Screen, escape, lines_of, patchy_screen }

with Fs, Disk, FileInfo, FileControl = FakeDisk.new()

test "a notice covers the last line for 5 s, however often the screen is switched" {
  save_usual_job()
  var screen = Screen.new(lines: 13)
  before = screen.lines_after("m")
  saved = screen.lines_after("s")
  expect saved[..12] == before[..12] and saved[12] == "Saved records/20-40m-layer-1-report-1.txt"
  expect_report("20-40m-layer-1-report-1.txt", [": 80 counted"])

  expect lines_of(screen.wait(4999ms)) == saved
  if each(false, true) {
    screen.expect_after("m", ["R Roller", "Saved"])
    expect screen.lines_after("m") == saved
  }

  expect lines_of(screen.wait(1ms)) == before and before[12].count("^") == 20
}

test "a report that can't be saved says so until it's dismissed" {
  var screen = patchy_screen()
  Fs.free_bytes = 0
  expect screen.press("s").contains("Not saved")
  expect screen.wait(1m).contains("Not saved")
  expect screen.press(escape).contains("q quit")
}

test "a new layer that may not outlast a power cut says so until it's dismissed" {
  var screen = patchy_screen()
  Fs.syncs_before_failure = 3
  expect screen.press("ny").contains("Layer 2 · 0%")
  expect screen.wait(1m).contains("a power cut may undo it")
  expect screen.press(escape).contains("q quit")
}

const not_saved =
  "Not saved: \"job/records/20-40m-layer-1-report-1.txt\": the disk is full (Esc to dismiss)"

fn ends_in_failure(lines: [Text]) -> Bool { lines.last_items(2).join(" ") == not_saved }

test "a failure stays on either screen until it's dismissed" {
  save_usual_job()
  var screen = Screen.new(lines: 13)
  before = screen.lines_after("m")
  Fs.free_bytes = 0
  expect ends_in_failure(screen.lines_after("s"))
  expect ends_in_failure(lines_of(screen.wait(1m)))
  expect ends_in_failure(screen.lines_after("m"))
  expect ends_in_failure(screen.lines_after("m"))

  // The first Esc only closes the question.
  expect ends_in_failure(screen.lines_after("n{escape}"))
  expect screen.lines_after(escape) == before.map(line => line.replace("20 min", "19 min"))
}

test "on a tiny screen, a failure shows and leaves the drying warnings in view" {
  save_usual_job(watered_ago: 27m)
  (keys, text_lines) = each(("", 3), ("m", 2))
  var screen = Screen.new(columns: each(30, 80), lines: text_lines + each(1..9))
  above = screen.lines_after(keys)[..text_lines]
  expect above.join(" ").count("rying") == 2
  Fs.free_bytes = 0
  lines = screen.lines_after("s")
  expect lines[..text_lines] == above and lines.count(line => line.starts_with("Not saved")) == 1
}
