// The keys, apart from those whose subject has a file of its own.
import io
import system { FakeDisk }
import ./testing/fixes { drive }
import ./testing/job_files { roller_text }
import ./testing/screen { Keystroke, patchy_screen }

with Fs, Disk, FileInfo, FileControl = FakeDisk.new()

test "every key is listed in 80 columns" {
  var screen = patchy_screen()
  expect screen.press("").lines()[25]
    == "q quit  n new layer  s save report  ←→ scroll  +- zoom  f follow  g strip  m map"
}

test "s saves a report of the latest logs, and keeps the earlier ones" {
  var screen = patchy_screen()
  expect screen.press("s").contains("Saved records/layer-1-report-1.txt")
  io.append_lines("roller", roller_text(drive(3m, 10, 30, -1000)))
  expect screen.press("s").contains("Saved records/layer-1-report-2.txt")
  expect io.read_text("job/records/layer-1-report-1.txt").contains("done: 20 m²")
  expect io.read_text("job/records/layer-1-report-2.txt").contains("done: 30 m²")
  expect screen.wait(5s).contains("q quit")
}

type MapKey = Keystroke where it is :left | :right | :zoom_in | :zoom_out | :follow | :strip

type Columns = Int where 0 <= it <= 130
type Lines = Int where 0 <= it <= 30

test "any keys work on a screen of any size" (
  columns: Columns,
  lines: Lines,
  strokes: [MapKey; 6],
) {
  run_as_written()
  var screen = patchy_screen()
  screen.session.resize((columns, lines))
  for stroke in strokes { _ = screen.press(stroke.text) }
}
