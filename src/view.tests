import io
import system { FakeDisk }
import vectors { vec2 }
import ./road { Point }
import ./testing/fixes { at, drive, fix_at, small_job }
import ./testing/job_files { roller_text, save_job, save_logs, straight_road, truck_text }
import ./testing/screen { Keystroke, Screen, escape }

with Fs, Disk, FileInfo, FileControl = FakeDisk.new()

// The road is 110 m long and needs 2 passes. The first 30 m are watered. The roller has done the
// left of the first 10 m, and been once over the next 10, with a gap in its log. Then it raced up
// the right.
fn patchy_screen(center_line: [Point] = straight_road(110.5)) -> Screen {
  save_job(center_line, settings: small_job)
  left = drive(60s, 0, 12, -1000) + drive(77s, 17, 20, -1000) + drive(2m, 10, 0, -1000)
  save_logs(drive(0s, 0, 30), left + [fix_at(238s, 0, 1000), fix_at(240s, 8000, 1000)])
  Screen.new(4m, lines: 26)
}

test "the screen says where each machine is, and follows its log" {
  var screen = patchy_screen()
  expect screen.press("").contains("4% has 2 passes")
  expect screen.press("").contains("R Roller  at 8.0 m, 1.0 m right · 3 gaps")
  expect screen.press("").contains("W Water   silent for 3 min · at 30.0 m, on center")
  io.append_lines("truck", "static\n" + truck_text([fix_at(241s, 50_000)]))
  expect screen.wait(1s).contains("W Water   at 50.0 m, on center · spraying · 1 gap · 1 bad line")
  io.append_lines("truck", truck_text([fix_at(242s, 50_000)]).replace(",1\n", ",0\n"))
  expect screen.wait(1s).contains("on center · spray off")
}

test "the screen gives the eased station of a roller inside a corner" {
  corner = [vec2(0.0, 0.0), vec2(0.0, 20.0), vec2(20.2, 20.0)]
  var screen = patchy_screen(corner)
  io.append_lines("roller", roller_text([fix_at(241s, 17_500, 2000)]))
  expect screen.wait(1s).contains("R Roller  at 18.7 m, 2.0 m right")
}

test "a log that's missing or ahead of the clock is pointed out, and the map is kept" {
  var screen = patchy_screen()
  io.remove("roller")
  io.append_lines("truck", truck_text([fix_at(65m, 0)]))
  text = screen.wait(1s)
  expect text.contains("can't read roller: no such file") and text.contains("4% has")
  expect text.contains("log is 60 min ahead of this clock")
}

test "the map shows passes, the gap, the fast run and the roller" {
  var screen = patchy_screen()
  expect screen.press("").contains("      ╷0 m      ╷10 m     ╷20 m     ╷30 m")
  expect screen.press("").contains(" 0.1L ##########11~~~~~111~~~~~~~~~~·····")
  expect screen.press("").contains(" 0.1R>xxxxxxxxR~~~~~~~~~~~~~~~~~~~~~·····")
  expect screen.press("").contains(" Road ~~~~~~~~~~~~~~~~~~~·····")
}

test "on a shorter screen, lanes share a line" {
  var screen = patchy_screen()
  screen.session.resize((80, 11))
  expect screen.press("").contains(" 0.0 >xxxxxxxxR~~~~~~~~~~~~~~~~~~~~~·····")
}

test "on a short screen, a roller near the edge is still drawn" {
  var screen = patchy_screen()
  screen.session.resize((80, 11))
  io.append_lines("roller", roller_text([fix_at(241s, 8500, 1200)]))
  expect screen.wait(1s).contains(" 0.0 >xxxxxxxxR~")
}

test "the gravel dries on the screen while the logs are silent" {
  var screen = patchy_screen()
  expect screen.wait(21m + 25500ms).contains(" 0.1L ##########11!!!!!111!!!!!~~~~~·····")
  expect screen.wait(5m).contains(" 0.1L>##########11-----111-----!!!!!·····")
  expect screen.press("").contains(" 0.1R xxxxxxxx-----------------!!!!!·····")
}

test "the map follows the roller, unless it has been scrolled" {
  var screen = patchy_screen()
  expect not screen.press(Keystroke.right.text).contains("╷0 m")
  expect screen.press(Keystroke.left.text).contains("╷0 m")
  io.append_lines("roller", roller_text([fix_at(241s, 100_000)]))
  expect not screen.wait(1s).contains("╷100 m")
  expect screen.press("f").contains("╷100 m")
}

test "zooming out stops at the whole road, and doesn't paint over the gap" {
  var screen = patchy_screen()
  expect screen.press("-----").contains(" 0.1L #####1~~~1~~~~~·····")
  expect screen.press("+").contains(" 0.1L ##########11~")
}

test "the next strip is named and marked, until there's nothing damp to roll" {
  var screen = patchy_screen()
  text = screen.press("")
  expect text.contains("Roll next: 0-30 m, 1.0 m right. It starts to dry out in 26 min.")
  expect text.contains("0.1L #") and text.contains("0.1R>x") and text.count("^") == 30
  expect screen.wait(26m + 10500ms)
    .contains("Drying soon: 80 m². Water again: 20 m² within 0-10 m.")
  expect screen.wait(1m).contains("Nothing to roll until the truck has watered.")
}

test "every key is listed in 80 columns" {
  var screen = patchy_screen()
  expect screen.press("").lines()[25]
    == "q quit  n new layer  s save report  ←→ scroll  +- zoom  f follow  g strip  m map"
}

test "g goes to the next strip" {
  var screen = patchy_screen()
  expect not screen.press(Keystroke.right.text.repeat(3)).contains("^")
  expect screen.press("g").count("^") == 30
}

test "s saves a report of the latest logs, and keeps the earlier ones" {
  var screen = patchy_screen()
  expect screen.press("s").contains("Saved records/layer-1-report-1.txt")
  io.append_lines("roller", roller_text(drive(3m, 10, 30, -1000)))
  expect screen.press("s").contains("Saved records/layer-1-report-2.txt")
  expect io.read_text("job/records/layer-1-report-1.txt").contains("done: 20 m²")
  expect io.read_text("job/records/layer-1-report-2.txt").contains("done: 30 m²")
  expect screen.wait(notice_time).contains("q quit")
}

test "a report that can't be saved says so until it's dismissed" {
  var screen = patchy_screen()
  Fs.free_bytes = 0
  expect screen.press("s").contains("Not saved")
  expect screen.wait(1m).contains("Not saved")
  expect screen.press(escape).contains("q quit")
}

test "a new layer begins only after y, with no passes and no water" {
  var screen = patchy_screen()
  expect screen.press("n").contains("Begin layer 2?")
  expect not screen.press(each(escape, "n")).contains("Begin layer 2?")
  expect screen.press("y").contains("Layer 1 · 4%")
  expect screen.press("ny").contains("Layer 2 · 0%")
  expect io.read_text("job/records/layer-1-report-1.txt").contains("done: 20 m²")

  // The truck's run belongs to layer 1, and has only arrived late.
  io.append_lines("truck", truck_text(drive(3m, 0, 30)))
  io.append_lines("roller", roller_text(drive(5m, 0, 5)))
  expect screen.wait(2m).contains(" 0.1L xxxxx·······")
}

test "the layer carries on if its report or the new start can't be saved" {
  var screen = patchy_screen()
  if each(true, false) { Fs.free_bytes = 0 } else { io.make_folders("job/records/layers.json") }
  text = screen.press("ny")
  expect text.contains("No new layer") and text.contains("Layer 1 · 4%")
}

test "a new layer that may not outlast a power cut says so until it's dismissed" {
  var screen = patchy_screen()
  Fs.syncs_before_failure = 3
  expect screen.press("ny").contains("Layer 2 · 0%")
  expect screen.wait(1m).contains("a power cut may undo it")
  expect screen.press(escape).contains("q quit")
}

test "a layer can't begin before the one under it" {
  var screen = patchy_screen()
  _ = screen.press("ny")
  screen.now -= 3m
  text = screen.press("ny")
  expect text.contains("clock is behind") and text.contains("Layer 2")
  expect screen.wait(1m).contains("the layer doesn't begin for 2 min")
}

type MapKey = Keystroke where it is :left | :right | :zoom_in | :zoom_out | :follow | :strip

type Columns = Int where 0 <= it <= 130
type Lines = Int where 0 <= it <= 30

test "any keys work on a screen of any size" (
  columns: Columns,
  lines: Lines,
  strokes: [MapKey; 6],
) {
  run_as_written()
  var screen = patchy_screen()
  screen.session.resize((columns, lines))
  for stroke in strokes { _ = screen.press(stroke.text) }
}
