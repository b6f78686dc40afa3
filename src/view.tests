// A Session runs the view with no terminal.
import io
import system { FakeDisk }
import vectors { vec2 }
import extra/tui { Frame }
import ./app { Paths }
import ./testing/fixes { at, drive, fix_at }
import ./testing/job_files { job_json, road_csv, road_text, roller_text, truck_text }

with Fs, Disk, FileInfo, FileControl = FakeDisk.new()

type Screen { app: App, session: ui.Session, now: Moment }

// The first 30 m are watered. The roller has done the left of the first 10 m, and been once over
// the next 10, with a gap in its log. Then it raced up the right.
fn Screen.new(elapsed: Duration = 4m, center_line: Str = road_csv) -> Screen {
  io.make_folders("job")
  io.save("job/job.json", job_json)
  io.save("job/road.csv", center_line)
  io.save("truck", truck_text(drive(0s, 0, 30)))
  left = drive(60s, 0, 12, -1000) + drive(77s, 17, 20, -1000) + drive(2m, 10, 0, -1000)
  io.save("roller", roller_text(left + [fix_at(238s, 0, 1000), fix_at(240s, 8000, 1000)]))
  paths = Paths { job: "job", truck_log: "truck", roller_log: "roller" }
  Screen { app: App.open(paths, at(elapsed)), session: ui.Session.new((80, 26)), now: at(elapsed) }
}

fn Screen.frame(edit self) -> Frame {
  @session.render((edit provider) => with ui.View = edit provider { show(edit @app, @now) })
}

fn Screen.press(edit self, keys: Str) -> Text {
  @session.send_keys(keys)
  @frame().text()
}

fn Screen.wait(edit self, period: Duration) -> Text {
  _ = @frame()
  @now += period
  @session.advance(period)
  @frame().text()
}

test "the screen says where each machine is, and follows its log" {
  var screen = Screen.new()
  expect screen.press("").contains("4% has 2 passes")
  expect screen.press("").contains("R Roller  at 8.0 m, 1.0 m right · 3 gaps")
  expect screen.press("").contains("W Water   silent for 3 min · at 30.0 m, on center")
  io.append_lines("truck", "static\n" + truck_text([fix_at(241s, 50_000)]))
  expect screen.wait(1s).contains("W Water   at 50.0 m, on center · spraying · 1 gap · 1 bad line")
  io.append_lines("truck", truck_text([fix_at(242s, 50_000)]).replace(",1\n", ",0\n"))
  expect screen.wait(1s).contains("on center · spray off")
}

test "the screen gives the eased station of a roller inside a corner" {
  corner = [vec2(0.0, 0.0), vec2(0.0, 20.0), vec2(20.2, 20.0)]
  var screen = Screen.new(center_line: road_text(corner))
  io.append_lines("roller", roller_text([fix_at(241s, 17_500, 2000)]))
  expect screen.wait(1s).contains("R Roller  at 18.7 m, 2.0 m right")
}

test "a log that's missing or ahead of the clock is pointed out, and the map is kept" {
  var screen = Screen.new()
  io.remove("roller")
  io.append_lines("truck", truck_text([fix_at(65m, 0)]))
  text = screen.wait(1s)
  expect text.contains("can't read roller: no such file") and text.contains("4% has")
  expect text.contains("log is 60 min ahead of this clock")
}

const escape = "\x1b"
const left_arrow = "\x1b[D"
const right_arrow = "\x1b[C"

test "the map shows passes, the gap, the fast run and the roller" {
  var screen = Screen.new()
  expect screen.press("").contains("      ╷0 m      ╷10 m     ╷20 m     ╷30 m")
  expect screen.press("").contains(" 0.1L ##########11~~~~~111~~~~~~~~~~·····")
  expect screen.press("").contains(" 0.1R>xxxxxxxxR~~~~~~~~~~~~~~~~~~~~~·····")
  expect screen.press("").contains(" Road ~~~~~~~~~~~~~~~~~~~·····")
}

test "on a shorter screen, lanes share a line" {
  var screen = Screen.new()
  screen.session.resize((80, 11))
  expect screen.press("").contains(" 0.0 >xxxxxxxxR~~~~~~~~~~~~~~~~~~~~~·····")
}

test "on a short screen, a roller near the edge is still drawn" {
  var screen = Screen.new()
  screen.session.resize((80, 11))
  io.append_lines("roller", roller_text([fix_at(241s, 8500, 1200)]))
  expect screen.wait(1s).contains(" 0.0 >xxxxxxxxR~")
}

test "the gravel dries on the screen while the logs are silent" {
  var screen = Screen.new()
  expect screen.wait(21m + 25500ms).contains(" 0.1L ##########11!!!!!111!!!!!~~~~~·····")
  expect screen.wait(5m).contains(" 0.1L>##########11-----111-----!!!!!·····")
  expect screen.press("").contains(" 0.1R xxxxxxxx-----------------!!!!!·····")
}

test "the map follows the roller, unless it has been scrolled" {
  var screen = Screen.new()
  expect not screen.press(right_arrow).contains("╷0 m")
  expect screen.press(left_arrow).contains("╷0 m")
  io.append_lines("roller", roller_text([fix_at(241s, 100_000)]))
  expect not screen.wait(1s).contains("╷100 m")
  expect screen.press("f").contains("╷100 m")
}

test "zooming out stops at the whole road, and doesn't paint over the gap" {
  var screen = Screen.new()
  expect screen.press("-----").contains(" 0.1L #####1~~~1~~~~~·····")
  expect screen.press("+").contains(" 0.1L ##########11~")
}

test "the next strip is named and marked, until there's nothing damp to roll" {
  var screen = Screen.new()
  text = screen.press("")
  expect text.contains("Roll next: 0-30 m, 1.0 m right. It starts to dry out in 26 min.")
  expect text.contains("0.1L #") and text.contains("0.1R>x") and text.count("^") == 30
  expect screen.wait(26m + 10500ms)
    .contains("Drying soon: 80 m². Water again: 20 m² within 0-10 m.")
  expect screen.wait(1m).contains("Nothing to roll until the truck has watered.")
}

test "every key is listed in 80 columns" {
  var screen = Screen.new()
  expect screen.press("").lines()[25]
    == "q quit  n new layer  s save report  ←→ scroll  +- zoom  f follow  g strip  m map"
}

test "g goes to the next strip" {
  var screen = Screen.new()
  expect not screen.press(right_arrow.repeat(3)).contains("^")
  expect screen.press("g").count("^") == 30
}

test "s saves a report of the latest logs, and keeps the earlier ones" {
  var screen = Screen.new()
  expect screen.press("s").contains("Saved records/layer-1-report-1.txt")
  io.append_lines("roller", roller_text(drive(3m, 10, 30, -1000)))
  expect screen.press("s").contains("Saved records/layer-1-report-2.txt")
  expect io.read_text("job/records/layer-1-report-1.txt").contains("done: 20 m²")
  expect io.read_text("job/records/layer-1-report-2.txt").contains("done: 30 m²")
  expect screen.wait(notice_time).contains("q quit")
}

test "a report that can't be saved says so until it's dismissed" {
  var screen = Screen.new()
  Fs.free_bytes = 0
  expect screen.press("s").contains("Not saved")
  expect screen.wait(1m).contains("Not saved")
  expect screen.press(escape).contains("q quit")
}

test "a new layer begins only after y, with no passes and no water" {
  var screen = Screen.new()
  expect screen.press("n").contains("Begin layer 2?")
  expect not screen.press(each(escape, "n")).contains("Begin layer 2?")
  expect screen.press("y").contains("Layer 1 · 4%")
  expect screen.press("ny").contains("Layer 2 · 0%")
  expect io.read_text("job/records/layer-1-report-1.txt").contains("done: 20 m²")

  // The truck's run belongs to layer 1, and has only arrived late.
  io.append_lines("truck", truck_text(drive(3m, 0, 30)))
  io.append_lines("roller", roller_text(drive(5m, 0, 5)))
  expect screen.wait(2m).contains(" 0.1L xxxxx·······")
}

test "the layer carries on if its report or the new start can't be saved" {
  var screen = Screen.new()
  if each(true, false) { Fs.free_bytes = 0 } else { io.make_folders("job/records/layers.json") }
  text = screen.press("ny")
  expect text.contains("No new layer") and text.contains("Layer 1 · 4%")
}

test "a new layer that may not outlast a power cut says so until it's dismissed" {
  var screen = Screen.new()
  Fs.syncs_before_failure = 3
  expect screen.press("ny").contains("Layer 2 · 0%")
  expect screen.wait(1m).contains("a power cut may undo it")
  expect screen.press(escape).contains("q quit")
}

test "a layer can't begin before the one under it" {
  var screen = Screen.new()
  _ = screen.press("ny")
  screen.now -= 3m
  text = screen.press("ny")
  expect text.contains("clock is behind") and text.contains("Layer 2")
  expect screen.wait(1m).contains("the layer doesn't begin for 2 min")
}

table Keystroke | text: Str {
  left          | left_arrow
  right         | right_arrow
  zoom_in       | "+"
  zoom_out      | "-"
  follow        | "f"
  strip         | "g"
}

type Columns = Int where 0 <= it <= 130
type Lines = Int where 0 <= it <= 30

test "any keys work on a screen of any size" (
  columns: Columns,
  lines: Lines,
  strokes: [Keystroke; 6],
) {
  run_as_written()
  var screen = Screen.new()
  screen.session.resize((columns, lines))
  for stroke in strokes { _ = screen.press(stroke.text) }
}
