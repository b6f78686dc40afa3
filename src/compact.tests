// A crew switches between the full screen and the compact one, on a small display.
import io
import system { FakeDisk }
import ./app { Notice }
import ./camera { Camera }
import ./job { Job }
import ./layer { Layer }
import ./testing/fixes { fix_at }
import ./testing/job_files {
  expect_report, roller_text, save_settings, save_usual_job, truck_text, usual_settings,
}
import ./testing/screen { Keystroke, Screen, escape, lines_of, lines_on_opening }

with Fs, Disk, FileInfo, FileControl = FakeDisk.new()

fn with_silent_logs(heading: Str) -> Text {
  heading + "Check both logs.".pad_start(80 - heading.char_count())
}

test "m gives the map all but two lines, and then goes back" {
  save_usual_job()
  tall = lines_on_opening("", lines: 20)
  var screen = Screen.new(lines: 13)
  full = screen.lines_after("")
  expect full[12].starts_with("q quit") and full[12].ends_with("m map")

  compact = screen.lines_after("m")
  expect compact[0] == with_silent_logs("Section 2 (20-40 m) · Layer 1 · 25% has 1 pass")
  expect compact[1] == "Roll next: 20-40 m, 1.0 m left. It starts to dry out in 20 min."
  expect compact[2..] == tall[3..14]
  expect compact[4].starts_with(" 1.8L") and compact[11].starts_with(" 1.8R")
  expect compact[12] == " ".repeat(26) + "^".repeat(20)
  expect screen.lines_after("m") == full
}

fn switch_resize_and_quit() {
  tall = lines_on_opening("", lines: 18)
  var screen = Screen.new(lines: 12)
  compact = screen.lines_after("m")
  expect compact[0] == with_silent_logs("Layer 1 · 25% has 1 pass")
  expect compact[1].starts_with("Roll next: 0-43 m, 1.0 m left.")
  expect compact[2..] == tall[3..13]

  screen.session.resize((80, 24))
  resized = screen.lines_after("")
  expect resized[..3] == compact[..3]
  expect resized[3].starts_with(" 1.9L") and resized[18].starts_with(" 1.9R")
  expect resized[19] == compact[11] and resized[20..].all(line => line.is_empty())
  _ = screen.press("q")
  expect screen.session.has_quit()
}

test "the choice outlasts a resize, but not a restart" {
  save_usual_job(breaks: none)
  full = lines_on_opening("", lines: 12)
  switch_resize_and_quit()
  expect lines_on_opening("", lines: 12) == full and full[11].starts_with("q quit")
}

test "a section that's selected on the compact screen stays selected" {
  save_usual_job(settings: Job { ..usual_settings, drum_width_m: 4 })
  var screen = Screen.new(lines: 13)
  heading = "Section 1 (0-20 m) · Layer 1 · 100% has 1 pass"
  expect screen.press("m[").starts_with("{with_silent_logs(heading)}\nThis layer is done.\n")
  screen.expect_after("m", [heading, "q quit"])
}

test "a notice covers the last line for 5 s, however often the screen is switched" {
  save_usual_job()
  var screen = Screen.new(lines: 13)
  before = screen.lines_after("m")
  saved = screen.lines_after("s")
  expect saved[..12] == before[..12] and saved[12] == "Saved records/20-40m-layer-1-report-1.txt"
  expect_report("20-40m-layer-1-report-1.txt", [": 80 counted"])

  expect lines_of(screen.wait(4999ms)) == saved
  if each(false, true) {
    screen.expect_after("m", ["R Roller", "Saved"])
    expect screen.lines_after("m") == saved
  }

  expect lines_of(screen.wait(1ms)) == before and before[12].count("^") == 20
}

test "m does nothing while the question about a new layer is open" {
  save_usual_job()
  var screen = Screen.new(lines: 13)
  screen.expect_after("nmn", ["q quit"])
  before = screen.lines_after("m")
  after = screen.lines_after("nmy")
  expect after[0] == with_silent_logs("Section 2 (20-40 m) · Layer 2 · 0% has 1 pass")
  expect after[1] == "Nothing to roll until the truck has watered."
  for y in 4..12 {
    (cells, old_cells) = (after[y][6..].char_list(), before[y][6..].char_list())
    expect cells[20..40].all(cell => cell == '·')
    expect cells[..20] == old_cells[..20] and cells[40..] == old_cells[40..]
  }
}

const not_saved =
  "Not saved: \"job/records/20-40m-layer-1-report-1.txt\": the disk is full (Esc to dismiss)"

fn ends_in_failure(lines: [Text]) -> Bool { lines.last_items(2).join(" ") == not_saved }

test "a failure stays on either screen until it's dismissed" {
  save_usual_job()
  var screen = Screen.new(lines: 13)
  before = screen.lines_after("m")
  Fs.free_bytes = 0
  expect ends_in_failure(screen.lines_after("s"))
  expect ends_in_failure(lines_of(screen.wait(1m)))
  expect ends_in_failure(screen.lines_after("m"))
  expect ends_in_failure(screen.lines_after("m"))

  // The first Esc only closes the question.
  expect ends_in_failure(screen.lines_after("n{escape}"))
  expect screen.lines_after(escape) == before.map(line => line.replace("20 min", "19 min"))
}

fn top_lines(keys: Str, columns: Int) -> List<Text> { lines_on_opening(keys, columns, 13)[..2] }

test "the two lines say what's drying, in as many words as fit" {
  save_usual_job(watered_ago: 27m)
  report_from_both(1h)
  expect top_lines("m", 81) == [
    "Section 2 (20-40 m) · Layer 1 · 25% has 1 pass               Section 1 is drying.",
    "Roll next: 20-40 m, 1.0 m left. It starts to dry out in 3 min.            Drying.",
  ]
  expect top_lines("m", 82)[1].ends_with("in 3 min. Drying soon: 60 m².")
  expect top_lines("m", 67)[0].ends_with("has 1 pass Section 1 is drying.")
  expect top_lines("m", 66) == [
    "Section 2 (20-40 m) · Layer 1 · 25% has 1 pass   Drying elsewhere.",
    "Roll next: 20-40 m, 1.0 m left. It starts to dry out in 3… Drying.",
  ]
  expect top_lines("m", 40)
    == ["Section 2 (20-40 m) ·… Drying elsewhere.", "Roll next: 20-40 m, 1.0 m left.… Drying."]
}

test "the question about a new layer doesn't hide what's drying" {
  save_usual_job(watered_ago: 27m)
  (breaks, words) = each(("[]", "Drying soon: 112 m²."), ("[20, 50]", "Section 1 is drying."))
  save_settings(breaks)
  var screen = Screen.new(lines: each(6..14))
  screen.expect_after("m]n", ["Begin layer 2?", words])
}

test "the question shows its keys below both warnings" {
  save_usual_job(watered_ago: 27m)
  var screen = Screen.new(lines: 10)
  screen.expect_after("mn", ["│ Section 1 is drying.", "│ Drying soon: 60 m².", "y begin"])
}

test "on a tiny screen, a failure shows and leaves the drying warnings in view" {
  save_usual_job(watered_ago: 27m)
  (keys, text_lines) = each(("", 3), ("m", 2))
  var screen = Screen.new(columns: each(30, 80), lines: text_lines + each(1..9))
  above = screen.lines_after(keys)[..text_lines]
  expect above.join(" ").count("rying") == 2
  Fs.free_bytes = 0
  lines = screen.lines_after("s")
  expect lines[..text_lines] == above and lines.count(line => line.starts_with("Not saved")) == 1
}

type WorkKey = Keystroke where it is not :switch | :confirm | :down | :page_down

type Event = press(WorkKey) | pause | fill_disk
data Step { switches_first: Bool, event: Event }
type Columns = Int where 0 <= it <= 90
type Lines = Int where 0 <= it <= 20

data Outcome {
  layer: Layer,
  selected: Size,
  camera: Camera,
  notice: Notice?,
  is_confirming_layer: Bool,
  records: List<(Text, Text)>,
}

// Works a fresh job, and returns how things stand after each step.
fn outcomes(steps: [Step], columns: Columns, lines: Lines) -> List<Outcome> {
  free_bytes = Fs.free_bytes
  io.remove_tree("job")
  save_usual_job()
  var screen = Screen.new(columns: columns, lines: lines)
  _ = screen.press("")  // The first frame starts the timer that refreshes the map.
  found = steps.map(step => {
    if step.switches_first { _ = screen.press("m") }
    match step.event {
      :press(key) => _ = screen.press(key.text)
      :pause => _ = screen.wait(3s)
      :fill_disk => Fs.free_bytes = 0
    }

    Outcome {
      layer: screen.app.layer,
      selected: screen.app.selected,
      camera: screen.app.camera,
      notice: screen.app.notice,
      is_confirming_layer: screen.app.is_confirming_layer,
      records: io.list_names("job/records").map(name => (name, io.read_text("job/records/{name}"))),
    }
  })

  Fs.free_bytes = free_bytes
  found
}

test "a job goes the same way whether or not the screen is switched" (
  steps: [Step; 10],
  columns: Columns,
  lines: Lines,
) {
  run_as_written()  // A fault in just one of the two runs would rightly make them differ.
  unswitched = steps.map(step => Step { ..step, switches_first: false })
  expect outcomes(steps, columns, lines) == outcomes(unswitched, columns, lines)
}

fn report_from_both(elapsed: Duration) {
  io.append_lines("truck", truck_text([fix_at(elapsed, 43_500)]))
  io.append_lines("roller", roller_text([fix_at(elapsed, 30_500)]))
}

test "the first line says which log to check, and the map doesn't move" {
  save_usual_job(breaks: none)
  var screen = Screen.new(lines: 13)
  heading = "Layer 1 · 25% has 1 pass"
  silent = screen.lines_after("m")
  expect silent[0].starts_with(heading) and silent[0].ends_with(" Check both logs.")

  report_from_both(1h)
  live = lines_of(screen.wait(1s))
  expect live[0] == heading

  machine = each("roller", "truck")
  if machine == "roller" {
    io.remove("roller")
  } else {
    io.append_lines("truck", truck_text([fix_at(61m, 43_500)]))
  }

  broken = lines_of(screen.wait(1s))
  expect broken[0].starts_with(heading) and broken[0].ends_with(" Check {machine} log.")
  for lines in [silent, live, broken] { expect lines[2].contains("╷0 m") }
}

test "the warning about logs is shortened before the heading is cut, and gives way to drying" {
  save_usual_job(watered_ago: 26m)
  heading = "Section 2 (20-40 m) · Layer 1 · 25% has 1 pass"
  expect top_lines("m", 84)[0] == "{heading} Check both logs. Section 1 is drying."
  expect top_lines("m", 80)[0] == "{heading}  Check logs. Section 1 is drying."
  expect top_lines("m", 76)[0] == "{heading} Check logs. Drying elsewhere."
  expect top_lines("m", 40)[0] == "Section 2… Check logs. Drying elsewhere."
  expect top_lines("m", each(29, 30))[0].trim() == "Check logs. Drying elsewhere."
  expect top_lines("m", 28)[0] == "Section 2… Drying elsewhere."
}
