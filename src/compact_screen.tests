// A crew switches between the full screen and the compact one, on a small display.
import io
import system { FakeDisk }
import ./app { Notice }
import ./camera { Camera }
import ./job { Job }
import ./layer { Layer }
import ./testing/job_files { save_usual_job, usual_settings }
import ./testing/screen { Keystroke, Screen, lines_on_opening }

with Fs, Disk, FileInfo, FileControl = FakeDisk.new()

fn with_silent_logs(heading: Str) -> Text {
  heading + "Check both logs.".pad_start(80 - heading.char_count())
}

test "m gives the map all but two lines, and then goes back" {
  save_usual_job()
  tall = lines_on_opening("", lines: 20)
  var screen = Screen.new(lines: 13)
  full = screen.lines_after("")
  expect full[12].starts_with("q quit") and full[12].ends_with("m map")

  compact = screen.lines_after("m")
  expect compact[0] == with_silent_logs("Section 2 (20-40 m) · Layer 1 · 25% has 1 pass")
  expect compact[1] == "Roll next: 20-40 m, 1.0 m left. It starts to dry out in 20 min."
  expect compact[2..] == tall[3..14]
  expect compact[4].starts_with(" 1.8L") and compact[11].starts_with(" 1.8R")
  expect compact[12] == " ".repeat(26) + "^".repeat(20)
  expect screen.lines_after("m") == full
}

fn switch_resize_and_quit() {
  tall = lines_on_opening("", lines: 18)
  var screen = Screen.new(lines: 12)
  compact = screen.lines_after("m")
  expect compact[0] == with_silent_logs("Layer 1 · 25% has 1 pass")
  expect compact[1].starts_with("Roll next: 0-43 m, 1.0 m left.")
  expect compact[2..] == tall[3..13]

  screen.session.resize((80, 24))
  resized = screen.lines_after("")
  expect resized[..3] == compact[..3]
  expect resized[3].starts_with(" 1.9L") and resized[18].starts_with(" 1.9R")
  expect resized[19] == compact[11] and resized[20..].all(line => line.is_empty())
  _ = screen.press("q")
  expect screen.session.has_quit()
}

test "the choice outlasts a resize, but not a restart" {
  save_usual_job(breaks: none)
  full = lines_on_opening("", lines: 12)
  switch_resize_and_quit()
  expect lines_on_opening("", lines: 12) == full and full[11].starts_with("q quit")
}

test "a section that's selected on the compact screen stays selected" {
  save_usual_job(settings: Job { ..usual_settings, drum_width_m: 4 })
  var screen = Screen.new(lines: 13)
  heading = "Section 1 (0-20 m) · Layer 1 · 100% has 1 pass"
  expect screen.press("m[").starts_with("{with_silent_logs(heading)}\nThis layer is done.\n")
  screen.expect_after("m", [heading, "q quit"])
}

test "m does nothing while the question about a new layer is open" {
  save_usual_job()
  var screen = Screen.new(lines: 13)
  screen.expect_after("nmn", ["q quit"])
  before = screen.lines_after("m")
  after = screen.lines_after("nmy")
  expect after[0] == with_silent_logs("Section 2 (20-40 m) · Layer 2 · 0% has 1 pass")
  expect after[1] == "Nothing to roll until the truck has watered."
  for y in 4..12 {
    (cells, old_cells) = (after[y][6..].char_list(), before[y][6..].char_list())
    expect cells[20..40].all(cell => cell == '·')
    expect cells[..20] == old_cells[..20] and cells[40..] == old_cells[40..]
  }
}

type WorkKey = Keystroke where it is not :switch | :confirm | :down | :page_down

type Event = press(WorkKey) | pause | fill_disk
data Step { switches_first: Bool, event: Event }
type Columns = Int where 0 <= it <= 90
type Lines = Int where 0 <= it <= 20

data Outcome {
  layer: Layer,
  selected: Size,
  camera: Camera,
  notice: Notice?,
  is_confirming_layer: Bool,
  records: List<(Text, Text)>,
}

// Works a fresh job, and returns how things stand after each step.
fn outcomes(steps: [Step], columns: Columns, lines: Lines) -> List<Outcome> {
  free_bytes = Fs.free_bytes
  io.remove_tree("job")
  save_usual_job()
  var screen = Screen.new(columns: columns, lines: lines)
  _ = screen.press("")  // The first frame starts the timer that refreshes the map.
  found = steps.map(step => {
    if step.switches_first { _ = screen.press("m") }
    match step.event {
      :press(key) => _ = screen.press(key.text)
      :pause => _ = screen.wait(3s)
      :fill_disk => Fs.free_bytes = 0
    }

    Outcome {
      layer: screen.app.layer,
      selected: screen.app.selected,
      camera: screen.app.camera,
      notice: screen.app.notice,
      is_confirming_layer: screen.app.is_confirming_layer,
      records: io.list_names("job/records").map(name => (name, io.read_text("job/records/{name}"))),
    }
  })

  Fs.free_bytes = free_bytes
  found
}

test "a job goes the same way whether or not the screen is switched" (
  steps: [Step; 10],
  columns: Columns,
  lines: Lines,
) {
  run_as_written()  // A fault in just one of the two runs would rightly make them differ.
  unswitched = steps.map(step => Step { ..step, switches_first: false })
  expect outcomes(steps, columns, lines) == outcomes(unswitched, columns, lines)
}
