// A crew works the road a section at a time, from the job's files to the screen and the reports.
import io
import system { FakeDisk }
import ./job { Job }
import ./testing/fixes { at, drive, fix_at }
import ./testing/job_files {
  expect_report, layer_numbers, open_job, roller_run, roller_text, save_job, save_settings,
  save_usual_job, straight_road, truck_text, usual_settings,
}
import ./testing/screen { Screen, expect_on_opening }

with Fs, Disk, FileInfo, FileControl = FakeDisk.new()

fn refusal() -> Text {
  _ = open_job(at(2h)) catch e { return "{e.message}" }
  "it opened"
}

test "it opens on the section that's nearest to the roller" {
  save_usual_job()
  (station, number) = each((-3000, 1), (19_999, 1), (20_000, 2), (40_000, 3), (70_000, 3))
  io.append_lines("roller", roller_text([fix_at(59m, station), fix_at(1m, 0), fix_at(2h, 30_000)]))
  expect_on_opening("", ["Section {number} ("])
}

test "s saves the selected section's report" {
  save_usual_job()
  expect_on_opening("s", ["Saved records/20-40m-layer-1-report-1.txt"])
  expect_report("20-40m-layer-1-report-1.txt", [
    "Coverage report for layer 1, 20-40 m\n",
    "Coverage of 20 m: 25% done\n  done: 20 m²",
    "damp: 60 m²",
    ": 80 counted",
    "short of passes\n  20-40 m\n\n",
  ])
  expect io.read_text("job/records/20-40m-layer-1-report-1.txt")
    .ends_with("over 9)\n  ....11111111....  20-30 m\n  ................  30-40 m\n")
}

test "a layer that was begun without breaks belongs to the whole road" {
  save_usual_job()
  io.make_folders("job/records")
  io.save("job/records/layers.json", `{"starts":["1970-01-01T00:20:00Z","1970-01-01T00:55:00Z"]}`)
  expect open_job(at(1h)).layer.ids == List.filled(60, LayerId { number: 3, start: at(55m) })
  expect_on_opening("", ["Section 2 (20-40 m) · Layer 3 · 0%"])

  save_settings("[]")
  var screen = Screen.new()
  expect screen.press("s").starts_with("Layer 3 · ")
  expect_report("layer-3-report-1.txt", ["for layer 3\n  From 1970-01-01T00:55:00Z"])
}

test "breaks are whole meters that rise along the road" {
  save_usual_job()
  for breaks in ["[0]", "[60]", "[40, 20]", "[20, 20]", "[20.5]", "[-1]", "20", "null", `["20"]`] {
    save_settings(breaks)
    expect refusal().starts_with(`can't use job.json: "section_breaks_m`)
  }

  save_settings("[59]")
  expect open_job(at(1h)).sections[1].rows == Span { from: 59, to: 60 }
}

test "a layer that's begun in a section needs a break at each end" {
  save_usual_job()
  expect_on_opening("ny", ["Section 2 (20-40 m) · Layer 2 · 0%"])
  (breaks, needed) = each(("[]", 20), ("[20]", 40), ("[19, 21, 40]", 20))
  save_settings(breaks)
  expect refusal().contains("\"section_breaks_m\": needs a break at {needed} m")
}

test "[ and ] select a section, and stop at the ends" {
  save_usual_job()
  var screen = Screen.new()
  screen.expect_after("", [
    "Section 2 (20-40 m) · Layer 1 · 25% has 1 pass",
    "Roll next: 20-40 m, 1.0 m left",
  ])
  screen.expect_after(each("[", "[["), [
    "Section 1 (0-20 m) · Layer 1 · 50%",
    "Roll next: 0-20 m, 1.0 m left",
  ])
  screen.expect_after("]]]", [
    "Section 3 (40-60 m) · Layer 1 · 0%",
    "Roll next: 40-43 m, 1.0 m left",
  ])
  expect screen.press("").lines()[23].trim()
    == "q quit  n layer  s save  [] section  ←→ pan  +- zoom  f follow  g strip  m map"
}

test "selecting a section shows its start, and a job with no breaks ignores the keys" {
  save_usual_job()
  has_breaks = each(true, false)
  if not has_breaks { save_settings(none) }
  var screen = Screen.new()
  screen.session.resize((21, 24))
  expect screen.press("[").contains("╷0 m") == has_breaks
  expect screen.press("]]").contains("╷40 m") == has_breaks
  expect not screen.press("f").contains("╷40 m")
  expect screen.press("]").contains("╷40 m") == has_breaks
}

test "a section can be done while the next is being rolled" {
  save_usual_job(settings: Job { ..usual_settings, drum_width_m: 4 })
  expect_on_opening("", ["Layer 1 · 50%", "Roll next: 30-40 m, on center"])
  expect_on_opening("[", ["Layer 1 · 100%", "This layer is done."])
}

// This starts with section 1 selected.
fn Screen.expect_second_run(edit self, report: Int) {
  expect not @press("s").contains("gap")
  expect_report("0-20m-layer-2-report-{report}.txt", [
    "for layer 2, 0-20 m\n  From 1970-01-01T01:00:00Z",
    ": 0 counted, 0 too fast, 160 on dry gravel",
    "roller: read up to 1970-01-01T01:01:30Z, 0 gaps",
  ])
  @expect_after("]s", ["on center · 1 gap"])
  expect_report("20-40m-layer-1-report-{report}.txt", [
    "From the start of the logs",
    ": 160 counted",
    "roller: read up to 1970-01-01T01:01:30Z, 1 gap",
  ])
}

fn begin_first_section_and_roll_again() {
  var screen = Screen.new()
  untouched = copy screen.app.layer.rows[20..]
  screen.expect_after("[n]", ["Section 1 (0-20 m) · Begin layer 2?", "clears this section."])
  screen.expect_after("]y", ["Section 1 (0-20 m) · Layer 2 · 0%", "Nothing to roll"])
  expect_report("0-20m-layer-1-report-1.txt", [": 160 counted"])
  expect screen.app.section().totals.square_meters(:unwatered) == 80.0
  expect screen.app.layer.rows[20..] == untouched

  io.append_lines("roller", roller_text(roller_run(61m)))
  screen.now = at(62m)
  screen.expect_second_run(report: 1)
}

test "a layer begins in the selected section alone, and a restart gives the same" {
  save_usual_job()
  begin_first_section_and_roll_again()
  var restarted = Screen.new(62m)
  _ = restarted.press("[")
  restarted.expect_second_run(report: 2)
}

test "the breaks can change, and each meter keeps its layer and its patches" {
  save_usual_job()
  begin_first_section_and_roll_again()
  before = copy open_job(at(62m)).layer
  (breaks, numbers) = each(("[10, 20, 40]", "[2, 2, 1, 1]"), ("[20]", "[2, 1]"))
  save_settings(breaks)
  reopened = open_job(at(62m))
  expect "{layer_numbers(reopened)}" == numbers
  expect reopened.layer == before
}

test "a break can't be taken from between two layers" {
  save_usual_job()
  expect_on_opening("[n]y", ["Section 1 (0-20 m) · Layer 2"])
  save_settings(each(some("[40]"), some("[]"), none))
  before = copy Fs.files
  expect refusal().contains(`"section_breaks_m": needs a break at 20 m`) and Fs.files == before
}

test "meters that are added at the far end don't join the last section's layer" {
  save_usual_job()
  expect_on_opening("]ny", ["Section 3 (40-60 m) · Layer 2"])
  save_job(straight_road(80.2), breaks: "[20, 40]")
  expect refusal().contains("needs a break at 60 m")

  save_settings("[20, 40, 60]")
  extended = open_job(at(1h))
  expect layer_numbers(extended) == [1, 1, 2, 1]
  expect extended.sections.map(section => section.totals.percent_done()) == [50, 25, 0, 0]
}

test "layers with the same number can only be joined if they have the same start" {
  save_usual_job()
  delay = each(0s, 1ms)
  expect_on_opening("[ny", ["Layer 2"])
  expect_on_opening("ny", ["Layer 2"], elapsed: 1h + delay)
  save_settings("[40]")
  expect refusal().contains(if delay == 0s { "it opened" } else { "needs a break at 20 m" })
}

test "a clock that's behind a section's layer holds up that section alone" {
  save_usual_job()
  expect_on_opening("ny", ["Layer 2"], elapsed: 65m)
  var screen = Screen.new()
  screen.expect_after("ny", ["doesn't begin for 5 min", "clock is behind", "Layer 2"])
  screen.expect_after("[", ["Roll next: 0-20 m"])
  screen.expect_after("ny", ["Section 1 (0-20 m) · Layer 2"])
}

test "of several sections that are drying, the first to dry is named, and on a tie the lowest" {
  save_usual_job()
  io.save("truck", truck_text(drive(33m, 61, -1)))
  var sections = copy open_job(at(1h)).sections
  expect [0, 1, 2].filter_map(selected => drying_elsewhere(sections, selected)) == [2, 2, 1]
  sections[1].next_strip = sections[2].next_strip
  expect drying_elsewhere(sections, 0) == 1
}
