// Whatever else is on a screen, and however small it is, the crew sees its warnings.
import io
import random
import system { FakeDisk }
import ./sweep { Machine }
import ./testing/fixes { drive, fix_at }
import ./testing/job_files {
  Breaks, roller_text, save_job, save_usual_job, straight_road, truck_text,
}
import ./testing/plain_rating
import ./testing/random_jobs { one_of, random_ends, random_work }
import ./testing/screen {
  Keystroke, Screen, expect_on_opening, lines_of, lines_on_opening, says_drying, screen_of,
}

with Fs, Disk, FileInfo, FileControl = FakeDisk.new()

type Columns = Int where 30 <= it <= 90
type Lines = Int where 6 <= it <= 16
type Seconds = Int where -5 <= it <= 12

type Log = missing | empty | bad_line | reports(from_now: [Seconds; 2])

fn change_log(machine: Machine, log: Log) {
  path: Path = "./{machine.name}"
  match log {
    :missing => io.remove(path)
    :empty => io.save(path, "")
    :bad_line => io.save(path, "static\n")
    :reports(from_now) => {
      fixes = from_now.map(seconds => fix_at(1h + 1s * seconds, 30_500))
      io.append_lines(path, if machine is :truck { truck_text(fixes) } else { roller_text(fixes) })
    }
  }
}

fn report_from_both(elapsed: Duration) {
  io.append_lines("truck", truck_text([fix_at(elapsed, 43_500)]))
  io.append_lines("roller", roller_text([fix_at(elapsed, 30_500)]))
}

fn top_lines(keys: Str, columns: Int) -> List<Text> { lines_on_opening(keys, columns, 13)[..2] }

// Drying ground

test "the warnings are the selected section's, and name another that's drying" {
  save_usual_job(watered_ago: 27m)
  io.save("roller", "")
  expect_on_opening("", ["Section 1 (0-20 m)", "\nSection 2 is drying. Drying soon: 80 m²."])
  expect_on_opening("]]", ["\nSection 1 is drying. Drying soon: 12 m²."])
  var later = Screen.new(73m)
  expect later.press("]]").lines()[2].trim() == "Water again: 12 m² within 40-43 m."
}

test "warnings that are too long for a line aren't cut off" {
  save_usual_job()
  save_job(straight_road(221.1), breaks: "[100]")
  io.save("truck", truck_text(drive(10m, 120, 141, 250) + drive(33m, 90, 119, 250)))
  var screen = Screen.new()
  lines = screen.press("]").lines().map(line => "{line.trim()}")
  expect lines[2] == "Section 1 is drying. Drying soon: 71.25 m²."
  expect lines[3] == "Water again: 78.75 m² within 120-141 m."
  screen.session.resize((83, 24))
  expect screen.press("").lines()[2] == "{lines[2]} {lines[3]}"
}

test "the two lines say what's drying, in as many words as fit" {
  save_usual_job(watered_ago: 27m)
  report_from_both(1h)
  expect top_lines("m", 81) == [
    "Section 2 (20-40 m) · Layer 1 · 25% has 1 pass               Section 1 is drying.",
    "Roll next: 20-40 m, 1.0 m left. It starts to dry out in 3 min.            Drying.",
  ]
  expect top_lines("m", 82)[1].ends_with("in 3 min. Drying soon: 60 m².")
  expect top_lines("m", 67)[0].ends_with("has 1 pass Section 1 is drying.")
  expect top_lines("m", 66) == [
    "Section 2 (20-40 m) · Layer 1 · 25% has 1 pass   Drying elsewhere.",
    "Roll next: 20-40 m, 1.0 m left. It starts to dry out in 3… Drying.",
  ]
  expect top_lines("m", 40)
    == ["Section 2 (20-40 m) ·… Drying elsewhere.", "Roll next: 20-40 m, 1.0 m left.… Drying."]
}

test "whichever section is selected, the screen says what's drying" (seed: u32) {
  run_as_written()
  var rng = random.new(seed)
  work = random_work(edit rng)
  ends = random_ends(edit rng, work.meters)
  var screen = screen_of(work, ends[1..ends.size - 1])
  full = screen.lines_after(one_of(edit rng, ["", "[", "]", "[[", "]]"]))
  app = screen.app

  // When each drying patch dries out, and its section's number.
  var drying = List<(Moment, Int)>()
  for row, patches in app.layer.rows {
    for patch in patches {
      if plain_rating.condition(patch, app.layer) is not :drying { continue }
      until = patch.spells.map(spell => spell.until).max() else panic("it was watered")
      drying.push((until, ends.count(end => end <= row)))
    }
  }

  var expected = ""
  if drying.filter(patch => patch.1 != app.selected + 1).min() is some((_, number)) {
    expected.add("Section {number} is drying. ")
  }

  own = drying.count(patch => patch.1 == app.selected + 1)
  if own > 0 { expected.add("Drying soon: {F64(own) / 4.0} m².") }
  expect full[2].cut_text("Water again").0.trim() == expected.trim()

  // The compact screen has a warning at the end of each of its two lines.
  compact = screen.press("m")
  (first, second) = (compact.lines()[0], compact.lines()[1])
  heading = full[0].cut_text("  ").0
  named = expected.cut_text("Drying soon").0.trim()
  is_crowded = first.contains("Check") and "{heading} Check logs. {named}".char_count() > 80
  elsewhere = if is_crowded { "Drying elsewhere." } else { named }
  expect first.starts_with(heading)
  expect first.ends_with(elsewhere) and first.contains("rying") == not elsewhere.is_empty()
  expect second.starts_with(full[1])
  words = second[full[1].size..].trim()
  expect if own > 0 {
    words == "Drying." or words == "Drying soon: {F64(own) / 4.0} m²."
  } else {
    words.is_empty()
  }
}

type CoveringKey = Keystroke
  where it is :switch | :previous | :next | :save | :ask | :confirm | :dismiss | :down | :page_down

test "from 30 columns by 6 lines up, nothing hides that ground is drying" (
  strokes: [CoveringKey; 8],
  breaks: Breaks,
  roller: Log,
  is_disk_full: Bool,
  columns: Columns,
  lines: Lines,
) {
  run_as_written()
  save_usual_job(breaks: breaks.json, watered_ago: 26m)
  change_log(:roller, roller)
  var screen = Screen.new()
  screen.session.resize((columns, lines))
  if is_disk_full { Fs.free_bytes = 0 }
  for stroke in strokes {
    text = screen.press(stroke.text)
    expect says_drying(text) == screen.app.sections.any(section => section.dries_at() is not none)
  }
}

// Logs to check

test "the first line says which log to check, and the map doesn't move" {
  save_usual_job(breaks: none)
  var screen = Screen.new(lines: 13)
  heading = "Layer 1 · 25% has 1 pass"
  silent = screen.lines_after("m")
  expect silent[0].starts_with(heading) and silent[0].ends_with(" Check both logs.")

  report_from_both(1h)
  live = lines_of(screen.wait(1s))
  expect live[0] == heading

  machine = each("roller", "truck")
  if machine == "roller" {
    io.remove("roller")
  } else {
    io.append_lines("truck", truck_text([fix_at(61m, 43_500)]))
  }

  broken = lines_of(screen.wait(1s))
  expect broken[0].starts_with(heading) and broken[0].ends_with(" Check {machine} log.")
  for lines in [silent, live, broken] { expect lines[2].contains("╷0 m") }
}

test "the warning about logs is shortened before the heading is cut, and gives way to drying" {
  save_usual_job(watered_ago: 26m)
  heading = "Section 2 (20-40 m) · Layer 1 · 25% has 1 pass"
  expect top_lines("m", 84)[0] == "{heading} Check both logs. Section 1 is drying."
  expect top_lines("m", 80)[0] == "{heading}  Check logs. Section 1 is drying."
  expect top_lines("m", 76)[0] == "{heading} Check logs. Drying elsewhere."
  expect top_lines("m", 40)[0] == "Section 2… Check logs. Drying elsewhere."
  expect top_lines("m", each(29, 30))[0].trim() == "Check logs. Drying elsewhere."
  expect top_lines("m", 28)[0] == "Section 2… Drying elsewhere."
}

test "an emptied log loses its passes at a restart, and only the full screen says that it's empty" {
  save_usual_job(breaks: none)
  var screen = Screen.new()
  io.open_to_write("roller").resize(0)
  expect screen.wait(1s).starts_with("Layer 1 · 25% has 1 pass")
  _ = take screen

  var restarted = Screen.new(61m)
  restarted.expect_after("", ["Layer 1 · 0% has 1 pass", "R Roller  no reports yet"])
  restarted.expect_after("m", ["Check truck log."])
  for second in 1..=5 {
    io.append_lines("truck", truck_text([fix_at(61m + 1s * second, 43_500)]))
    expect restarted.wait(1s).lines()[0] == "Layer 1 · 0% has 1 pass"
  }
}

fn is_called_broken(full_screen: Str, machine: Str) -> Bool {
  full_screen.lines().any(line => {
    line.starts_with(machine) and ["can't read", "silent", "ahead"].any(word => line.contains(word))
  })
}

test "the compact screen warns of just the logs that the full one does" (
  roller: Log,
  truck: Log,
  breaks: Breaks,
  is_drying: Bool,
  columns: Columns,
  lines: Lines,
) {
  run_as_written()
  save_usual_job(breaks: breaks.json, watered_ago: if is_drying { 26m } else { 10m })
  change_log(:roller, roller)
  change_log(:truck, truck)
  var screen = Screen.new()
  full = screen.press("")
  expected: Str? = match (is_called_broken(full, "R Roller"), is_called_broken(full, "W Water")) {
    (true, true) => "Check both logs."
    (true, false) => "Check roller log."
    (false, true) => "Check truck log."
    (false, false) => none
  }

  screen.session.resize((columns, lines))
  compact = screen.press("m")
  first = compact.lines()[0]
  if expected is some(words) {
    expect first.contains(words) or (columns < 85 and first.contains("Check logs."))
  } else {
    expect not compact.contains("Check")
  }

  expect first.contains("rying") == full.contains("is drying.")
}
