// Whatever else is on a screen, and however small it is, the crew sees its warnings.
import io
import system { FakeDisk }
import ./sweep { Machine }
import ./testing/fixes as helpers { fix_at }
import ./testing/job_files { roller_run, roller_text, save_settings, save_usual_job, truck_text }
import ./testing/screen { Keystroke, Screen, escape }

with Fs, Disk, FileInfo, FileControl = FakeDisk.new()

type Columns = Int where 30 <= it <= 90
type Lines = Int where 6 <= it <= 16
type Seconds = Int where -5 <= it <= 12

table Breaks | json: Str {
  unbroken   | "[]"
  one        | "[50]"
  two        | "[20, 40]"
}

type Log = missing | empty | bad_line | reports(from_now: [Seconds; 2])

fn change_log(machine: Machine, log: Log) {
  path: Path = "./{machine.name}"
  match log {
    :missing => io.remove(path)
    :empty => io.save(path, "")
    :bad_line => io.save(path, "static\n")
    :reports(from_now) => {
      fixes = from_now.map(seconds => fix_at(1h + 1s * seconds, 30_500))
      io.append_lines(path, if machine is :truck { truck_text(fixes) } else { roller_text(fixes) })
    }
  }
}

fn is_called_broken(full_screen: Str, machine: Str) -> Bool {
  full_screen.lines().any(line => {
    line.starts_with(machine) and ["can't read", "silent", "ahead"].any(word => line.contains(word))
  })
}

test "the compact screen warns of just the logs that the full one does" (
  roller: Log,
  truck: Log,
  breaks: Breaks,
  is_drying: Bool,
  columns: Columns,
  lines: Lines,
) {
  run_as_written()
  save_usual_job(breaks: breaks.json, watered_ago: if is_drying { 26m } else { 10m })
  change_log(:roller, roller)
  change_log(:truck, truck)
  var screen = Screen.new()
  full = screen.press("")
  expected: Str? = match (is_called_broken(full, "R Roller"), is_called_broken(full, "W Water")) {
    (true, true) => "Check both logs."
    (true, false) => "Check roller log."
    (false, true) => "Check truck log."
    (false, false) => none
  }

  screen.session.resize((columns, lines))
  compact = screen.press("m")
  first = compact.lines()[0]
  if expected is some(words) {
    expect first.contains(words) or (columns < 85 and first.contains("Check logs."))
  } else {
    expect not compact.contains("Check")
  }

  expect first.contains("rying") == full.contains("is drying.")
}

// The legend's "! drying" doesn't count.
fn says_drying(screen: Str) -> Bool {
  ["Drying soon", "Drying.", "Drying elsewhere.", "is drying."].any(words => screen.contains(words))
}

test "the question about a new layer says that ground is drying, and its keys still work" {
  save_usual_job(watered_ago: 26m)
  io.save("roller", roller_text(roller_run(35m)))
  save_settings(each(Breaks.all).json)
  var screen = Screen.new()
  _ = screen.press(each("", "m"))
  for columns in [80, 60, 50, 40, 30] {
    for lines in [13, 10, 8, 6] {
      screen.session.resize((columns, lines))
      expect says_drying(screen.press("n")) and screen.app.is_confirming_layer
      expect says_drying(screen.press(escape)) and not screen.app.is_confirming_layer
    }
  }

  expect screen.app.layer_id().number == 1
  _ = screen.press("ny")
  expect screen.app.layer_id().number == 2
}

type CoveringKey = Keystroke
  where it is :switch | :previous | :next | :save | :ask | :confirm | :dismiss | :down | :page_down

test "from 30 columns by 6 lines up, nothing hides that ground is drying" (
  strokes: [CoveringKey; 8],
  breaks: Breaks,
  roller: Log,
  is_disk_full: Bool,
  columns: Columns,
  lines: Lines,
) {
  run_as_written()
  save_usual_job(breaks: breaks.json, watered_ago: 26m)
  change_log(:roller, roller)
  var screen = Screen.new()
  screen.session.resize((columns, lines))
  if is_disk_full { Fs.free_bytes = 0 }
  for stroke in strokes {
    text = screen.press(stroke.text)
    expect says_drying(text) == screen.app.sections.any(section => section.dries_at() is not none)
  }
}
