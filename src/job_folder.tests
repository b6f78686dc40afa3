// Someone moves a job's folders about while it's open.
import io
import system { FakeDisk }
import tasks
import ./app { Paths }
import ./records
import ./testing/fixes { at }
import ./testing/job_files { layer_numbers, roller_run, roller_text, save_usual_job }
import ./testing/screen { Screen }

with Fs, Disk, FileInfo, FileControl = FakeDisk.new()

// Saves the usual job twice, as `job` and `next`, each with its logs inside it.
fn save_jobs() {
  for is_next in [true, false] {
    save_usual_job()
    io.make_folders("job/records")
    io.rename("truck", "job/truck.csv")
    io.rename("roller", "job/roller.csv")
    if is_next { io.rename("job", "next") }
  }
}

fn open(folder: Path, truck_log: Path? = none) -> Screen {
  paths = Paths {
    folder,
    truck_log: truck_log else "{folder}/truck.csv",
    roller_log: "{folder}/roller.csv",
  }

  Screen.new(columns: 100, paths: paths)
}

fn begin_layer_in(folder: Path) {
  var screen = open(folder)
  screen.expect_after("ny", ["Began layer 2"])
}

// Returns each section's layer, as a restart finds it.
fn layers_in(folder: Path) -> List<Int> { layer_numbers(open(folder).app) }

fn expect_no_writes(edit screen: Screen) {
  (files, folders) = (copy Fs.files, copy Fs.folders)
  screen.expect_after("ny", ["No new layer", "folder has moved", "reopen the job"])
  screen.expect_after("s", ["Not saved", "folder has moved", "reopen the job"])
  expect Fs.files == files and Fs.folders == folders
}

fn replace_records_with_copy(original: Path) {
  io.rename("job/records", original)
  io.make_folders("job/records")
  for name in io.list_names(original) { io.copy_file("{original}/{name}", "job/records/{name}") }
}

test "a folder that takes the job's place is neither read nor written" {
  save_jobs()
  begin_layer_in("next")
  io.save("job/roller.csv", "")
  var screen = open("job")
  io.rename("job", "old")
  io.rename("next", "job")
  _ = screen.press("[")
  expect_no_writes(edit screen)
  screen.expect_after("", [
    "Section 1 (0-20 m) · Layer 1 · 0%",
    "can't read job/roller.csv",
    "can't read job/truck.csv",
  ])
  _ = take screen
  expect layers_in("old") == [1, 1, 1] and layers_in("job") == [1, 2, 1]
}

test "nothing is saved while a folder is away, and all works once it's back" {
  save_jobs()
  var screen = open("job")
  folder: Path = if each(true, false) { "job" } else { "job/records" }
  io.rename(folder, "away")
  expect_no_writes(edit screen)
  expect not io.exists(folder)
  io.rename("away", folder)
  screen.expect_after("s", ["Saved records/20-40m-layer-1-report-1.txt"])
  screen.expect_after("ny", ["Began layer 2"])
  expect not screen.press("").contains("can't read")
  _ = take screen
  expect layers_in("job") == [1, 2, 1]
}

test "once records/ is replaced by a copy, only a screen that opens the copy can write to it" {
  save_jobs()
  var screen = open("job")
  replace_records_with_copy("original")
  if each(true, false) { io.remove_tree("original") }
  begin_layer_in("job")
  expect not screen.press("[s").contains("can't read")
  expect_no_writes(edit screen)
  _ = take screen
  expect layers_in("job") == [1, 2, 1]
}

test "a log outside the job's folder is still read when the folder has moved" {
  save_jobs()
  var screen = open("job", truck_log: "water.csv")
  io.rename("job", "old")
  io.rename("old/truck.csv", "water.csv")
  screen.expect_after("s", ["25% has 1 pass"])
}

test "a log that's replaced inside the job's folder is read" {
  save_jobs()
  io.save("job/roller.csv", "")
  var screen = open("job")
  io.save("job/roller.csv", roller_text(roller_run(51m)))
  screen.expect_after("s", ["50% has 1 pass", "Saved"])
}

test "a folder that moves while a layer is being saved doesn't take the layer" {
  save_jobs()
  begin_layer_in("next")
  var screen = open("job"), has_begun = false
  _ = screen.press("[")
  swaps_jobs = each(true, false)
  simulate(() => {
    _ = tasks.all(
      () => has_begun = screen.press("ny").contains("Began layer"),
      () => {
        _ = tasks.sleep(0s)
        (if swaps_jobs {
          exchange("job", "next")
        } else {
          exchange("job/records", "next/records")
        }) catch _ {}
      },
    )
  })

  saved = Fs.files.filter_map((name, bytes) => {
    if name.ends_with("/layers.json") { some(bytes.utf8_lossy()) } else { none }
  })

  expect saved.any(text => text.contains(`"from_m":20`) and not text.contains(`"from_m":0`))
  if has_begun { expect saved.any(text => text.contains(`"from_m":0`)) }
}

type Move =
  | swap_jobs
  | swap_records
  | take_or_return_job
  | take_or_return_records
  | restore_records
  | copy_other_layers

// Exchanges two names, either of which may be free.
fn exchange(first: Path, second: Path) {
  if io.exists(first) { io.rename(first, "between") }
  if io.exists(second) { io.rename(second, first) }
  if io.exists("between") { io.rename("between", second) }
}

// The test tells folders apart by a label in each, which the program knows nothing of.
fn labels() -> List<Text> {
  paths: List<Path> = ["job/label", "job/records/label"]
  paths.map(path => if io.exists(path) { io.read_text(path) } else { "missing" })
}

fn make(move: Move, serial: Int) {
  has_records = io.exists("job/records")
  match move {
    :swap_jobs => exchange("job", "next")
    :swap_records => if has_records and io.exists("next") {
      exchange("job/records", "next/records")
    }
    :take_or_return_job => exchange("job", "taken job")
    :take_or_return_records => if io.exists("job") { exchange("job/records", "taken records") }
    :restore_records => if has_records {
      replace_records_with_copy("./original {serial}")
      io.save("job/records/label", "copy {serial}")
    }
    :copy_other_layers => if has_records and io.exists("next/records/layers.json") {
      io.copy_file("next/records/layers.json", "job/records/layers.json")
    }
  }
}

fn recorded_starts() -> List<Moment> {
  records.load_layer_starts("job").section_starts.map(start => start.time)
}

// An open screen, the labels of the folders that it opened, and the starts that it knows of.
data Leader { screen: Screen, labels: List<Text>, starts: List<Moment> }

fn Leader.try_new_layer(edit self, now: Moment) {
  @screen.now = now
  if labels() != @labels { return expect_no_writes(edit @screen) }

  (files, starts) = (copy Fs.files, recorded_starts())
  if starts.all(start => @starts.has(start)) {
    @screen.expect_after("ny", ["Began layer"])
    @starts.push(now)
    expect recorded_starts() == @starts
  } else {
    @screen.expect_after("ny", ["No new layer", "reopen the job"])
    expect recorded_starts() == starts
  }

  expect files.all((name, bytes) => name.starts_with("job/records/") or Fs.files[name] == bytes)
}

data Turn { moves: [Move?; 2], is_second_screen: Bool, restarts: Bool }

test "however two screens' folders are moved, a layer goes to the opened job and none is lost" (
  turns: [Turn; 6],
) {
  run_as_written()  // app.tests tries a failing disk.
  save_jobs()
  begin_layer_in("next")
  folders: List<Path> = ["job", "job/records", "next", "next/records"]
  for folder in folders { io.save("{folder}/label", folder.display()) }

  var leaders: [Leader?; 2] = [none, none]
  for number, turn in turns {
    index = Int(turn.is_second_screen)
    if turn.restarts { leaders[index] = none }
    is_locked = leaders[1 - index] is some(other) and other.labels[1] == labels()[1]
    if leaders[index] is none and io.exists("job/records") and not is_locked {
      leaders[index] = Leader { screen: open("job"), labels: labels(), starts: recorded_starts() }
    }

    for order, move in turn.moves {
      if move is some(chosen) { make(chosen, 2 * number + order) }
    }

    for order, edit leader in leaders {
      if edit leader is some(present) { present.try_new_layer(at(61m + 1m * number + 1s * order)) }
    }
  }
}
