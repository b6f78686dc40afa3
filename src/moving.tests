// Someone moves a job's folders about while it's open.
import io
import system { FakeDisk }
import extra/term_ui as ui
import ./app { App, Paths }
import ./helpers { at }
import ./sample_job { Screen, roller_run, save_job }

with Fs, Disk, FileInfo, FileControl = FakeDisk.new()

// Saves the sample job twice, as `job` and `next`, each with its logs inside it.
fn save_jobs() {
  for is_next in [true, false] {
    save_job()
    io.rename("truck", "job/truck.csv")
    io.rename("roller", "job/roller.csv")
    if is_next { io.rename("job", "next") }
  }
}

fn open(folder: Path, truck_log: Path? = none) -> Screen {
  paths = Paths {
    job: folder,
    truck_log: truck_log else "{folder}/truck.csv",
    roller_log: "{folder}/roller.csv",
  }

  Screen { app: App.open(paths, at(1h)), session: ui.Session.new((100, 24)), now: at(1h) }
}

fn begin_layer_in(folder: Path) {
  var screen = open(folder)
  screen.expect_after("ny", ["Began layer 2"])
}

// Returns each section's layer, as a restart finds it.
fn layers_in(folder: Path) -> List<Int> {
  ids = copy open(folder).app.layer.ids
  [0, 20, 40].map(row => ids[row].number)
}

fn expect_no_writes(edit screen: Screen) {
  (files, folders) = (copy Fs.files, copy Fs.folders)
  screen.expect_after("ny", ["No new layer", "folder has moved", "reopen the job"])
  screen.expect_after("s", ["Not saved", "folder has moved", "reopen the job"])
  expect Fs.files == files and Fs.folders == folders
}

fn replace_records_with_copy(original: Path) {
  io.rename("job/records", original)
  io.make_folders("job/records")
  for name in io.list_names(original) { io.copy_file("{original}/{name}", "job/records/{name}") }
}

test "a folder that takes the job's place is neither read nor written" {
  save_jobs()
  begin_layer_in("next")
  io.save("job/roller.csv", "")
  var screen = open("job")
  io.rename("job", "old")
  io.rename("next", "job")
  _ = screen.press("[")
  expect_no_writes(edit screen)
  screen.expect_after("", [
    "Section 1 (0-20 m) · Layer 1 · 0%",
    "can't read job/roller.csv",
    "can't read job/truck.csv",
  ])
  _ = take screen
  expect layers_in("old") == [1, 1, 1] and layers_in("job") == [1, 2, 1]
}

test "nothing is saved while a folder is away, and all works once it's back" {
  save_jobs()
  var screen = open("job")
  folder: Path = if each(true, false) { "job" } else { "job/records" }
  io.rename(folder, "away")
  expect_no_writes(edit screen)
  expect not io.exists(folder)
  io.rename("away", folder)
  screen.expect_after("s", ["Saved records/20-40m-layer-1-report-1.txt"])
  screen.expect_after("ny", ["Began layer 2"])
  expect not screen.press("").contains("can't read")
  _ = take screen
  expect layers_in("job") == [1, 2, 1]
}

test "once records/ is replaced by a copy, only a screen that opens the copy can write to it" {
  save_jobs()
  var screen = open("job")
  replace_records_with_copy("original")
  if each(true, false) { io.remove_tree("original") }
  begin_layer_in("job")
  expect not screen.press("[s").contains("can't read")
  expect_no_writes(edit screen)
  _ = take screen
  expect layers_in("job") == [1, 2, 1]
}

test "a log outside the job's folder is still read when the folder has moved" {
  save_jobs()
  var screen = open("job", truck_log: "water.csv")
  io.rename("job", "old")
  io.rename("old/truck.csv", "water.csv")
  screen.expect_after("s", ["25% has 1 pass"])
}

test "a log that's replaced inside the job's folder is read" {
  save_jobs()
  io.save("job/roller.csv", "")
  var screen = open("job")
  io.save("job/roller.csv", roller_run(51m))
  screen.expect_after("s", ["50% has 1 pass", "Saved"])
}
