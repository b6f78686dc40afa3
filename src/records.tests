import system { FakeDisk }
import extra/tui
import server/scenarios {
  HostProcess, becomes_true, power_loss, read_file, run_command, start_command,
}
import ./main
import ./testing/fixes { at }
import ./testing/job_files { job_json, layer_numbers, open_job, road_csv, save_usual_job }
import ./testing/screen { Screen, expect_on_opening }

fn shows(process: HostProcess, text: Str) -> Bool {
  becomes_true(2s, () => {
    var pane = tui.Pane.new(80, 24, 0)
    _ = pane.push(process.terminal_output().bytes)
    pane.frame(0).text().contains(text)
  })
}

// This runs the real main on a simulated machine.
test "one screen has the job at a time, and its layer survives a power loss" with scenarios {
  files = [("job/job.json", job_json.bytes), ("job/road.csv", road_csv.bytes)]
  scenarios.run(main.main, autostart: false, files: files, () => {
    first = start_command("job", has_terminal: true)
    expect shows(first, "Layer 1")
    second = run_command("job")
    expect second.exit_code == 1 and second.stderr.contains("open on another screen")

    first.type_text("ny")
    expect shows(first, "Began layer 2")
    power_loss()
    expect read_file("job/records/layer-1-report-1.txt") is not none
    restarted = start_command("job", has_terminal: true)
    expect shows(restarted, "Layer 2")
    restarted.type_text("q")
    expect restarted.wait_for_exit(1s) == 0
  })
}

test "the layers read back, and are saved as before unless a section has one"
    with Fs, Disk, FileInfo, FileControl = FakeDisk.new() {
  io.make_folders("job")
  folder = JobFolder.open("job")
  var kept = Records.open(folder)
  var history = History { starts: [at(1m)] }
  _ = kept.save_layer_starts(folder, history)
  expect io.read_text("job/records/layers.json") == `{"starts":["1970-01-01T00:01:00.000Z"]}`
  expect load_layer_starts("job") == history

  history.section_starts.push(SectionStart { from_m: 20, to_m: 40, time: at(2m + 1us) })
  _ = kept.save_layer_starts(folder, history)
  expect load_layer_starts("job") == history
}

test "removing a layer's start reopens the layer under it"
    with Fs, Disk, FileInfo, FileControl = FakeDisk.new() {
  save_usual_job()
  expect_on_opening("ny", ["Section 2 (20-40 m) · Layer 2"])
  io.save("job/records/layers.json", `{"starts":[],"section_starts":[]}`)
  expect_on_opening("", ["Section 2 (20-40 m) · Layer 1 · 25% has 1 pass"])
  expect_on_opening("s", ["Saved records/20-40m-layer-1-report-2.txt"])
}

test "a new layer puts back the starts that layers.json has lost"
    with Fs, Disk, FileInfo, FileControl = FakeDisk.new() {
  save_usual_job()
  var screen = Screen.new()
  screen.expect_after("ny", ["Section 2 (20-40 m) · Layer 2"])
  io.remove("job/records/layers.json")
  screen.expect_after("[ny", ["Began layer 2, and saved records/0-20m"])
  _ = take screen
  expect layer_numbers(open_job(at(1h))) == [2, 2, 1]
}
