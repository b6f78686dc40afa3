// These tests run the real main on a fake terminal. Time is simulated, so waiting takes no time.
import sockets { FakeSignals }
import system { FakeDisk, FakeEnv, FakeLog, FakeStdin, FakeStdout }
import unix { FakeTerminal }
import ./testing/job_files { job_json, road_csv }

fn disk_with_job() -> FakeDisk {
  var disk = FakeDisk.new()
  disk.files["job/job.json"] = job_json.bytes
  disk.files["job/road.csv"] = road_csv.bytes
  disk
}

with Env = FakeEnv { vars: Map(), arguments: ["job"] },
  Fs, Disk, FileInfo, FileControl = disk_with_job(),
  Log = FakeLog.new(),
  Signals = FakeSignals.new(),
  Stdin = FakeStdin { input: [], stays_open: true },
  Stdout, Console = FakeStdout.new(),
  Terminal = FakeTerminal.new()

test "q quits, and the terminal is put back" {
  // If the q were lost, the program would rightly keep running.
  run_as_written()
  Stdin.after(2s, "q")
  expect main() == 0 and Terminal.mode is :normal
  expect Stdout.out.contains("Roller")
}

test "Ctrl-C isn't a success" {
  run_as_written()
  Stdin.after(1s, "\x03")
  expect main() == 130
}

test "the terminal is put back after SIGTERM" {
  run_as_written()  // If the signal were lost, the program would rightly keep running.
  Signals.after(1s, :term)
  _ = main()
  expect Terminal.mode is :normal and Signals.exit_signal == :term
}

test "it says so if there's no terminal" {
  Terminal.attached = false
  expect main() == 1 and Log.lines.any(line => line.contains("can't use the terminal"))
}

test "it says what's wrong with the job's settings" {
  io.save("job/job.json", job_json.replace(": 2,", ": 2000,"))
  expect main() == 1
  expect Log.lines == [`passmap: can't use job.json: "drum_width_m": must be 0.5 to 50 meters`]
}

test "a spray speed that's out of range is refused by name" {
  io.save("job/job.json", job_json.replace("}", ", \"max_spray_kmh\": {each(0, 1001)}}"))
  expect main() == 1
  expect Log.lines
    == [`passmap: can't use job.json: "max_spray_kmh": must be over 0 and at most 1000`]
}

test "it says so if there's no road" {
  io.remove("job/road.csv")
  expect main() == 1 and Log.lines.any(line => line.contains("can't use road.csv"))
}

test "the logs can be outside the job's folder" {
  run_as_written()
  Env.arguments = ["job", "--truck", "water.csv", "--roller", "drum.csv"]
  Stdin.after(1s, "q")
  expect main() == 0
  expect Stdout.out.contains("Water   can't read water.csv")
  expect Stdout.out.contains("Roller  can't read drum.csv")
}

test "a damaged list of layers isn't taken for layer 1" {
  io.make_folders("job/records")
  io.save("job/records/layers.json", "[")
  expect main() == 1 and Log.lines.any(line => line.contains("can't use records/layers.json"))
}
