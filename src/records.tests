// This runs the real main on a simulated machine.
import extra/tui
import server/scenarios {
  HostProcess, becomes_true, power_loss, read_file, run_command, start_command,
}
import ./helpers { job_json, road_csv }
import ./main

fn shows(process: HostProcess, text: Str) -> Bool {
  becomes_true(2s, () => {
    var pane = tui.Pane.new(80, 24, 0)
    _ = pane.push(process.terminal_output().bytes)
    pane.frame(0).text().contains(text)
  })
}

test "one screen has the job at a time, and its layer survives a power loss" with scenarios {
  files = [("job/job.json", job_json.bytes), ("job/road.csv", road_csv.bytes)]
  scenarios.run(main.main, autostart: false, files: files, () => {
    first = start_command("job", has_terminal: true)
    expect shows(first, "Layer 1")
    second = run_command("job")
    expect second.exit_code == 1 and second.stderr.contains("open on another screen")

    first.type_text("ny")
    expect shows(first, "Began layer 2")
    power_loss()
    expect read_file("job/records/layer-1-report-1.txt") is not none
    restarted = start_command("job", has_terminal: true)
    expect shows(restarted, "Layer 2")
    restarted.type_text("q")
    expect restarted.wait_for_exit(1s) == 0
  })
}
