// Types into the built program, PROGRAM, on a terminal of its own, and checks what it draws.
//
// Keep this to starting, a key or two and quitting. Test whole screens with a ui.Session.
import exec
import io
import net
import settings
import tasks
import time
import extra/tui

// Plays the program's output on `screen`, which is a terminal emulator, until that shows `text`.
fn wait_for(terminal: net.Conn, edit screen: tui.Pane, text: Str) {
  while not screen.frame(0).text().contains(text) {
    output = tasks.limit_waits(10s, () => terminal.next()) catch _ { none }
    _ = screen.push(output else panic("it didn't show {text}, but {screen.frame(0).text()}"))
  }
}

// Adds a run along the whole road, at about a meter a second, to a log.
fn drive(log: Path, start: Moment, line_ending: Str) {
  lines = List.filled_by(
    13,
    i => "{time.format_ms(start + 1s * i)},{F64(i - 1) * 0.00001},0{line_ending}",
  )
  io.append_lines(log, lines.join(""))
}

fn main() {
  io.make_folders("job")
  io.save(
    "job/job.json",
    `{"road_width_m": 4, "drum_width_m": 2, "spray_width_m": 4, "target_passes": 1}`,
  )
  io.save("job/road.csv", "latitude,longitude\n0,0\n0.0001,0\n")
  drive("job/truck.csv", Clock.now() - 2m, ",1\n")

  program = settings.program("PROGRAM") else panic("PROGRAM isn't set")
  options = exec.Start {
    input: :terminal,
    output: :terminal,
    rows: 24,
    columns: 80,
    input_permit: exec.any_input(),
  }

  :started(child) = exec.start("{program} job", options) else panic("it didn't start")
  terminal = Exec.stream(child, :input) else panic("it has no terminal")
  var screen = tui.Pane.new(80, 24, 0)
  wait_for(terminal, edit screen, "can't read job/roller.csv")
  drive("job/roller.csv", Clock.now() - 1m, "\n")
  wait_for(terminal, edit screen, "50% has 1 pass")
  terminal.add("s".bytes)
  wait_for(terminal, edit screen, "Saved")
  report = io.read_text("job/records/layer-1-report-1.txt")
  if not report.contains("....11111111....  0-11 m") { panic("the report is wrong: {report}") }
  terminal.add("ny".bytes)
  wait_for(terminal, edit screen, "Layer 2 · 0%")
  terminal.add("q".bytes)

  // Read to the end, since it can't end while the terminal's buffer is full.
  while tasks.limit_waits(10s, () => terminal.next()) is not none {}
  if not exec.wait_for_end(child) is :exited(0) { panic("it didn't end cleanly") }
}
