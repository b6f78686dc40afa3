// passmap JOB
//
// Shows a live map of a roller's passes over fresh gravel, until the user quits.
import cli
import io
import screen_io { ScreenIo }
import terminal
import extra/term_ui as ui
import ./app { App, Paths }
import ./records { Records }
import ./view

// Only these functions write, so no other code can overwrite or remove a report.
claim never uses files except [
  files.read,
  Records.open,
  Records.save_report,
  Records.save_layer_starts,
]

// Maps a roller's passes over damp gravel. JOB is a folder with job.json and road.csv.
data Options {
  folder: cli.File,
  truck: cli.File?,   // the water truck's log, in place of JOB/truck.csv
  roller: cli.File?,  // the roller's log, in place of JOB/roller.csv
}

Options is cli.Cli { folder as "JOB" }

// How long the program has to finish after a signal such as SIGTERM.
const time_to_stop = 5s

// Takes over the terminal, runs the view until it ends, and then puts the terminal back.
fn run_on_screen(edit app: App) -> ui.Ending {
  (ending, received) = terminal.full_screen(time_to_stop, screen => with ScreenIo = screen.io() {
    // The map is too large to copy at each event, and a restart draws it again from the logs.
    ui.run_without_undo(
      ui.Options { uses_mouse: false },
      (edit provider) => with ui.View = edit provider { view.show(edit app, Clock.now()) },
    )
  })

  // If a signal stopped the program, it exits by that signal once main has returned.
  if received is some(signal) { Signals.exit_with_signal(signal) }
  ending
}

pub fn main() -> u8 {
  options = cli.read<Options>("passmap") catch e { return cli.report(e) }
  folder = options.folder.path()
  paths = Paths {
    folder,
    truck_log: options.truck?.path() else "{folder}/truck.csv",
    roller_log: options.roller?.path() else "{folder}/roller.csv",
  }

  var app = App.open(paths, Clock.now()) catch e { return io.report(1, "passmap: {e.message}") }
  ending = run_on_screen(edit app) catch e {
    return io.report(1, "passmap: can't use the terminal: {e}")
  }

  match ending {
    :quit => 0
    :interrupted => 130  // as a shell reports Ctrl-C
  }
}
