// demo JOB
//
// Makes up a job, and writes its logs as a crew's machines would.
import cli
import io
import random
import tasks
import time

// Makes up a job in the new folder JOB, and adds to its logs for about 12 minutes.
data Options { folder: cli.File }
Options is cli.Cli { folder as "JOB" }

const job_json: [u8] = embed "job.json"

// The crew has already been at work for this long, so that there's something to see.
const head_start = 8m

// A straight move to a station and an offset, in meters.
data Leg {
  station: F64,
  offset: F64,
  seconds: Int,
  is_spraying: Bool = false,
  is_logged: Bool = true,
}

// The truck waters up one side and down the other, and comes back once the gravel has dried.
fn truck_route() -> List<Leg> {
  round: List<Leg> = [
    Leg { station: -5.0, offset: -1.5, seconds: 3, is_spraying: true },
    Leg { station: 60.5, offset: -1.5, seconds: 30, is_spraying: true },
    Leg { station: 60.5, offset: 1.5, seconds: 45, is_spraying: true },
    Leg { station: -5.0, offset: 1.5, seconds: 30, is_spraying: true },
  ]

  round + [Leg { station: -20.0, offset: 0.0, seconds: 720 }] + round
}

fn out_and_back(offset: F64, seconds: Int = 55) -> List<Leg> {
  [
    Leg { station: -2.0, offset, seconds: 4 },
    Leg { station: 60.5, offset, seconds },
    Leg { station: -2.0, offset, seconds },
  ]
}

// The roller's log drops out on the left, and it hurries in the middle. It mends both at the end.
fn roller_route() -> List<Leg> {
  wait: List<Leg> = [Leg { station: -2.0, offset: -2.0, seconds: 110 }]
  with_dropout: List<Leg> = [
    Leg { station: 22.0, offset: -2.0, seconds: 21 },
    Leg { station: 31.0, offset: -2.0, seconds: 8, is_logged: false },
    Leg { station: 60.5, offset: -2.0, seconds: 26 },
    Leg { station: -2.0, offset: -2.0, seconds: 55 },
  ]

  rest = [0.0, 2.0, 2.0, 2.0, 0.0, -2.0, 2.0].flat_map(offset => out_and_back(offset))
  wait + out_and_back(-2.0) + with_dropout + out_and_back(0.0, seconds: 30) + rest
}

// The road leaves 45 N 7 E heading north, and curves to the right.
fn position(station: F64, offset: F64) -> Text {
  radius = 200.0
  angle = station / radius
  (east, north) = (radius - (radius - offset) * angle.cos(), (radius - offset) * angle.sin())
  "{(45.0 + north / 111_132.0).to_fixed(8)},{(7.0 + east / 78_847.0).to_fixed(8)}"
}

// Returns what's logged in each second, with a few centimeters of noise.
fn log_lines(route: [Leg], start: Moment, has_spray: Bool) -> List<Text> {
  var lines = List<Text>(), rng = random.new(1), station = -5.0, offset = 0.0
  for leg in route {
    for seconds_left in reverse 1..leg.seconds + 1 {
      station += (leg.station - station) / F64(seconds_left)
      offset += (leg.offset - offset) / F64(seconds_left)
      place = position(station + (rng.float() - 0.5) * 0.06, offset + (rng.float() - 0.5) * 0.06)
      spray = if not has_spray { "" } else if leg.is_spraying { ",1" } else { ",0" }
      timestamp = time.format(start + 1s * lines.size)
      lines.push(if leg.is_logged { "{timestamp},{place}{spray}\n" } else { "" })
    }
  }

  lines
}

fn play(folder: Path) {
  // These fail if the files are there, so made-up reports can't get into a real job.
  io.make_folders(folder)
  io.save_new("{folder}/job.json", job_json)
  points = List.filled_by(11, index => position(F64(index) * 10.05, 0.0))
  io.save_new("{folder}/road.csv", "latitude,longitude\n{points.join("\n")}\n")
  io.save_new("{folder}/truck.csv", "time,latitude,longitude,spray\n")
  io.save_new("{folder}/roller.csv", "time,latitude,longitude\n")

  start = Clock.now().round_down(1s) - head_start
  logs = [
    ("truck", log_lines(truck_route(), start, true)),
    ("roller", log_lines(roller_route(), start, false)),
  ]

  var written = 0
  while logs.any(((_, lines)) => written < lines.size) {
    due = max((Clock.now() - start).seconds() + 1, written)
    for (name, lines) in logs {
      if written >= lines.size { continue }
      io.append_lines("{folder}/{name}.csv", lines[written..min(due, lines.size)].join(""))
    }

    written = due
    if tasks.sleep(1s) is not :woke { return }
  }
}

fn main() -> u8 {
  options = cli.read<Options>("demo") catch e { return cli.report(e) }
  play(options.folder.path()) catch e { return io.report(1, "demo: {e}") }
  0
}
