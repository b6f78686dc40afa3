// A job that's open: its files, and the map that's been drawn from them.
import io
import ./advice { Strip }
import ./camera { Camera }
import ./job { Job }
import ./layer { Layer }
import ./position_log { PositionLog }
import ./records
import ./report
import ./road { Road }
import ./survey { Totals }

pub data Paths { job: Path, truck_log: Path, roller_log: Path }

pub type Notice = success(Text) | failure(Text)

pub type App {
  paths: Paths,
  road: Road,
  pub readonly truck_log: PositionLog,
  pub readonly roller_log: PositionLog,
  pub readonly layer: Layer,
  pub readonly totals: Totals,
  pub readonly next_strip: Strip? = none,
  pub camera: Camera,
  // What came of the last thing that the user asked for.
  pub notice: Notice? = none,
}

pub data CannotStart { message: LogLine }

pub fn App.open(take paths: Paths, now: Moment) -> App {
  settings = Job.parse(io.read("{paths.job}/job.json")) catch e {
    fail CannotStart { message: "can't use job.json: {e}" }
  }

  center_line = Road.parse(io.read_text("{paths.job}/road.csv")) catch e {
    fail CannotStart { message: "can't use road.csv: {e}" }
  }

  layer = Layer.new(settings, center_line.length)
  var app = App {
    paths,
    road: center_line,
    truck_log: PositionLog.new(:truck),
    roller_log: PositionLog.new(:roller),
    totals: Totals.new(layer),
    layer,
    camera: Camera.new(),
  }

  app.refresh(now)
  app
}

// Reads what's new in the logs, and brings the map up to date.
pub fn App.refresh(edit self, now: Moment) {
  truck_fixes = @truck_log.poll(@paths.truck_log, @road)
  roller_fixes = @roller_log.poll(@paths.roller_log, @road)
  @layer.update(truck_fixes, roller_fixes, now)
  @totals = Totals.new(@layer)
  @next_strip = advice.next_strip(@layer)
}

// Saves a report of the logs as they are now, and returns its file's name.
pub fn App.save_report(edit self, now: Moment) -> Text {
  @refresh(now)
  records.save_report(@paths.job, report.compose(@layer, @truck_log, @roller_log))
}
