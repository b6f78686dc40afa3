// A job that's open: its files, and the map that's been drawn from them.
import io
import ./advice { Strip }
import ./camera { Camera }
import ./history { History, LayerId, has_begun }
import ./job { Job }
import ./layer { Layer, is_bare }
import ./position_log { PositionLog }
import ./records
import ./report
import ./road { Road }
import ./survey { Totals, whole_road }

pub data Paths { job: Path, truck_log: Path, roller_log: Path }

pub type Notice = success(Text) | failure(Text)

pub type App {
  paths: Paths,
  lock: io.Lock,
  road: Road,
  pub readonly truck_log: PositionLog,
  pub readonly roller_log: PositionLog,
  pub readonly layer: Layer,
  pub readonly totals: Totals,
  pub readonly next_strip: Strip? = none,
  pub camera: Camera,
  // What came of the last thing that the user asked for.
  pub notice: Notice? = none,
  pub is_confirming_layer: Bool = false,
}

pub data CannotStart { message: LogLine }

pub fn App.open(take paths: Paths, now: Moment) -> App {
  settings = Job.parse(io.read("{paths.job}/job.json")) catch e {
    fail CannotStart { message: "can't use job.json: {e}" }
  }

  center_line = Road.parse(io.read_text("{paths.job}/road.csv")) catch e {
    fail CannotStart { message: "can't use road.csv: {e}" }
  }

  lock = records.lock(paths.job) catch e {
    if e.reason is :busy {
      fail CannotStart { message: "this job is open on another screen" }
    }

    fail CannotStart { message: "can't keep records: {e}" }
  }

  history = records.load_layer_starts(paths.job) catch e {
    fail CannotStart { message: "can't use records/layers.json: {e}" }
  }

  layer = Layer.new(settings, center_line.length, history)
  var app = App {
    paths,
    lock,
    road: center_line,
    truck_log: PositionLog.new(:truck),
    roller_log: PositionLog.new(:roller),
    totals: Totals.new(layer, whole_road(layer)),
    layer,
    camera: Camera.new(),
  }

  app.refresh(now)
  app
}

pub fn App.layer_id(self) -> LayerId { @layer.ids[0] }

// Reads what's new in the logs, and brings the map up to date.
pub fn App.refresh(edit self, now: Moment) {
  // Neither the totals nor the suggestion lags behind the map.
  claim @layer.now == now
  claim @totals == Totals.new(@layer, whole_road(@layer))
    and @next_strip == advice.next_strip(@layer, whole_road(@layer))

  truck_fixes = @truck_log.poll(@paths.truck_log, @road)
  roller_fixes = @roller_log.poll(@paths.roller_log, @road)
  @layer.update(truck_fixes, roller_fixes, now)
  @totals = Totals.new(@layer, whole_road(@layer))
  @next_strip = advice.next_strip(@layer, whole_road(@layer))
}

// Saves a report of the logs as they are now, and returns its file's name.
pub fn App.save_report(edit self, now: Moment) -> Text {
  @refresh(now)
  records.save_report(
    @paths.job,
    @layer_id().number,
    report.compose(@layer, whole_road(@layer), @truck_log, @roller_log),
  )
}

pub data ClockIsBehind {}

pub ClockIsBehind is Shown {
  fn text(self) -> LogLine { "this computer's clock is behind the start of the layer" }
}

pub data NewLayer { report_name: Text, start: records.Saved }

// Saves this layer's report and begins the next.
pub fn App.begin_layer(edit self, now: Moment) -> NewLayer {
  // A layer is never left behind, on the disk or on the screen, until its report is saved.
  claim before records.save_layer_starts(_, _) { io.save_new returned _ }
  claim before Layer.new(_, _, _) { records.save_layer_starts returned _ }

  // The new layer has no water and no passes, whatever the logs hold.
  claim if succeeds { @layer_id().start == now and is_bare(@layer.rows) }
  claim if fails { @layer.ids == old @layer.ids }

  // An earlier start would hand this layer's passes to the next.
  if not has_begun(@layer_id().start, now) { fail ClockIsBehind {} }

  report_name = @save_report(now)
  history = History { ..@layer.history, starts: @layer.history.starts + [now] }
  saved = records.save_layer_starts(@paths.job, history)
  finished = replace(edit @layer, Layer.new(@layer.job, @road.length, history))

  // Reports that are dated ahead of the clock belong to the new layer, and won't be read again.
  @layer.update(finished.truck.waiting(), finished.roller.waiting(), now)
  @refresh(now)
  NewLayer { report_name, start: saved }
}
