// A job that's open: its files, and the map that's been drawn from them.
import io
import ./advice
import ./camera { Camera }
import ./history { LayerId, LayerStart, SectionStart, has_begun }
import ./job { Settings }
import ./job_folder { JobFolder }
import ./layer { Layer, is_bare, starts_bare }
import ./position_log { PositionLog }
import ./rating { Totals }
import ./records { Records, Saved, load_layer_starts }
import ./report
import ./road { Road }
import ./section { Section, divide, nearest }

pub data Paths { folder: Path, truck_log: Path, roller_log: Path }

pub type Notice = success(Text) | failure(Text)

pub type App {
  paths: Paths,
  folder: JobFolder,
  records: Records,
  road: Road,
  pub readonly truck_log: PositionLog,
  pub readonly roller_log: PositionLog,
  pub readonly layer: Layer,
  pub readonly sections: List<Section>,
  // An index into `sections`. The screen numbers them from 1.
  pub readonly selected: Size,
  pub camera: Camera,
  // What came of the last thing that the user asked for.
  pub notice: Notice? = none,
  pub is_confirming_layer: Bool = false,
  pub readonly is_compact: Bool = false,
}
  claim @selected < @sections.size
    and @sections[0].rows.from == 0
    and @sections[@sections.size - 1].rows.to == @layer.rows.size
  claim @layer.rows.size == @road.length / 1000

spec fn have_same_rows(sections: [Section], others: [Section]) -> Bool {
  sections.size == others.size
    and every index, section in sections { section.rows == others[index].rows }
}

pub data CannotStart { message: LogLine }

pub fn App.open(take paths: Paths, now: Moment) -> App {
  // This comes first, so that a folder that's swapped while the rest is read counts as moved.
  folder = JobFolder.open(paths.folder) catch e {
    fail CannotStart { message: "can't use job.json: {e}" }
  }

  settings = Settings.parse(io.read("{paths.folder}/job.json")) catch e {
    fail CannotStart { message: "can't use job.json: {e}" }
  }

  center_line = Road.parse(io.read_text("{paths.folder}/road.csv")) catch e {
    fail CannotStart { message: "can't use road.csv: {e}" }
  }

  records = Records.open(folder) catch e {
    if e.reason is :busy {
      fail CannotStart { message: "this job is open on another screen" }
    }

    fail CannotStart { message: "can't keep records: {e}" }
  }

  history = load_layer_starts(paths.folder) catch e {
    fail CannotStart { message: "can't use records/layers.json: {e}" }
  }

  var layer = Layer.new(settings.job.value, center_line.length, history)
  spans = divide(settings.section_breaks_m, layer.ids) catch e {
    fail CannotStart { message: "can't use job.json: {e}" }
  }

  var truck_log = PositionLog.new(:truck), roller_log = PositionLog.new(:roller)
  truck_fixes = truck_log.poll(paths.truck_log, folder, center_line)
  roller_fixes = roller_log.poll(paths.roller_log, folder, center_line)
  layer.update(truck_fixes, roller_fixes, now)

  // The map doesn't keep this report if the whole road has begun a layer since.
  latest = roller_fixes.max_by(fix => (fix.time <= now, fix.time))
  station = if latest is some(fix) and fix.time <= now { fix.place.station } else { 0 }
  App {
    paths,
    folder,
    records,
    road: center_line,
    truck_log,
    roller_log,
    sections: spans.map(rows => Section.new(layer, rows)),
    selected: nearest(spans, station),
    layer,
    camera: Camera.new(),
  }
}

pub fn App.has_breaks(self) -> Bool { @sections.size > 1 }

// These return the selected section, and the layer that it's in.
pub fn App.section(self) -> read Section { @sections[@selected] }
pub fn App.layer_id(self) -> LayerId { @layer.ids[@section().rows.from] }

// Selects the next section or the previous one, and shows its start. `direction` is 1 or -1.
pub fn App.step_selection(edit self, direction: Int) {
  @selected = (@selected + direction).clamp(0, @sections.size - 1)
  @camera.center = @section().rows.from
}

// Goes from the full screen to the compact one, or back.
pub fn App.switch_screen(edit self) uses nothing {
  // Nothing else changes: no patch, selection, scroll, zoom or notice.
  claim identical(self, App { ..old self, is_compact: not old @is_compact })

  @is_compact = not @is_compact
}

// Reads what's new in the logs, and brings the map up to date.
pub fn App.refresh(edit self, now: Moment) {
  // Neither the totals nor the suggestion lags behind the map.
  claim @layer.now == now
  claim every section in @sections {
    section.totals == Totals.new(@layer, section.rows)
      and section.next_strip == advice.next_strip(@layer, section.rows)
  }

  claim have_same_rows(@sections, old @sections) and @selected == old @selected
  claim @layer.ids == old @layer.ids

  truck_fixes = @truck_log.poll(@paths.truck_log, @folder, @road)
  roller_fixes = @roller_log.poll(@paths.roller_log, @folder, @road)
  @layer.update(truck_fixes, roller_fixes, now)
  @sections = @sections.map(section => Section.new(@layer, section.rows))
}

// Saves the selected section's report, from the logs as they are now, and returns its file's name.
pub fn App.save_report(edit self, now: Moment) -> Text {
  @refresh(now)
  rows = @section().rows
  prefix: Text = if @has_breaks() { "{rows.from}-{rows.to}m-" } else { "" }
  text = report.compose(@layer, rows, @truck_log, @roller_log)
  @records.save_report(@folder, "{prefix}layer-{@layer_id().number}", text)
}

pub data ClockIsBehind {}

pub ClockIsBehind is Shown {
  fn text(self) -> LogLine { "this computer's clock is behind the start of the layer" }
}

fn App.next_start(self, now: Moment) -> LayerStart {
  if not @has_breaks() { return :whole_road(now) }
  rows = @section().rows
  :section(SectionStart { from_m: rows.from, to_m: rows.to, time: now })
}

pub data NewLayer { report_name: Text, start: Saved }

// Saves the selected section's report, and begins its next layer.
pub fn App.begin_layer(edit self, now: Moment) -> NewLayer {
  // A layer is never left behind, on the disk or on the screen, until its report is saved.
  claim before Records.save_layer_starts(_, _, _) { io.Folder.save_new returned _ }
  claim before Layer.new(_, _, _) { Records.save_layer_starts returned _ }
  claim before Layer.begin(_, _) { Records.save_layer_starts returned _ }

  // The new layer has no water and no passes, whatever the logs hold.
  spec section = old @section().rows
  claim if succeeds {
    @layer_id().start == now and is_bare(@layer.rows[section.from..section.to])
  }

  claim if succeeds and not @has_breaks() { is_bare(@layer.rows) }
  claim if fails { @layer.ids == old @layer.ids }

  // Every other section stays in its layer.
  claim if @has_breaks() {
    every row, id in old @layer.ids { section.has(row) or @layer.ids[row] == id }
  }

  // An earlier start would hand this layer's passes to the next.
  if not has_begun(@layer_id().start, now) { fail ClockIsBehind {} }

  report_name = @save_report(now)
  start = @next_start(now)
  var history = copy @layer.history
  history.add(start)
  saved = @records.save_layer_starts(@folder, history)
  @layer.begin(start)

  prove @layer.ids[section.from].start == now
  prove every row in section.from..section.to { not has_begun(@layer.ids[row].start, now) }
  @refresh(now)
  proof starts_bare(@layer)
  NewLayer { report_name, start: saved }
}
