// Writes the coverage report for a section's layer, as plain text.
import time
import ./job { Job }
import ./layer { Layer }
import ./patch { Patch }
import ./position_log { PositionLog }
import ./rating { Condition, Totals }
import ./span { Span }
import ./track { Track }
import ./wording

pub fn compose(
  layer: Layer,
  section: Span,
  truck_log: PositionLog,
  roller_log: PositionLog,
) -> Text {
  id = layer.ids[section.from]
  start = id.start.map(moment => timestamp(moment)) else "the start of the logs"
  extent: Text = if section.size() < layer.rows.size { ", {wording.stretch(section)}" } else { "" }
  parts: List<List<Text>> = [
    ["Coverage report for layer {id.number}{extent}", "From {start} to {timestamp(layer.now)}"],
    settings(layer.job),
    coverage(layer, section),
    [
      "Logs",
      log_summary(roller_log, layer.roller, id.start),
      log_summary(truck_log, layer.truck, id.start),
    ],
    short_stretches(layer, section),
    pass_map(layer, section),
  ]

  parts.map(lines => lines.join("\n  ")).join("\n\n") + "\n"
}

fn timestamp(moment: Moment) -> Text { "{time.Timestamp.of(moment.round_down(1s))}" }
fn number(value: job.Measure) -> Text { value.text().without_trailing_zeros() }

fn settings(job: Job) -> List<Text> {
  [
    "Settings",
    "Road width: {number(job.road_width_m)} m",
    "Drum width: {number(job.drum_width_m)} m",
    "Spray width: {number(job.spray_width_m)} m",
    "Target: {job.target_passes.with_noun("pass", "passes")}",
    "Speed limit: {number(job.max_speed_kmh)} km/h",
    "Spray speed limit: {number(job.max_spray_kmh)} km/h",
    "Drying limit: {job.drying_minutes} min",
    "Gap: reports over {number(job.max_gap_seconds)} s or {number(job.max_gap_m)} m apart",
  ]
}

fn coverage(layer: Layer, section: Span) -> List<Text> {
  totals = Totals.new(layer, section)
  var lines: List<Text> = ["Coverage of {section.size()} m: {totals.percent_done()}% done"]
  for condition in Condition.all {
    lines.push("{condition.label}: {totals.square_meters(condition)} m²")
  }

  var all = 0, counted = 0, too_fast = 0
  for row in layer.rows[section.from..section.to] {
    for patch in row {
      all += patch.passes.size
      counted += patch.counted
      too_fast += patch.passes.count(pass => pass.is_too_fast)
    }
  }

  not_damp = all - counted - too_fast
  lines.push("Patch crossings: {counted} counted, {too_fast} too fast, {not_damp} on dry gravel")
  lines
}

fn log_summary(log: PositionLog, track: Track, start: Moment?) -> Text {
  var parts: List<Text> = [
    if track.latest() is some(fix) { "read up to {timestamp(fix.time)}" } else { "no reports" },
    track.gaps(since: start).with_noun("gap", "gaps"),
    log.unreadable_lines.with_noun("bad line", "bad lines"),
  ]

  if log.problem is some(problem) { parts.push("can't read {problem}") }
  "{log.machine.name}: {parts.join(", ")}"
}

fn short_stretches(layer: Layer, section: Span) -> List<Text> {
  is_short = layer.rows[section.from..section.to].map(
    row => row.any(patch => patch.counted < layer.job.target_passes)
  )
  var lines: List<Text> = ["Stretches with a patch that's short of passes"]
  for rows in equal_runs(is_short, section.from) {
    if is_short[rows.from - section.from] { lines.push(wording.stretch(rows)) }
  }

  if lines.size == 1 { lines.push("none") }
  lines
}

fn pass_map(layer: Layer, section: Span) -> List<Text> {
  pictures = layer.rows[section.from..section.to].map(row => row.map(symbol).join(""))
  var lines: List<Text> = [
    "Counted passes, for each 0.25 m from the left edge to the right",
    "(. is not rolled, x is rolled but not counted, and + is over 9)",
  ]

  for rows in equal_runs(pictures, section.from) {
    lines.push("{pictures[rows.from - section.from]}  {wording.stretch(rows)}")
  }

  lines
}

fn symbol(patch: Patch) -> Text {
  if patch.passes.is_empty() { "." } else { wording.pass_symbol(patch.counted) }
}

// Splits a list wherever one item differs from the next. The items are numbered from `first`.
fn equal_runs<T: Equal>(items: [T], first: Size) -> List<Span> {
  var runs = List<Span>(), from: Size = 0
  for to in 1..=items.size {
    if to < items.size and items[to] == items[from] { continue }
    runs.push(Span { from: first + from, to: first + to })
    from = to
  }

  runs
}
