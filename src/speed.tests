// Speeds are in meters an hour, and stations in millimeters.
import math { tau }
import random
import vectors { vec2 }
import ./layer { Layer }
import ./position_log { PositionLog }
import ./report
import ./road { Place }
import ./segment { Point }
import ./track { Track }
import ./testing/fixes { at, drive, small_job, whole_road }
import ./testing/plain_speed
import ./testing/random_jobs { random_job, random_log }

// A negative speed is backward, and 0 is a wait.
data Leg { speed: Int, time: Duration }

fn fix_of(time: Moment, point: Point) -> Fix {
  place = Place { station: road.to_millimeters(point.y), offset: road.to_millimeters(point.x) }
  Fix { time, point, place, is_working: true }
}

// Logs a run along the center, with no scatter.
fn log_of(station: Int, legs: [Leg], interval: Duration) -> List<Fix> {
  List.filled_by(legs.sum(leg => leg.time.ms()) / interval.ms() + 1, index => {
    var meters = F64(station) / 1000.0, time_left = interval * index
    for leg in legs {
      spent = min(leg.time, time_left)
      meters += F64(leg.speed) * spent.float_seconds() / 3600.0
      time_left -= spent
    }

    fix_of(at(80s + interval * index), vec2(0.0, meters))
  })
}

// Moves the middle report along the road.
fn with_stray(take log: List<Fix>, millimeters: Int) -> List<Fix> {
  edit stray = log[log.size / 2]
  stray = fix_of(stray.time, stray.point + vec2(0.0, F64(millimeters) / 1000.0))
  log
}

// The last three always put a position the full 10 cm out.
type Scatter = exact | zigzag | anywhere | furthest | left_or_right | ahead_or_behind

fn scattered(log: [Fix], kind: Scatter, seed: u16 = 0) -> List<Fix> {
  var rng = random.new(seed)
  List.filled_by(log.size, index => {
    angle = rng.float() * tau
    direction = vec2(angle.cos(), angle.sin())
    either_way = if angle < tau / 2.0 { 0.1 } else { -0.1 }
    error = match kind {
      :exact => vec2(0.0, 0.0)
      :zigzag => vec2(if index % 2 == 0 { -0.05 } else { 0.05 }, 0.0)
      :anywhere => direction * (0.1 * rng.float().sqrt())
      :furthest => direction * 0.1
      :left_or_right => vec2(either_way, 0.0)
      :ahead_or_behind => vec2(0.0, either_way)
    }

    fix_of(log[index].time, log[index].point + error)
  })
}

// The rows that were crossed, in order.
data Rows { slow: List<Int> = [], too_fast: List<Int> = [] }

fn rows_of(log: [Fix], settings: Job = small_job) -> Rows {
  var track = Track.new(:roller, settings), rows = Rows {}
  _ = track.add(log)
  for crossing in track.sweep_until(at(1000h)) {
    if crossing.row < 0 { continue }  // The roller isn't on the road yet.
    if crossing.is_too_fast {
      rows.too_fast.push(crossing.row)
    } else {
      rows.slow.push(crossing.row)
    }
  }

  rows
}

test "a wait doesn't excuse a dash at ten reports a second" {
  legs = [Leg { speed: 0, time: 5s }, Leg { speed: 8000, time: 1s }]
  expect rows_of(log_of(9900, legs, 100ms)) == Rows { too_fast: [10, 11] }
}

test "a stray position that only just spans a row earns no pass" {
  parked = log_of(9950, [Leg { speed: 0, time: 10s }], 100ms)
  expect rows_of(with_stray(parked, 1100)) == Rows { too_fast: [10, 10] }
}

// The rates, above one report a second, for which README.md gives a margin.
const short_intervals = [500ms, 200ms, 100ms, 50ms]

type Station = Int where 20_000 <= it < 21_000
type WellOver = Int where 6000 <= it <= 20_000
type WellUnder = Int where 0 <= it <= 4000
type WaitMs = Int where 1000 <= it <= 3000
type StraySize = Int where 1000 <= it <= 10_000

test "no wait excuses a dash" (station: Station, wait_ms: WaitMs, speed: WellOver) {
  legs = [Leg { speed: 0, time: 1ms * wait_ms }, Leg { speed: speed * each(1, -1), time: 2s }]
  rows = rows_of(log_of(station, legs, each(short_intervals)))
  expect rows.slow.is_empty() and not rows.too_fast.is_empty()
}

test "no stray position earns a pass" (station: Station, speed: WellUnder, size: StraySize) {
  // With fewer reports than these, a meter's stray can't be told from speeding up.
  log = log_of(station, [Leg { speed, time: 4s }], each(200ms, 100ms, 50ms))
  earned = rows_of(log).slow
  counted = rows_of(with_stray(log, size * each(1, -1))).slow
  expect counted == earned.filter(row => counted.has(row))
}

// Returns the report's count of patch crossings, on a road of 20.2 m that's all damp.
fn reported(log: [Fix]) -> Text {
  var layer = Layer.new(Job { ..small_job, target_passes: 1 }, 20_200)
  layer.update(drive(0s, 0, 21), log, at(5m))
  text = report.compose(layer, whole_road(layer), PositionLog.new(:truck), PositionLog.new(:roller))
  counts = text.cut_text("Patch crossings: ").1 else panic("the report counts the crossings")
  counts.cut_text(", 0 on dry gravel").0
}

// Drives from -3 m to 23 m.
fn whole_run(speed: Int, interval: Duration = 100ms) -> List<Fix> {
  log_of(-3000, [Leg { speed, time: 26h / speed }], interval)
}

const all_counted = "160 counted, 0 too fast"
const all_too_fast = "0 counted, 160 too fast"

test "a zigzag in a slow roller's log costs no pass" {
  log = scattered(whole_run(4000), :zigzag)
  expect reported(log) == all_counted
  expect reported(log.chunks(10).map(ten => ten[0])) == all_counted
}

test "with random scatter, 4 km/h counts and 6 km/h doesn't" {
  (interval, seed) = (each(1s, 500ms, 200ms, 100ms, 50ms), u16(each(0..5)))
  expect reported(scattered(whole_run(4000, interval), :anywhere, seed)) == all_counted
  expect reported(scattered(whole_run(6000, interval), :anywhere, seed)) == all_too_fast
}

test "with no scatter, the limit is sharp" {
  expect reported(whole_run(4900)) == all_counted
  expect reported(whole_run(5100)) == all_too_fast
}

test "turning back doesn't excuse a dash" {
  out = Leg { speed: 8000, time: 6030ms }  // This ends at 10.4 m.
  expect reported(log_of(-3000, [out, Leg { ..out, speed: -8000 }], 100ms)) == all_too_fast
}

test "a parked roller's stray position counts for nothing" {
  parked = log_of(10_500, [Leg { speed: 0, time: 10s }], 100ms)
  expect reported(with_stray(parked, 2000)) == "0 counted, 16 too fast"
}

type SpeedLimit = Limit where 2 <= it <= 12
type Excess = Int where 1000 <= it <= 10_000
type IntervalMs = Int where 10 <= it <= 1500
type Percent = Int where -100 <= it <= 100
type LegMs = Int where 100 <= it <= 3000
type Route = List<(Percent, LegMs)> where it.size <= 8

// Logs a run whose first second is before the start of the road.
fn log_with_run_up(legs: [Leg], interval: Duration) -> List<Fix> {
  run_up = Leg { speed: legs[0].speed, time: 1s }
  log_of(-run_up.speed * 1000 / 3600 - 200, [run_up] + legs, interval)
}

test "a roller that's well under the limit loses no pass" (
  limit: SpeedLimit,
  route: Route,
  interval_ms: IntervalMs,
  kind: Scatter,
  seed: u16,
) {
  top_speed = limit.units - 1000
  legs = [Leg { speed: top_speed, time: 8s }]
    + route.map(((percent, ms)) => Leg { speed: top_speed * percent / 100, time: 1ms * ms })
  interval = each(1s, 500ms, 200ms, 100ms, 50ms, 1ms * interval_ms)
  log = scattered(log_with_run_up(legs, interval), kind, seed)
  settings = Job { ..small_job, max_speed_kmh: limit, max_gap_seconds: 1000, max_gap_m: 1000 }
  rows = rows_of(log, settings)
  expect rows.too_fast.is_empty() and rows.slow.has(0)

  // Nor does it if the logger drops half of its reports.
  var rng = random.new(seed)
  patchy = log.filter(fix => fix == log[0] or rng.below(2) == 0)
  expect rows_of(patchy, settings).too_fast.is_empty()
}

test "a roller that's well over the limit gains no pass" (
  limit: SpeedLimit,
  excess: Excess,
  interval_ms: IntervalMs,
  kind: Scatter,
  seed: u16,
) {
  legs = [Leg { speed: limit.units + excess, time: 10s }]
  interval = each(1s, 500ms, 200ms, 100ms, 50ms, 1ms * interval_ms)
  log = scattered(log_with_run_up(legs, interval), kind, seed)
  settings = Job { ..small_job, max_speed_kmh: limit }
  rows = rows_of(log, settings)
  expect rows.slow.is_empty() and rows.too_fast.has(0)

  // Nor does it if the logger drops half of its reports.
  var rng = random.new(seed)
  patchy = log.filter(fix => fix == log[0] or rng.below(2) == 0)
  expect rows_of(patchy, Job { ..settings, max_gap_seconds: 1000, max_gap_m: 1000 }).slow == []
}

test "a logger that's a millisecond slow doesn't let a fast roller gain passes" {
  legs = [Leg { speed: 13_000, time: 10s }]
  log = scattered(log_with_run_up(legs, 501ms), :ahead_or_behind)
  expect rows_of(log, Job { ..small_job, max_speed_kmh: 12 }).slow == []
}

test "no turn excuses a dash" (
  any_limit: SpeedLimit,
  excess: Excess,
  ms: LegMs,
  kind: Scatter,
  seed: u16,
) {
  // Above the default limit, a turn between reports half a second apart can hide a whole row.
  interval = each(short_intervals)
  limit: Limit = if interval == 500ms { min(any_limit, 5) } else { any_limit }
  out = Leg { speed: limit.units + excess, time: 2s + 1ms * ms }
  log = scattered(log_with_run_up([out, Leg { ..out, speed: -out.speed }], interval), kind, seed)
  rows = rows_of(log, Job { ..small_job, max_speed_kmh: limit })
  expect rows.slow.is_empty() and rows.too_fast.has(0)
}

type Rolling = Int where 1000 <= it < 10_000
type StraightRun = List<(Rolling, LegMs)> where it.size <= 8

test "a straight run with no scatter goes by its last second's average" (run: StraightRun) {
  per_second = each(1, 2, 5, 10, 20)
  log = log_of(0, run.map(((speed, ms)) => Leg { speed, time: 1ms * ms }), 1s / per_second)
  for end in 1..log.size {
    (from, to) = (log[max(end - per_second, 0)], log[end])
    millimeters = road.to_millimeters(to.point.y - from.point.y)
    expect ends_too_fast(log[..end + 1], small_job)
      == (millimeters * 3600 > 5000 * (to.time - from.time).ms())
  }
}

test "scatter doesn't hide a parked roller's stray position" (
  station: Station,
  size: StraySize,
  kind: Scatter,
  seed: u16,
) {
  parked = log_of(station, [Leg { speed: 0, time: 4s }], each(short_intervals))
  expect rows_of(with_stray(scattered(parked, kind, seed), size * each(1, -1))).slow.is_empty()
}

test "a dash and a slow run are told apart across a turn" (kind: Scatter, seed: u16) {
  // Each run turns at 8.5 m.
  (slow, fast) = (Leg { speed: 4000, time: 10_800ms }, Leg { speed: 8000, time: 5400ms })
  (out, back) = (List.filled_by(8, row => row), List.filled_by(8, row => 7 - row))
  interval = each(short_intervals)
  dash_back = log_of(-3500, [slow, Leg { ..fast, speed: -8000 }], interval)
  expect rows_of(scattered(dash_back, kind, seed)) == Rows { slow: out, too_fast: back }
  dash_out = log_of(-3500, [fast, Leg { ..slow, speed: -4000 }], interval)
  expect rows_of(dash_out) == Rows { slow: back, too_fast: out }

  // With scatter, the first row back can be logged just as it would be at 6 km/h.
  rows = rows_of(scattered(dash_out, kind, seed))
  expect rows.too_fast.first_items(8) == out and rows.slow.last_items(7) == back[1..]
}

test "each step of an uneven log is judged as a plain model judges it" (seed: u32) {
  var rng = random.new(seed)
  settings = random_job(edit rng)
  log = random_log(edit rng, 4, 400, has_spray: false)
  for end, is_too_fast in plain_speed.speeding(log, settings) {
    expect ends_too_fast(log[..=end], settings) == is_too_fast
  }
}
