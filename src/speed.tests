// Speeds are in meters an hour, and stations in millimeters.
import vectors { vec2 }
import ./helpers { at, small_job }
import ./road { Place, Point }
import ./track { Track }

// A negative speed is backward, and 0 is a wait.
data Leg { speed: Int, time: Duration }

fn fix_of(time: Moment, point: Point) -> Fix {
  place = Place { station: road.to_millimeters(point.y), offset: road.to_millimeters(point.x) }
  Fix { time, point, place, is_working: true }
}

// Logs a run along the center, with no scatter.
fn log_of(station: Int, legs: [Leg], interval: Duration) -> List<Fix> {
  List.filled_by(legs.sum(leg => leg.time.ms()) / interval.ms() + 1, index => {
    var meters = F64(station) / 1000.0, time_left = interval * index
    for leg in legs {
      spent = min(leg.time, time_left)
      meters += F64(leg.speed) * spent.float_seconds() / 3600.0
      time_left -= spent
    }

    fix_of(at(80s + interval * index), vec2(0.0, meters))
  })
}

// Moves the middle report along the road.
fn with_stray(take log: List<Fix>, millimeters: Int) -> List<Fix> {
  edit stray = log[log.size / 2]
  stray = fix_of(stray.time, stray.point + vec2(0.0, F64(millimeters) / 1000.0))
  log
}

// The rows that were crossed, in order.
data Rows { slow: List<Int> = [], too_fast: List<Int> = [] }

fn rows_of(log: [Fix], settings: Job = small_job) -> Rows {
  var track = Track.new(), rows = Rows {}
  _ = track.add(log)
  for crossing in track.sweep_until(at(1000h), settings) {
    if crossing.row < 0 { continue }  // The roller isn't on the road yet.
    if crossing.is_too_fast {
      rows.too_fast.push(crossing.row)
    } else {
      rows.slow.push(crossing.row)
    }
  }

  rows
}

test "a wait doesn't excuse a dash at ten reports a second" {
  legs = [Leg { speed: 0, time: 5s }, Leg { speed: 8000, time: 1s }]
  expect rows_of(log_of(9900, legs, 100ms)) == Rows { too_fast: [10, 11] }
}

test "a stray position that only just spans a row earns no pass" {
  parked = log_of(9950, [Leg { speed: 0, time: 10s }], 100ms)
  expect rows_of(with_stray(parked, 1100)) == Rows { too_fast: [10, 10] }
}

// The rates, above one report a second, for which README.md gives a margin.
const short_intervals = [500ms, 200ms, 100ms, 50ms]

type Station = Int where 20_000 <= it < 21_000
type WellOver = Int where 6000 <= it <= 20_000
type WellUnder = Int where 0 <= it <= 4000
type WaitMs = Int where 1000 <= it <= 3000
type StraySize = Int where 1000 <= it <= 10_000

test "no wait excuses a dash" (station: Station, wait_ms: WaitMs, speed: WellOver) {
  legs = [Leg { speed: 0, time: 1ms * wait_ms }, Leg { speed: speed * each(1, -1), time: 2s }]
  rows = rows_of(log_of(station, legs, each(short_intervals)))
  expect rows.slow.is_empty() and not rows.too_fast.is_empty()
}

test "no stray position earns a pass" (station: Station, speed: WellUnder, size: StraySize) {
  // With fewer reports than these, a meter's stray can't be told from speeding up.
  log = log_of(station, [Leg { speed, time: 4s }], each(200ms, 100ms, 50ms))
  earned = rows_of(log).slow
  counted = rows_of(with_stray(log, size * each(1, -1))).slow
  expect counted == earned.filter(row => counted.has(row))
}
