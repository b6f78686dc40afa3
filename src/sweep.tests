import vectors { vec2 }
import ./testing/fixes { at, fix_at, small_job }

fn rows_crossed(fixes: [Fix]) -> List<Int> {
  var sweep = Sweep.new()
  fixes
    .flat_map(next => sweep.advance(next, false, :roller, small_job))
    .map(crossing => crossing.row)
}

// The stations are reported a second apart.
fn rows_along(stations: [Int]) -> List<Int> {
  rows_crossed(List.filled_by(stations.size, i => fix_at(1s * i, stations[i])))
}

test "a row is crossed once, with many reports on it or none" {
  expect rows_along([-100, 100, 300, 500, 700, 900, 1100]) == [0]
  expect rows_along([-100, 3100]) == [0, 1, 2]
  expect rows_along([0, 1000, 1000, 2000]) == [0, 1]
}

test "reversing crosses a row again, but not the one where the roller turned" {
  expect rows_along([0, 2600, 0]) == [0, 1, 1, 0]
}

type Wander = Int where -499 <= it <= 499

test "a parked roller crosses nothing" (station: i32, wanders: List<Wander>) {
  expect rows_along(wanders.map(wander => Int(station) + wander)).is_empty()
}

type Station = Int where -5000 <= it <= 5000

test "reporting more often changes nothing" (start: Station, turns: List<(Station, u8)>) {
  var sparse: List<Int> = [start], dense: List<Int> = [start], from: Int = start
  for (to, extra) in turns {
    steps = Int(extra) % 10 + 1
    for step in 1..=steps { dense.push(from + (to - from) * step / steps) }
    sparse.push(to)
    from = to
  }

  expect rows_along(dense) == rows_along(sparse)
}

test "a gap leaves out every row that it reaches into" {
  expect rows_crossed([fix_at(0s, 0), fix_at(1s, 1500), fix_at(4s, 3500), fix_at(5s, 5000)])
    == [0, 1, 2, 3, 4]
  expect rows_crossed([fix_at(0s, 0), fix_at(1s, 1500), fix_at(4001ms, 3500), fix_at(5s, 5000)])
    == [0, 4]
  expect rows_along([0, 15_000]).size == 15
  expect rows_along([0, 15_001]).is_empty()
  expect rows_crossed([fix_at(0s, 0), fix_at(1s, 2000, offset: 15_001)]).is_empty()
}

test "two reports that are 17 m apart on a slant make a gap" {
  expect rows_crossed([fix_at(0s, 2000, offset: -5000), fix_at(3s, 16_000, offset: 5000)]) == []
}

test "the spray has to be on at both ends of a step" {
  dry = Fix { ..fix_at(2s, 2000), is_working: false }
  expect rows_crossed([fix_at(0s, 0), fix_at(1s, 1000), dry, fix_at(3s, 3000), fix_at(4s, 4000)])
    == [0, 3]
}

test "a crossing's time and offsets are interpolated" {
  var sweep = Sweep.new()
  _ = sweep.advance(fix_at(0s, 1500), false, :roller, small_job)
  time = at(1500ms)
  expect sweep.advance(fix_at(2s, -500, offset: 400), false, :roller, small_job) == [
    Crossing {
      row: 0,
      time,
      first_report: at(0s),
      entry_offset: 100,
      exit_offset: 300,
      travel: 2040,
      is_too_fast: false,
    },
  ]
}

test "speeding over any part of a row spoils that crossing" {
  var sweep = Sweep.new(), crossings = List<Crossing>()
  for second, station in [0, 1900, 2100, 4000] {
    crossings.extend(
      sweep.advance(fix_at(1s * second, station), station == 2100, :roller, small_job)
    )
  }

  expect crossings.map(crossing => crossing.is_too_fast) == [false, true, true, false]
}

test "a spraying truck may go 20 cm beyond what its top speed covers, and no further" {
  (time, longest) = each((1s, 8533), (100ms, 1033), (600ms, 5200), (62_500us, 721))
  expect not is_gap(fix_at(0s, 0), fix_at(time, longest), :truck, small_job)
  expect is_gap(fix_at(0s, 0), fix_at(time, longest + 1), :truck, small_job)
  expect is_gap(fix_at(0s, 0), fix_at(time, 0, offset: longest + 1), :truck, small_job)
  expect not is_gap(fix_at(0s, 0), fix_at(time, longest + 1), :roller, small_job)
}

type Micros = Int where 1 <= it <= 3_000_000

test "a step at any top speed is no gap, with both ends 10 cm out the worst way" (
  top_speed: job.Limit,
  micros: Micros,
) {
  settings = Job { ..small_job, max_spray_kmh: top_speed, max_gap_m: 1000 }
  nanometers = top_speed.units * micros * 10 / 36 + 200_000_000
  to = Fix {
    ..fix_at(1us * micros, nanometers / 1_000_000),
    point: vec2(0.0, F64(nanometers) / 1e9),
  }

  expect not is_gap(fix_at(0s, 0), to, :truck, settings)
}
