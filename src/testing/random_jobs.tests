// Makes up small jobs and their logs, for tests. Values come from coarse grids, so that reports
// often fall right on an edge or a limit.
import random { Rng }
import ../job { Job, Measure }
import ../span { Span }
import ../sweep { Fix }
import ./fixes { at, drive, fix_at }

pub fn one_of<T: Copy>(edit rng: Rng, choices: [T]) -> T { choices[rng.below(choices.size)] }

pub fn random_job(edit rng: Rng) -> Job {
  Job {
    road_width_m: Measure.units(500 + 50 * rng.below(50)),
    drum_width_m: Measure.units(500 + 50 * rng.below(40)),
    spray_width_m: Measure.units(500 + 50 * rng.below(80)),
    target_passes: 1 + rng.below(3),
    max_speed_kmh: Measure.units(one_of(edit rng, [900, 3600, 5000, 7200, 12_000])),
    max_spray_kmh: Measure.units(one_of(edit rng, [1800, 3600, 7200, 30_000, 1_000_000])),
    drying_minutes: 1 + rng.below(4),
    warning_minutes: 1 + rng.below(2),
    max_gap_seconds: Measure.units(one_of(edit rng, [500, 1000, 3000, 30_000])),
    max_gap_m: Measure.units(one_of(edit rng, [500, 2000, 15_000])),
  }
}

// A machine goes up and down a road, and off its ends. Now and then it changes its speed, its side
// or its rate of reports, turns its spray off or on, falls silent or logs a stray position.
pub fn random_log(edit rng: Rng, meters: Int, reports: Size, has_spray: Bool) -> List<Fix> {
  var elapsed = 0s, station = 0, offset = 0, is_working = true
  var interval = 1s, millimeters_a_second = 1000, direction = 1
  List.filled_by(reports, _ => {
    var stray = 0
    match rng.below(30) {
      0..=2 => interval = one_of(edit rng, [50ms, 100ms, 200ms, 300ms, 500ms, 700ms, 1s, 2s, 3s])
      3..=5 => millimeters_a_second = one_of(edit rng, [0, 500, 1000, 1000, 1500, 2000, 4000])
      6..=7 => direction = -direction
      8..=9 => offset = 125 * (rng.below(17) - 8)
      10 => elapsed += one_of(edit rng, [1ms, 3s, 30s, 1m])
      11 => stray = one_of(edit rng, [-2500, -1000, 1000, 2500])
      12 => is_working = not has_spray
      13..=18 => is_working = true
      else => {}
    }

    if station <= -500 { direction = 1 }
    if station >= meters * 1000 + 500 { direction = -1 }
    elapsed += interval
    station += direction * millimeters_a_second * interval.ms() / 1000
    Fix { ..fix_at(elapsed, station + stray, offset), is_working }
  })
}

// Half of the time, this is the whole road.
pub fn random_stretch(edit rng: Rng, meters: Size) -> Span {
  if rng.below(2) == 0 { return Span { from: 0, to: meters } }
  from = rng.below(meters)
  Span { from, to: from + 1 + rng.below(meters - from) }
}

// Returns the meters at which sections meet or the road ends.
pub fn random_ends(edit rng: Rng, meters: Size) -> List<Int> {
  List
    .filled_by(meters + 1, meter => meter)
    .filter(meter => meter % meters == 0 or rng.below(6) == 0)
}

pub data Work { job: Job, meters: Size, truck: List<Fix>, roller: List<Fix>, now: Moment }

// Straight runs over parts of a road, which tend to leave patches in every condition.
pub fn random_work(edit rng: Rng) -> Work {
  meters = 1 + rng.below(40)
  Work {
    job: Job {
      ..random_job(edit rng),
      max_speed_kmh: 5,
      max_spray_kmh: 30,
      max_gap_seconds: 3,
      max_gap_m: 15,
    },
    meters,
    truck: random_runs(edit rng, meters, 4, 90s),
    roller: random_runs(edit rng, meters, 8, 45s),
    now: at(1s * (90 + rng.below(300))),
  }
}

// One run in five is at twice the usual speed.
fn random_runs(edit rng: Rng, meters: Size, count: Size, spacing: Duration) -> List<Fix> {
  runs = List.filled_by(count, index => {
    (from, to) = (rng.below(meters / 2 + 1), meters - rng.below(meters / 2 + 1))
    (offset, haste) = (250 * (rng.below(7) - 3), one_of(edit rng, [1, 1, 1, 1, 2]))
    drive(0s, from, to, offset)
      .map(fix => Fix { ..fix, time: at(spacing * index + (fix.time - at(0s)) / haste) })
  })

  runs.flatten()
}
