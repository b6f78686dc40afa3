import random { Rng }
import ./testing/fixes { at, drive, fix_at, small_job }
import ./testing/plain_speed { is_break, is_truck_break, speeding }
import ./testing/random_jobs { one_of, random_job, random_log }

// Returns a line for each row, with a digit for each patch.
fn counts(layer: Layer) -> List<Text> {
  layer.rows.map(row => row.map(patch => "{patch.counted}").join(""))
}

fn counts_after(truck: [Fix], roller: [Fix]) -> List<Text> {
  var layer = Layer.new(small_job, 3000)
  layer.update(truck, roller, at(1000h))
  counts(layer)
}

const bare = "0000000000000000"
const middle = "0000111111110000"

test "the drum paints its own width, and overlapping runs add up" {
  expect counts_after(drive(0s, 0, 3), drive(1m, 0, 3, offset: -1000) + drive(2m, 2, 0))
    == ["1111222211110000", "1111222211110000", "1111111100000000"]
}

test "only what was sprayed is damp, and driving off the road paints nothing more" {
  expect counts_after(drive(0s, -5, 2, offset: 2500), drive(1m, 9, -9))
    == ["0000000000110000", "0000000000110000", bare]
}

test "a swerve paints only what the drum covered from edge to edge" {
  expect counts_after(drive(0s, 0, 3), [fix_at(60s, 0), fix_at(62s, 1000, offset: 1000)])
    == ["0000000011110000", bare, bare]
}

test "a gap in the truck's log leaves the gravel dry" {
  expect counts_after(drive(0s, 0, 1) + drive(10s, 2, 3), drive(1m, 0, 3)) == [middle, bare, middle]
}

test "the map follows the clock, even backward" {
  var layer = Layer.new(small_job, 3999)
  layer.update(drive(0s, 0, 3), drive(60s, 0, 3), at(62s))
  expect counts(layer) == [middle, middle, bare]
  layer.update([], [], at(61s))
  expect counts(layer) == [middle, bare, bare]
}

// A generated log. Its stations are in half meters, so that the model can walk it in such steps.
type HalfMeters = Int where -1 <= it <= 7

table Pause | time: Duration {
  one       | 1s
  two       | 2s
  three     | 3s
  dropout   | 4s
  rest      | 15m
}

table Side | offset: Int {
  center   | 0
  left     | -700
  right    | 1300
}

data Move { to: HalfMeters, after: Pause, side: Side }

fn log_of(start: Duration, moves: [Move]) -> List<Fix> {
  var elapsed = start
  moves.map(move => {
    elapsed += move.after.time
    fix_at(elapsed, move.to * 500, move.side.offset)
  })
}

// Follows one machine past one patch, and returns when it crossed it without passing `top_speed`,
// which is in millimeters a second.
fn model_crossings(log: [Fix], row: Int, lane: Int, reach: Int, top_speed: F64) -> List<Moment> {
  var times = List<Moment>(), came_from: Int? = none, is_good = false
  for index in 1..log.size {
    (from, to) = (log[index - 1], log[index])
    (along, across) = (to.place.station - from.place.station, to.place.offset - from.place.offset)
    elapsed = to.time - from.time
    if elapsed > 3s {
      came_from = none
      continue
    }

    is_slow = F64(along * along + across * across).sqrt() <= top_speed * elapsed.float_seconds()
    is_good = is_good and is_slow
    steps = max(along.abs() / 500, 1)
    for step in 0..=steps {
      station = from.place.station + along * step / steps
      if station != row * 1000 and station != row * 1000 + 1000 { continue }
      offset = from.place.offset + across * step / steps
      is_under = offset - reach <= lane * 250 - 1875 < offset + reach
      if came_from is some(other) and other != station and is_good and is_under {
        times.push(from.time + elapsed * step / steps)
      }

      (came_from, is_good) = (station, is_under and is_slow)
    }
  }

  times
}

fn model_counts(truck: [Fix], roller: [Fix]) -> List<Text> {
  List.filled_by(3, row => {
    digits = List.filled_by(16, lane => {
      waterings = model_crossings(truck, row, lane, 2000, F64.infinity())
      passes = model_crossings(roller, row, lane, 1000, 5000.0 / 3.6)
      "{passes.count(pass => waterings.any(watered => 0s <= pass - watered <= 30m))}"
    })

    digits.join("")
  })
}

test "the map matches a plain model, however the reports arrive" (
  truck_moves: List<Move>,
  roller_moves: List<Move>,
  seed: u8,
) {
  // The truck begins with a full run, or few passes would be on damp gravel.
  var truck = drive(0s, 0, 3) + log_of(20m, truck_moves), roller = log_of(0s, roller_moves)
  expected = model_counts(truck, roller)
  expect counts_after(truck, roller) == expected

  // Now they arrive shuffled, a few at a time, and with repeats.
  var rng = random.new(seed), layer = Layer.new(small_job, 3000)
  rng.shuffle(edit truck)
  rng.shuffle(edit roller)
  for _ in 0..5 {
    layer.update(
      truck[..rng.below(truck.size + 1)],
      roller[..rng.below(roller.size + 1)],
      at(1000h),
    )
  }

  layer.update(truck, roller, at(1000h))
  expect counts(layer) == expected
}

// The first report to arrive for each time from `start` to `now`, in order of time.
fn model_log(arrived: [Fix], start: Moment?, now: Moment) -> List<Fix> {
  var by_time = Map<Moment, Fix>()
  for fix in arrived {
    if fix.time > now or (start is some(time) and fix.time <= time) { continue }
    if not by_time.has(fix.time) { by_time[fix.time] = fix }
  }

  by_time.values().sorted_by(fix => fix.time)
}

// Follows one machine past one row, and returns each lane's crossings. Reports up to `start` only
// serve to judge its speed.
fn model_row(
  log: [Fix],
  row: Int,
  start: Moment?,
  bar_width: Width,
  job: Job,
  is_gap: fn(Fix, Fix, Job) -> Bool,
) -> List<List<Pass>> {
  var lanes = List.filled((job.road_width_m.units + 125) / 250, List<Pass>())
  var touched: (Int, Int)? = none, has_sped = false
  too_fast = speeding(log, job)
  for index in 1..log.size {
    (from, to) = (log[index - 1], log[index])
    if start is some(begun) and from.time <= begun { continue }
    if is_gap(from, to, job) or not from.is_working or not to.is_working {
      touched = none
      continue
    }

    has_sped = has_sped or too_fast[index]
    (first, last) = (from.place.station, to.place.station)
    for edge in [row * 1000, row * 1000 + 1000].sorted_by(station => (station - first).abs()) {
      if first == last or edge < min(first, last) or edge > max(first, last) { continue }
      offset =
        from.place.offset + (to.place.offset - from.place.offset) * (edge - first) / (last - first)
      time = from.time + (to.time - from.time) * (edge - first) / (last - first)
      if touched is some((other_edge, other_offset)) and other_edge != edge {
        leftmost = 125 - 125 * lanes.size
        for lane, edit passes in lanes {
          is_under = [offset, other_offset].all(center => {
            -bar_width.units <= 2 * (leftmost + 250 * lane - center) < bar_width.units
          })

          if is_under { passes.push(Pass { time, is_too_fast: has_sped }) }
        }
      }

      (touched, has_sped) = ((edge, offset), too_fast[index])
    }
  }

  lanes
}

fn model_gaps(log: [Fix], job: Job, is_gap: fn(Fix, Fix, Job) -> Bool) -> Int {
  var gaps = 0
  for index in 1..log.size { gaps += Int(is_gap(log[index - 1], log[index], job)) }
  gaps
}

fn expect_map_of(layer: Layer, truck: [Fix], roller: [Fix], starts: [Moment?], job: Job) {
  damp_for = 1m * job.drying_minutes
  for row, patches in layer.rows {
    start = starts[row]
    expect layer.truck.gaps(start)
      == model_gaps(model_log(truck, start, layer.now), job, is_truck_break)
    expect layer.roller.gaps(start)
      == model_gaps(model_log(roller, start, layer.now), job, is_break)
    waterings = model_row(truck, row, start, job.spray_width_m, job, is_truck_break)
    passes = model_row(roller, row, start, job.drum_width_m, job, is_break)
    expect patches.map(patch => patch.passes) == passes
    for lane, patch in patches {
      times = waterings[lane].map(watering => watering.time)
      expect patch.spells == times.map(time => Spell { from: time, until: time + damp_for })
      expect patch.counted == passes[lane].count(pass => {
        not pass.is_too_fast and times.any(time => 0s <= pass.time - time <= damp_for)
      })
    }
  }
}

const polls = 6

// Shares a log among the polls. A few reports come early or late, and a few come twice, with
// another position for the same time.
fn deliveries(edit rng: Rng, log: [Fix]) -> List<List<Fix>> {
  var batches = List.filled(polls, List<Fix>())
  for index, fix in log {
    poll = if rng.below(40) == 0 { rng.below(polls) } else { index * polls / log.size }
    batches[poll].push(fix)
    if rng.below(20) == 0 {
      rival = Fix { ..one_of(edit rng, log), time: fix.time }
      batches[if rng.below(2) == 0 { poll } else { rng.below(polls) }].push(rival)
    }
  }

  batches
}

test "any job's map matches a plain model after each poll, wherever the clock goes" (seed: u32) {
  var rng = random.new(seed)
  settings = random_job(edit rng)
  truck = random_log(edit rng, 3, 90, has_spray: true)
  roller = random_log(edit rng, 3, 120, has_spray: false)
  starts: List<Moment> = if rng.below(3) == 0 { [roller[rng.below(20)].time] } else { [] }
  (truck_polls, roller_polls) = (deliveries(edit rng, truck), deliveries(edit rng, roller))

  var layer = Layer.new(settings, 3000, History { starts })
  var row_starts: List<Moment?> = List.filled(3, starts.last())
  for poll in 0..polls {
    // The clock is near the roller's latest report, or else anywhere.
    latest = (poll + 1) * roller.size / polls - 1
    now = roller[
      if rng.below(4) == 0 { rng.below(roller.size) } else { latest - rng.below(10) }
    ].time + one_of(edit rng, [-1ms, 0s, 2s])
    layer.update(truck_polls[poll], roller_polls[poll], now)

    // Now and then a section begins a layer, wherever the machines are. Row 0 is left as it is.
    if rng.below(4) == 0 {
      (from_m, to_m) = one_of(edit rng, [(1, 2), (1, 3), (2, 3)])
      layer.begin_section(SectionStart { from_m, to_m, time: now })
      for edit start in row_starts[from_m..to_m] { start = max(start else now, now) }
    }

    expect_map_of(
      layer,
      model_log(truck_polls[..=poll].flatten(), starts.last(), now),
      model_log(roller_polls[..=poll].flatten(), starts.last(), now),
      row_starts,
      settings,
    )
  }
}

test "a crossing that's under way is lost only if its own section begins a layer" {
  var layer = Layer.new(small_job, 3000)
  layer.update([], List.filled_by(7, step => fix_at(500ms * step, 500 * step)), at(1500ms))
  (from_m, to_m, expected) = each((0, 1, [0, 1, 1]), (1, 3, [1, 0, 1]), (2, 3, [1, 1, 1]))
  layer.begin_section(SectionStart { from_m, to_m, time: at(1500ms) })
  layer.update([], [], at(1m))
  expect layer.rows.map(row => row[8].passes.size) == expected
}
