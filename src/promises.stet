// What the crew relies on, proved of any layer. Layer's claims say exactly what each patch holds,
// and these check that rule from the crew's side. Stations and offsets are in millimeters.
import ./crossing_rules { crossings_of, final_crossing, is_unbroken, last_outside, longest_list }
import ./history { has_begun }
import ./job { Job }
import ./layer { Layer, spells_of }
import ./sweep { Fix, Machine, distance }
import ./track { Track, holds }

// Whether a log goes from one side of a row to the other, with no gap and with the spray on, in
// reports that are all dated after `start`.
pub spec fn spans(log: [Fix], start: Moment?, row: Size, machine: Machine, job: Job) -> Bool {
  any to in 0..log.size {
    any from in 0..to { goes_across(log, start, from, to, row, machine, job) }
  }
}

spec fn goes_across(
  log: [Fix],
  start: Moment?,
  from: Size,
  to: Size,
  row: Size,
  machine: Machine,
  job: Job,
) -> Bool {
  require from < to < log.size

  straddle(log[from], log[to], row)
    and (every index in from..to + 1 {
      log[index].is_working and if start is some(time) { time < log[index].time }
    })
    and every index in from + 1..to + 1 {
      not sweep.is_gap(log[index - 1], log[index], machine, job)
    }
}

spec fn straddle(from: Fix, to: Fix, row: Size) -> Bool {
  (first, last) = (from.place.station, to.place.station)
  min(first, last) <= row * 1000 and max(first, last) >= row * 1000 + 1000
}

// A gap paints nothing. Nor does a truck with its spray off, or a report from an earlier layer.
pub proof fn only_driven_ground_is_painted(layer: Layer, row: Size, lane: Size) {
  require row < layer.rows.size and lane < layer.rows[row].size

  spec patch = layer.rows[row][lane]
  spec start = layer.ids[row].start
  claim patch.spells.is_empty() or spans(layer.truck.swept_fixes(), start, row, :truck, layer.job)
  claim patch.passes.is_empty() or spans(layer.roller.swept_fixes(), start, row, :roller, layer.job)

  crossed_row_is_spanned(
    layer.truck.swept_fixes(),
    start,
    layer.truck.swept,
    row,
    :truck,
    layer.job,
  )
  crossed_row_is_spanned(
    layer.roller.swept_fixes(),
    start,
    layer.roller.swept,
    row,
    :roller,
    layer.job,
  )
}

proof fn crossed_row_is_spanned(
  log: [Fix],
  start: Moment?,
  size: Size,
  row: Size,
  machine: Machine,
  job: Job,
) {
  require size <= log.size <= longest_list and sweep.is_in_order(log)

  claim every crossing in crossings_of(log[..size], row, machine, job) {
    if has_begun(start, crossing.first_report) { spans(log, start, row, machine, job) }
  }

  if size > 0 {
    crossed_row_is_spanned(log, start, size - 1, row, machine, job)
    if last_outside(log[..size - 1], row) is some(from) {
      prove every crossing in final_crossing(log[..size], row, machine, job) {
        if has_begun(start, crossing.first_report) {
          goes_across(log, start, from, size - 1, row, machine, job)
        }
      }
    }
  }
}

// Whether each of these steps could be of a truck that keeps to its top speed, with both ends 10 cm
// out and the length rounded to a millimeter. The sides are in micrometers, times 3,600.
spec fn keeps_to_top_speed(log: [Fix], from: Size, to: Size, job: Job) -> Bool {
  require to < log.size

  every index in from + 1..to + 1 {
    (distance(log[index - 1], log[index]) * 1000 - 200_500) * 3600
      <= job.max_spray_kmh.units * (log[index].time.micros() - log[index - 1].time.micros())
  }
}

// Whether a truck was crossing a row at this time, in a way that it really could have.
spec fn could_water(log: [Fix], row: Size, time: Moment, job: Job) -> Bool {
  any to in 0..log.size {
    any from in 0..to { could_drive_across(log, from, to, row, time, job) }
  }
}

spec fn could_drive_across(
  log: [Fix],
  from: Size,
  to: Size,
  row: Size,
  time: Moment,
  job: Job,
) -> Bool {
  require from < to < log.size

  straddle(log[from], log[to], row)
    and keeps_to_top_speed(log, from, to, job)
    and log[to - 1].time <= time <= log[to].time
}

// No watering comes from a crossing that the truck could only have made at over its top speed.
pub proof fn strays_water_nothing(layer: Layer, row: Size, lane: Size) {
  require row < layer.rows.size and lane < layer.rows[row].size

  claim every spell in layer.rows[row][lane].spells {
    could_water(layer.truck.swept_fixes(), row, spell.from, layer.job)
  }

  crossings_keep_to_top_speed(layer.truck.swept_fixes(), layer.truck.swept, row, layer.job)
}

proof fn crossings_keep_to_top_speed(log: [Fix], size: Size, row: Size, job: Job) {
  require size <= log.size <= longest_list and sweep.is_in_order(log)

  claim every crossing in crossings_of(log[..size], row, :truck, job) {
    could_water(log, row, crossing.time, job)
  }

  if size > 0 {
    crossings_keep_to_top_speed(log, size - 1, row, job)
    if last_outside(log[..size - 1], row) is some(from) {
      prove every crossing in final_crossing(log[..size], row, :truck, job) {
        could_drive_across(log, from, size - 1, row, crossing.time, job)
      }
    }
  }
}

// A truck that keeps to its top speed waters all that it would with only the roller's kinds of gap,
// which take no account of speed.
pub proof fn top_speed_loses_no_watering(layer: Layer, row: Size, lane: Size) {
  require row < layer.rows.size and lane < layer.rows[row].size

  spec log = layer.truck.swept_fixes()
  claim if log.is_empty() or keeps_to_top_speed(log, 0, log.size - 1, layer.job) {
    layer.rows[row][lane].spells == spells_of(
      crossings_of(log, row, :roller, layer.job),
      layer.ids[row].start,
      lane,
      layer.job,
    )
  }

  top_speed_loses_no_crossing(log, row, layer.job)
}

proof fn top_speed_loses_no_crossing(log: [Fix], row: Size, job: Job) {
  require log.size <= longest_list

  claim if log.is_empty() or keeps_to_top_speed(log, 0, log.size - 1, job) {
    crossings_of(log, row, :truck, job) == crossings_of(log, row, :roller, job)
  }

  if log.size > 0 { top_speed_loses_no_crossing(log[..log.size - 1], row, job) }
}

// Whether every report could be of one spot on the ground, with each of them 10 cm out.
spec fn is_parked(log: [Fix]) -> Bool {
  every to in 0..log.size {
    every from in 0..to { distance(log[from], log[to]) <= 200 }
  }
}

// A parked machine paints nothing, wherever on the road its reports are placed.
pub proof fn parking_paints_nothing(layer: Layer, row: Size, lane: Size) {
  require row < layer.rows.size and lane < layer.rows[row].size

  spec patch = layer.rows[row][lane]
  claim if is_parked(layer.truck.swept_fixes()) { patch.spells.is_empty() }
  claim if is_parked(layer.roller.swept_fixes()) { patch.passes.is_empty() }

  // Neither machine has a crossing that goes far enough to be painted.
  parking_goes_nowhere(layer.truck.swept_fixes(), row, :truck, layer.job)
  parking_goes_nowhere(layer.roller.swept_fixes(), row, :roller, layer.job)
}

proof fn parking_goes_nowhere(log: [Fix], row: Size, machine: Machine, job: Job) {
  require log.size <= longest_list

  claim if is_parked(log) {
    crossings_of(log, row, machine, job).all(crossing => crossing.travel <= 200)
  }

  if log.size > 0 { parking_goes_nowhere(log[..log.size - 1], row, machine, job) }
}

// Whether a log goes one way over a row, with no break. It may wait, and have any number of
// reports.
spec fn is_one_run(log: [Fix], is_forward: Bool, row: Size, job: Job) -> Bool {
  log.first() is some(first)
    and is_past(first, not is_forward, row)
    and is_unbroken(log, 0, :roller, job)
    and every index in 1..log.size {
      step = log[index].place.station - log[index - 1].place.station
      if is_forward { step >= 0 } else { step <= 0 }
    }
}

spec fn is_past(fix: Fix, is_forward: Bool, row: Size) -> Bool {
  if is_forward { fix.place.station >= row * 1000 + 1000 } else { fix.place.station <= row * 1000 }
}

// Whether reports on either side of a row are always too far apart to be of one spot.
spec fn is_longer_than_scatter(log: [Fix], row: Size) -> Bool {
  every to in 0..log.size {
    every from in 0..to {
      if straddle(log[from], log[to], row) { distance(log[from], log[to]) > 201 }
    }
  }
}

// One run over a patch gives it one pass, however many reports fall on it, if a report since its
// layer began has the roller still short of it.
pub proof fn one_run_is_one_pass(layer: Layer, is_forward: Bool, row: Size, lane: Size) {
  require row < layer.rows.size and lane < layer.rows[row].size

  spec log = layer.roller.swept_fixes()
  spec start = layer.ids[row].start
  spec low = layer.job.lane_offset(lane) - layer.job.drum_width_m.units / 2
  spec high = layer.job.lane_offset(lane) + layer.job.drum_width_m.units / 2
  claim if is_one_run(log, is_forward, row, layer.job)
      and is_past(log[log.size - 1], is_forward, row)
      and log.any(fix => is_past(fix, not is_forward, row) and has_begun(start, fix.time))
      and is_longer_than_scatter(log, row)
      and log.all(fix => low < fix.place.offset < high) {
    layer.rows[row][lane].passes.size == 1
  }

  one_run_crosses_once(log, is_forward, row, layer.job)
  crossings_keep_between(log, low, high, row, layer.job)
  crossings_move(log, row, layer.job)
  crossing_follows_approach(log, is_forward, row, layer.job)
}

proof fn crossing_follows_approach(log: [Fix], is_forward: Bool, row: Size, job: Job) {
  require log.size <= longest_list and sweep.is_in_order(log)

  claim if is_one_run(log, is_forward, row, job) {
    every crossing in crossings_of(log, row, :roller, job) {
      log.all(fix => fix.time <= crossing.first_report or not is_past(fix, not is_forward, row))
    }
  }

  if log.size > 1 and is_one_run(log, is_forward, row, job) {
    one_run_crosses_once(log[..log.size - 1], is_forward, row, job)
    crossing_follows_approach(log[..log.size - 1], is_forward, row, job)
  }
}

proof fn crossings_move(log: [Fix], row: Size, job: Job) {
  require log.size <= longest_list

  claim if is_longer_than_scatter(log, row) {
    crossings_of(log, row, :roller, job).all(crossing => crossing.travel > 201)
  }

  if log.size > 0 { crossings_move(log[..log.size - 1], row, job) }
}

proof fn one_run_crosses_once(log: [Fix], is_forward: Bool, row: Size, job: Job) {
  require log.size <= longest_list

  claim if is_one_run(log, is_forward, row, job) {
    has_passed = is_past(log[log.size - 1], is_forward, row)
    crossings_of(log, row, :roller, job).size == Int(has_passed)
      and (has_passed or log.all(fix => not is_past(fix, is_forward, row)))
  }

  if log.size > 1 and is_one_run(log, is_forward, row, job) {
    one_run_crosses_once(log[..log.size - 1], is_forward, row, job)
  }
}

proof fn crossings_keep_between(log: [Fix], low: Int, high: Int, row: Size, job: Job) {
  require log.size <= longest_list

  claim if log.all(fix => low < fix.place.offset < high) {
    every crossing in crossings_of(log, row, :roller, job) {
      low < crossing.entry_offset < high and low < crossing.exit_offset < high
    }
  }

  if log.size > 0 {
    crossings_keep_between(log[..log.size - 1], low, high, row, job)
  }
}

spec fn have_same_reports(a: Track, b: Track) -> Bool {
  a.fixes.all(fix => holds(b.fixes, fix)) and b.fixes.all(fix => holds(a.fixes, fix))
}

// The same reports give a row the same patches at the same time, however they arrived, whatever the
// clock did in between and whatever layers the other rows are in.
pub proof fn arrival_order_is_ignored(a: Layer, b: Layer, row: Size, lane: Size) {
  require a.job == b.job and a.now == b.now and a.rows.size == b.rows.size
  require have_same_reports(a.truck, b.truck) and have_same_reports(a.roller, b.roller)
  require row < a.rows.size and lane < a.job.lane_count() and a.ids[row].start == b.ids[row].start

  claim a.rows[row][lane] == b.rows[row][lane]

  same_reports_are_swept(a.truck, b.truck, a.now)
  same_reports_are_swept(a.roller, b.roller, a.now)
}

proof fn same_reports_are_swept(a: Track, b: Track, now: Moment) {
  require have_same_reports(a, b) and a.is_swept_until(now) and b.is_swept_until(now)

  claim identical(a.fixes, b.fixes) and a.swept == b.swept

  // There's only one way to put the same reports in order of time.
  same_members_sorted(a.fixes, b.fixes, (earlier, later) => earlier.time < later.time)
}
