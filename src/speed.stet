// Judges the roller's speed from position reports that may each be 10 cm out.
import ./job { Job, Limit, patch_length }
import ./road { Millimeters }
import ./sweep { Fix, distance, is_gap, is_in_order, scatter }

// Speed is averaged over the reports of the last second, since with many reports a second, each
// step is too short to measure.
const speed_window = 1s

// Scatter mustn't sway the verdict on a speed that's this far from the limit, in meters an hour.
const margin = 1000

// Whether the last step was over the speed limit.
pub fn ends_too_fast(fixes: [Fix], job: Job) -> Bool {
  require fixes.size > 0

  spec last = fixes.size - 1
  spec limit = job.max_speed_kmh.units

  // A machine that's never logged over the limit is never too fast.
  claim if keeps_to(fixes, 0, limit, 0) { not result }

  // Nor is one that's logged with scatter, on any route and at any rate, if it has kept 1 km/h
  // under the limit for two seconds, or for the one second since its log began or had a gap.
  claim every from in 0..last {
    if is_in_order(fixes)
        and has_no_gap(fixes, from, last, job)
        and keeps_to(fixes, from, limit - 1000, 201)
        and fixes[last].time - fixes[from].time
          >= if begins_run(fixes, from, job) { 1s } else { 2s } {
      not result
    }
  }

  // One that has driven straight at 1 km/h over the limit for as long is too fast, at any rate.
  claim every from in 0..last {
    if is_in_order(fixes)
        and has_no_gap(fixes, from, last, job)
        and keeps_up(fixes, from, limit + 1000)
        and fixes[last].time - fixes[from].time
          >= if begins_run(fixes, from, job) { 1s } else { 2s } {
      result
    }
  }

  // A step of a second or more is judged by itself, and by the limit alone.
  claim if last > 0 and has_no_gap(fixes, last - 1, last, job) and is_in_order(fixes) {
    if fixes[last].time - fixes[last - 1].time >= 1s {
      result == outruns(fixes[last - 1], fixes[last], limit, 0)
    }
  }

  // A last second that averages over the limit is too fast.
  claim every from in 0..last {
    if is_second(fixes, from, last, job) and outruns(fixes[from], fixes[last], limit, 0) { result }
  }

  // So is a stray position: a step of a meter or more, at over twice the limit.
  claim if last > 0 and has_no_gap(fixes, last - 1, last, job) {
    (from, to) = (fixes[last - 1], fixes[last])
    if distance(from, to) >= 1000 and outruns(from, to, 2 * limit, 0) { result }
  }

  // A wait doesn't excuse a dash.
  claim every index in 0..last {
    if fixes[last].time - fixes[index].time <= 1s and dashes_after(fixes, index, job) { result }
  }

  // Nor does a turn, if the last second has a report inside it.
  claim every index in 1..last {
    if fixes[last].time - fixes[min(index, last - 2)].time <= 1s
        and dashes_back(fixes, index, job) {
      result
    }
  }

  end = fixes.size - 1
  if begins_run(fixes, end, job) { return false }

  start = window_start(fixes, end, job)
  if is_fast_on_average(fixes, start, job) { return true }
  if start == end - 1 { return false }  // One step has no reports inside it to look at.

  is_jump(Stretch(fixes[end - 1], fixes[end]), job.max_speed_kmh)
    or dashes_from_halt(fixes, start, job)
    or dashes_through_turn(fixes, start, job)
}

// Whether a report is the first, or the first after a gap.
fn begins_run(fixes: [Fix], index: Size, job: Job) -> Bool {
  index == 0 or is_gap(fixes[index - 1], fixes[index], :roller, job)
}

// Goes back from `end` by one step, or as many as fit in the window, but never across a gap.
fn window_start(fixes: [Fix], end: Size, job: Job) -> Size {
  require end < fixes.size

  claim result <= end and (result == end) == begins_run(fixes, end, job)
  claim has_no_gap(fixes, result, end, job)
  claim result >= end - 1 or fixes[end].time - fixes[result].time <= 1s
  claim begins_run(fixes, result, job) or fixes[end].time - fixes[result - 1].time > 1s

  var start = end
  while not begins_run(fixes, start, job) {
    if start < end and fixes[end].time - fixes[start - 1].time > speed_window { break }
    start -= 1
  }

  start
}

// This uses only the ends of the window, since adding up its steps would add up their scatter.
fn is_fast_on_average(fixes: [Fix], start: Size, job: Job) -> Bool {
  require start < fixes.size

  spec end = fixes[fixes.size - 1]
  spec top_speed = job.max_speed_kmh.units
  claim result
    == (shows_dash(fixes[start], end, top_speed)
      or if begins_run(fixes, start, job) {
        outruns(fixes[start], end, top_speed, 0)
      } else {
        could_be_well_over(fixes[start], end, top_speed)
          and outruns(fixes[start - 1], end, top_speed, 0)
      })

  (last, limit) = (fixes[fixes.size - 1], job.max_speed_kmh)
  window = Stretch(fixes[start], last)
  if window.is_dash(limit) { return true }
  if begins_run(fixes, start, job) { return window.is_over(limit.units) }

  // Uneven reports can leave the window too short to tell, and then one more step settles it.
  window.may_be_well_over(limit) and Stretch(fixes[start - 1], last).is_over(limit.units)
}

// A stray position can span a whole row in one step, and still leave the average under the limit.
fn is_jump(step: Stretch, limit: Limit) -> Bool {
  step.length >= patch_length and step.is_over(2 * limit.units)
}

// Whether the window ends in a dash that came after a wait or a turn, which lowers the average.
fn dashes_from_halt(fixes: [Fix], start: Size, job: Job) -> Bool {
  require start < fixes.size

  spec end = fixes.size - 1
  spec limit = job.max_speed_kmh.units
  claim if result {
    any dash in start..end { shows_dash(fixes[dash], fixes[end], limit) }
  }

  claim every halt in start..end {
    if dashes_after(fixes, halt, job) { result }
  }

  last = fixes[fixes.size - 1]
  var has_dashed = false
  for index in reverse start..fixes.size - 1 {
    invariant has_dashed == any dash in index..end { shows_dash(fixes[dash], last, limit) }
    invariant every halt in index..end { not dashes_after(fixes, halt, job) }

    has_dashed = has_dashed or Stretch(fixes[index], last).is_dash(job.max_speed_kmh)
    if has_dashed and is_halt(fixes[window_start(fixes, index, job)], fixes[index], last) {
      return true
    }
  }

  false
}

// Whether the machine came no nearer to `goal` than scatter in each second would explain.
fn is_halt(from: Fix, to: Fix, goal: Fix) -> Bool {
  headway = distance(from, goal) - distance(to, goal)
  speed_window * headway < (to.time - from.time) * scatter
}

// Whether the machine came up to a turn too fast, and has gone a row's length back without showing
// that it has slowed down. The way back may be too short to show a dash by itself.
fn dashes_through_turn(fixes: [Fix], start: Size, job: Job) -> Bool {
  require start < fixes.size

  claim if result {
    any to in start..fixes.size - 1 {
      any from in 0..to + 1 {
        (from >= to - 1 or fixes[to].time - fixes[from].time <= 1s)
          and has_no_gap(fixes, from, to, job)
          and shows_dash(fixes[from], fixes[to], job.max_speed_kmh.units)
      }
    }
  }

  claim every index in start..fixes.size - 1 {
    if dashes_back(fixes, index, job) { result }
  }

  (last, limit) = (fixes[fixes.size - 1], job.max_speed_kmh)
  for index in start..fixes.size - 1 {
    // If the turn is in this step, the step's own length says nothing about the speed.
    (before, after) = (fixes[index], fixes[index + 1])
    if not Stretch(after, last).may_be_well_over(limit) { continue }
    furthest = if distance(before, last) > distance(after, last) { before } else { after }
    if distance(furthest, last) < patch_length { continue }

    earlier = fixes[window_start(fixes, index, job)]
    if is_turn(earlier, furthest, last) and Stretch(earlier, before).is_dash(limit) { return true }
  }

  false
}

// Whether going by way of `middle` is more of a detour than scatter would explain.
fn is_turn(from: Fix, middle: Fix, to: Fix) -> Bool {
  distance(from, middle) + distance(middle, to) - distance(from, to) > 2 * scatter
}

// The straight line between two reports.
data Stretch { length: Millimeters, ms: Size }

fn Stretch.new(from: Fix, to: Fix) -> Stretch {
  Stretch { length: distance(from, to), ms: (to.time - from.time).ms() }
}

// A meter an hour is a millimeter in 3,600 ms.
fn Stretch.is_over(self, meters_an_hour: Int) -> Bool { @length * 3600 > meters_an_hour * @ms }

// Whether it's over the limit, and too long to be scatter on a roller that's well under it.
fn Stretch.is_dash(self, limit: Limit) -> Bool {
  // Scatter never makes a dash of a stretch that was truly driven 1 km/h or more under the limit.
  claim every speed in 0..=limit.units - 1000 {
    if @could_be_driven_at(speed) { not result }
  }

  // Nor does it hide a second that was truly driven 1 km/h or more over it.
  claim every speed: Int {
    if speed >= limit.units + 1000 and @ms >= 1000 and @could_be_driven_at(speed) { result }
  }

  // Over a second or more, the limit alone decides.
  claim if @ms >= 1000 { result == (@length * 3600 > limit.units * @ms) }

  @is_over(limit.units) and (@length - scatter) * 3600 > (limit.units - margin) * @ms
}

fn Stretch.may_be_well_over(self, limit: Limit) -> Bool {
  (@length + scatter) * 3600 >= (limit.units + margin) * @ms
}

// Whether a straight run at this speed could be logged as this stretch, with each end 10 cm out.
spec fn Stretch.could_be_driven_at(self, meters_an_hour: Int) -> Bool {
  (@length - 200) * 3600 <= meters_an_hour * @ms <= (@length + 200) * 3600
}

// Whether two reports are further apart than this speed covers, by over `slack` millimeters.
spec fn outruns(from: Fix, to: Fix, meters_an_hour: Int, slack: Int) -> Bool {
  (distance(from, to) - slack) * 3600 > meters_an_hour * (to.time - from.time).ms()
}

spec fn keeps_to(fixes: [Fix], since: Size, meters_an_hour: Int, slack: Int) -> Bool {
  every to in since..fixes.size {
    every from in since..to + 1 { not outruns(fixes[from], fixes[to], meters_an_hour, slack) }
  }
}

// Whether the last report is as far from each of these as this speed covers, to within 20 cm.
spec fn keeps_up(fixes: [Fix], since: Size, meters_an_hour: Int) -> Bool {
  every from in since..fixes.size {
    outruns(fixes[from], fixes[fixes.size - 1], meters_an_hour, -201)
  }
}

// Whether two reports are over the limit, by more than scatter on a slow machine could explain.
spec fn shows_dash(from: Fix, to: Fix, limit: Int) -> Bool {
  outruns(from, to, limit, 0) and outruns(from, to, limit - 1000, 201)
}

// Whether a machine at 1 km/h over the limit could be logged as these two reports.
spec fn could_be_well_over(from: Fix, to: Fix, limit: Int) -> Bool {
  (distance(from, to) + 201) * 3600 >= (limit + 1000) * (to.time - from.time).ms()
}

spec fn has_no_gap(fixes: [Fix], from: Size, to: Size, job: Job) -> Bool {
  to < fixes.size
    and every index in from + 1..to + 1 { not is_gap(fixes[index - 1], fixes[index], :roller, job) }
}

// Whether two reports are just a second apart, in a log that's in order and has had no gap since.
spec fn is_second(fixes: [Fix], from: Size, to: Size, job: Job) -> Bool {
  from < to < fixes.size
    and fixes[to].time - fixes[from].time == 1s
    and is_in_order(fixes)
    and has_no_gap(fixes, from, fixes.size - 1, job)
}

// Whether the second up to `halt` gained 20 cm or less toward the last report, and a dash followed.
spec fn dashes_after(fixes: [Fix], halt: Size, job: Job) -> Bool {
  last = fixes.size - 1
  (any from in 0..halt {
    is_second(fixes, from, halt, job)
      and distance(fixes[from], fixes[last]) - distance(fixes[halt], fixes[last]) <= 200
  })
    and any dash in halt..last {
      shows_dash(fixes[dash], fixes[last], job.max_speed_kmh.units)
    }
}

// Whether the second up to `index` was over the limit, and the machine turned in the next step and
// has come a meter back, at what could still be 1 km/h over the limit.
spec fn dashes_back(fixes: [Fix], index: Size, job: Job) -> Bool {
  require index + 1 < fixes.size

  (before, after, last) = (fixes[index], fixes[index + 1], fixes[fixes.size - 1])
  turn = if distance(before, last) > distance(after, last) { before } else { after }
  limit = job.max_speed_kmh.units
  distance(turn, last) >= 1000 and could_be_well_over(after, last, limit) and any from in 0..index {
    is_second(fixes, from, index, job)
      and outruns(fixes[from], before, limit, 0)
      and distance(fixes[from], turn) + distance(turn, last) > distance(fixes[from], last) + 402
  }
}
