// Judges the roller's speed from position reports that may each be 10 cm out.
//
// A step is too fast in any of four ways. A *dash* is a stretch that's over the limit by more than
// scatter could explain.
//
// 1. `is_fast_on_average`: the last second is over the limit. A shorter step can't be judged by
//    itself, since it's mostly scatter. The other three catch what this average hides.
// 2. `is_stray`: the step is a meter or more, at over twice the limit. A stray position can span a
//    whole row, and still leave the average under the limit.
// 3. `dashes_after_wait`: a dash follows a wait. The time spent standing lowers the average.
// 4. `dashes_through_turn`: the roller dashed up to a turn, and hasn't been seen to slow down. The
//    way back cancels the way out, so the average is close to nothing.
import ./job { Job, Limit, patch_length }
import ./speed_rules {
  could_be_well_over, has_no_gap, is_second, keeps_to, keeps_up, outruns, shows_dash,
  shows_dash_after_wait, shows_dash_through_turn,
}
import ./stretch { Stretch }
import ./sweep { Fix, distance, is_gap, is_in_order, scatter }

// Speed is averaged over the reports of the last second, since with many reports a second, each
// step is too short to measure.
const speed_window = 1s

// Whether the last step was over the speed limit.
pub fn ends_too_fast(fixes: [Fix], job: Job) -> Bool {
  require fixes.size > 0

  spec last = fixes.size - 1
  spec limit = job.max_speed_kmh.units

  // A machine that's never logged over the limit is never too fast.
  claim if keeps_to(fixes, 0, limit, 0) { not result }

  // Nor is one that's logged with scatter, on any route and at any rate, if it has kept 1 km/h
  // under the limit for two seconds, or for the one second since its log began or had a gap.
  claim every from in 0..last {
    if is_in_order(fixes)
        and has_no_gap(fixes, from, last, job)
        and keeps_to(fixes, from, limit - 1000, 201)
        and fixes[last].time - fixes[from].time
          >= if begins_run(fixes, from, job) { 1s } else { 2s } {
      not result
    }
  }

  // One that has driven straight at 1 km/h over the limit for as long is too fast, at any rate.
  claim every from in 0..last {
    if is_in_order(fixes)
        and has_no_gap(fixes, from, last, job)
        and keeps_up(fixes, from, limit + 1000)
        and fixes[last].time - fixes[from].time
          >= if begins_run(fixes, from, job) { 1s } else { 2s } {
      result
    }
  }

  // A step of a second or more is judged by itself, and by the limit alone.
  claim if last > 0 and has_no_gap(fixes, last - 1, last, job) and is_in_order(fixes) {
    if fixes[last].time - fixes[last - 1].time >= 1s {
      result == outruns(fixes[last - 1], fixes[last], limit, 0)
    }
  }

  // A last second that averages over the limit is too fast.
  claim every from in 0..last {
    if is_second(fixes, from, last, job) and outruns(fixes[from], fixes[last], limit, 0) { result }
  }

  // So is a stray position: a step of a meter or more, at over twice the limit.
  claim if last > 0 and has_no_gap(fixes, last - 1, last, job) {
    (from, to) = (fixes[last - 1], fixes[last])
    if distance(from, to) >= 1000 and outruns(from, to, 2 * limit, 0) { result }
  }

  // A wait doesn't excuse a dash.
  claim every index in 0..last {
    if fixes[last].time - fixes[index].time <= 1s and shows_dash_after_wait(fixes, index, job) {
      result
    }
  }

  // Nor does a turn, if the last second has a report inside it.
  claim every index in 1..last {
    if fixes[last].time - fixes[min(index, last - 2)].time <= 1s
        and shows_dash_through_turn(fixes, index, job) {
      result
    }
  }

  end = fixes.size - 1
  if begins_run(fixes, end, job) { return false }

  start = window_start(fixes, end, job)
  if is_fast_on_average(fixes, start, job) { return true }
  if start == end - 1 { return false }  // One step has no reports inside it to look at.

  is_stray(Stretch(fixes[end - 1], fixes[end]), job.max_speed_kmh)
    or dashes_after_wait(fixes, start, job)
    or dashes_through_turn(fixes, start, job)
}

// 1. The average

// This uses only the ends of the window, since adding up its steps would add up their scatter.
fn is_fast_on_average(fixes: [Fix], start: Size, job: Job) -> Bool {
  require start < fixes.size

  spec end = fixes[fixes.size - 1]
  spec top_speed = job.max_speed_kmh.units
  claim result
    == (shows_dash(fixes[start], end, top_speed)
      or if begins_run(fixes, start, job) {
        outruns(fixes[start], end, top_speed, 0)
      } else {
        could_be_well_over(fixes[start], end, top_speed)
          and outruns(fixes[start - 1], end, top_speed, 0)
      })

  (last, limit) = (fixes[fixes.size - 1], job.max_speed_kmh)
  window = Stretch(fixes[start], last)
  if window.is_dash(limit) { return true }
  if begins_run(fixes, start, job) { return window.is_over(limit.units) }

  // Uneven reports can leave the window too short to tell, and then one more step settles it.
  window.may_be_well_over(limit) and Stretch(fixes[start - 1], last).is_over(limit.units)
}

// 2. A stray position

fn is_stray(step: Stretch, limit: Limit) -> Bool {
  step.length >= patch_length and step.is_over(2 * limit.units)
}

// 3. A dash after a wait

// Whether the window ends in a dash that came after a wait. Heading the other way counts as
// waiting.
fn dashes_after_wait(fixes: [Fix], start: Size, job: Job) -> Bool {
  require start < fixes.size

  spec end = fixes.size - 1
  spec limit = job.max_speed_kmh.units
  claim if result {
    any dash in start..end { shows_dash(fixes[dash], fixes[end], limit) }
  }

  claim every wait in start..end {
    if shows_dash_after_wait(fixes, wait, job) { result }
  }

  last = fixes[fixes.size - 1]
  var has_dashed = false
  for index in reverse start..fixes.size - 1 {
    invariant has_dashed == any dash in index..end { shows_dash(fixes[dash], last, limit) }
    invariant every wait in index..end { not shows_dash_after_wait(fixes, wait, job) }

    has_dashed = has_dashed or Stretch(fixes[index], last).is_dash(job.max_speed_kmh)
    if has_dashed and is_wait(fixes[window_start(fixes, index, job)], fixes[index], last) {
      return true
    }
  }

  false
}

// Whether the machine came no nearer to `goal` than scatter in each second would explain.
fn is_wait(from: Fix, to: Fix, goal: Fix) -> Bool {
  headway = distance(from, goal) - distance(to, goal)
  speed_window * headway < (to.time - from.time) * scatter
}

// 4. A dash through a turn

// Whether the machine came up to a turn too fast, and has gone a row's length back without showing
// that it has slowed down. The way back may be too short to show a dash by itself.
fn dashes_through_turn(fixes: [Fix], start: Size, job: Job) -> Bool {
  require start < fixes.size

  claim if result {
    any to in start..fixes.size - 1 {
      any from in 0..to + 1 {
        (from >= to - 1 or fixes[to].time - fixes[from].time <= 1s)
          and has_no_gap(fixes, from, to, job)
          and shows_dash(fixes[from], fixes[to], job.max_speed_kmh.units)
      }
    }
  }

  claim every index in start..fixes.size - 1 {
    if shows_dash_through_turn(fixes, index, job) { result }
  }

  (last, limit) = (fixes[fixes.size - 1], job.max_speed_kmh)
  for index in start..fixes.size - 1 {
    // If the turn is in this step, the step's own length says nothing about the speed.
    (before, after) = (fixes[index], fixes[index + 1])
    if not Stretch(after, last).may_be_well_over(limit) { continue }
    furthest = if distance(before, last) > distance(after, last) { before } else { after }
    if distance(furthest, last) < patch_length { continue }

    earlier = fixes[window_start(fixes, index, job)]
    if is_turn(earlier, furthest, last) and Stretch(earlier, before).is_dash(limit) { return true }
  }

  false
}

// Whether going by way of `middle` is more of a detour than scatter would explain.
fn is_turn(from: Fix, middle: Fix, to: Fix) -> Bool {
  distance(from, middle) + distance(middle, to) - distance(from, to) > 2 * scatter
}

// The window

// Whether a report is the first, or the first after a gap.
fn begins_run(fixes: [Fix], index: Size, job: Job) -> Bool {
  index == 0 or is_gap(fixes[index - 1], fixes[index], :roller, job)
}

// Goes back from `end` by one step, or as many as fit in the window, but never across a gap.
fn window_start(fixes: [Fix], end: Size, job: Job) -> Size {
  require end < fixes.size

  claim result <= end and (result == end) == begins_run(fixes, end, job)
  claim has_no_gap(fixes, result, end, job)
  claim result >= end - 1 or fixes[end].time - fixes[result].time <= 1s
  claim begins_run(fixes, result, job) or fixes[end].time - fixes[result - 1].time > 1s

  var start = end
  while not begins_run(fixes, start, job) {
    if start < end and fixes[end].time - fixes[start - 1].time > speed_window { break }
    start -= 1
  }

  start
}
