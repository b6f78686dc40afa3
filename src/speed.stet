// Judges a machine's speed from position reports that may each be 10 cm out.
import ./job { Job, Limit, patch_length }
import ./road { Millimeters }
import ./sweep { Fix, is_gap }

// Speed is averaged over the reports of the last second, since with many reports a second, each
// step is too short to measure.
const speed_window = 1s

// How far out a distance can be, in millimeters: 100 at each end, and 1 for rounding.
const scatter = 201

// Scatter mustn't sway the verdict on a speed that's this far from the limit, in meters an hour.
const margin = 1000

// Whether the last step was over the speed limit.
pub fn ends_too_fast(fixes: [Fix], job: Job) -> Bool {
  end = fixes.size - 1
  if begins_run(fixes, end, job) { return false }

  start = window_start(fixes, end, job)
  if is_fast_on_average(fixes, start, job) { return true }
  if start == end - 1 { return false }  // One step has no reports inside it to look at.

  is_jump(Stretch(fixes[end - 1], fixes[end]), job.max_speed_kmh)
    or dashes_from_halt(fixes, start, job)
    or dashes_through_turn(fixes, start, job)
}

// Whether a report is the first, or the first after a gap.
fn begins_run(fixes: [Fix], index: Size, job: Job) -> Bool {
  index == 0 or is_gap(fixes[index - 1], fixes[index], job)
}

// Goes back from `end` by one step, or as many as fit in the window, but never across a gap.
fn window_start(fixes: [Fix], end: Size, job: Job) -> Size {
  var start = end
  while not begins_run(fixes, start, job) {
    if start < end and fixes[end].time - fixes[start - 1].time > speed_window { break }
    start -= 1
  }

  start
}

// This uses only the ends of the window, since adding up its steps would add up their scatter.
fn is_fast_on_average(fixes: [Fix], start: Size, job: Job) -> Bool {
  (last, limit) = (fixes[fixes.size - 1], job.max_speed_kmh)
  window = Stretch(fixes[start], last)
  if window.is_dash(limit) { return true }

  // Uneven reports can leave the window too short to tell, and then one more step settles it.
  window.is_over(limit.units)
    and (begins_run(fixes, start, job) or Stretch(fixes[start - 1], last).is_over(limit.units))
}

// A stray position can span a whole row in one step, and still leave the average under the limit.
fn is_jump(step: Stretch, limit: Limit) -> Bool {
  step.length >= patch_length and step.is_over(2 * limit.units)
}

// Whether the window ends in a dash that came after a wait or a turn, which lowers the average.
fn dashes_from_halt(fixes: [Fix], start: Size, job: Job) -> Bool {
  last = fixes[fixes.size - 1]
  var has_dashed = false
  for index in reverse start..fixes.size - 1 {
    has_dashed = has_dashed or Stretch(fixes[index], last).is_dash(job.max_speed_kmh)
    if has_dashed and is_halt(fixes[window_start(fixes, index, job)], fixes[index], last) {
      return true
    }
  }

  false
}

// Whether the machine came no nearer to `goal` than scatter in each second would explain.
fn is_halt(from: Fix, to: Fix, goal: Fix) -> Bool {
  headway = distance(from, goal) - distance(to, goal)
  speed_window * headway < (to.time - from.time) * scatter
}

// Whether the machine came up to a turn too fast, and has gone a row's length back without showing
// that it has slowed down. The way back may be too short to show a dash by itself.
fn dashes_through_turn(fixes: [Fix], start: Size, job: Job) -> Bool {
  (last, limit) = (fixes[fixes.size - 1], job.max_speed_kmh)
  for index in start..fixes.size - 1 {
    // If the turn is in this step, the step's own length says nothing about the speed.
    (before, after) = (fixes[index], fixes[index + 1])
    if not Stretch(after, last).may_be_well_over(limit) { continue }
    furthest = if distance(before, last) > distance(after, last) { before } else { after }
    if distance(furthest, last) < patch_length { continue }

    earlier = fixes[window_start(fixes, index, job)]
    if is_turn(earlier, furthest, last) and Stretch(earlier, before).is_dash(limit) { return true }
  }

  false
}

// Whether going by way of `middle` is more of a detour than scatter would explain.
fn is_turn(from: Fix, middle: Fix, to: Fix) -> Bool {
  distance(from, middle) + distance(middle, to) - distance(from, to) > 2 * scatter
}

// This is measured over the ground, since on a bend the station runs faster or slower than the
// machine does.
fn distance(from: Fix, to: Fix) -> Millimeters {
  road.to_millimeters((to.point - from.point).length())
}

// The straight line between two reports.
data Stretch { length: Millimeters, ms: Size }

fn Stretch.new(from: Fix, to: Fix) -> Stretch {
  Stretch { length: distance(from, to), ms: (to.time - from.time).ms() }
}

// A meter an hour is a millimeter in 3,600 ms.
fn Stretch.is_over(self, meters_an_hour: Int) -> Bool { @length * 3600 > meters_an_hour * @ms }

// Whether it's over the limit, and too long to be scatter on a roller that's well under it.
fn Stretch.is_dash(self, limit: Limit) -> Bool {
  // Scatter never makes a dash of a stretch that was truly driven 1 km/h or more under the limit.
  claim every speed in 0..=limit.units - 1000 {
    if @could_be_driven_at(speed) { not result }
  }

  // Nor does it hide a second that was truly driven 1 km/h or more over it.
  claim every speed: Int {
    if speed >= limit.units + 1000 and @ms >= 1000 and @could_be_driven_at(speed) { result }
  }

  // Over a second or more, the limit alone decides.
  claim if @ms >= 1000 { result == (@length * 3600 > limit.units * @ms) }

  @is_over(limit.units) and (@length - scatter) * 3600 > (limit.units - margin) * @ms
}

fn Stretch.may_be_well_over(self, limit: Limit) -> Bool {
  (@length + scatter) * 3600 >= (limit.units + margin) * @ms
}

// Whether a straight run at this speed could be logged as this stretch, with each end 10 cm out.
spec fn Stretch.could_be_driven_at(self, meters_an_hour: Int) -> Bool {
  (@length - 200) * 3600 <= meters_an_hour * @ms <= (@length + 200) * 3600
}
