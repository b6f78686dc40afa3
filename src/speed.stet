// Judges a machine's speed from its position reports.
import ./job { Job }
import ./road
import ./sweep { Fix, is_gap }

// Speed is averaged over the reports of the last second, since with many reports a second, each
// step is too short to measure.
const speed_window = 1s

// Whether the last step was over the speed limit. It's measured over the ground, since on a bend
// the station runs faster or slower than the machine does.
pub fn ends_too_fast(fixes: [Fix], job: Job) -> Bool {
  var meters = 0.0, elapsed = 0s
  for index in reverse 1..fixes.size {
    (from, to) = (fixes[index - 1], fixes[index])
    total = elapsed + (to.time - from.time)
    if is_gap(from, to, job) or (elapsed > 0s and total > speed_window) { break }
    meters += (to.point - from.point).length()
    elapsed = total
  }

  // A meter an hour is a millimeter in 3,600 ms.
  road.to_millimeters(meters) * 3600 > job.max_speed_kmh.units * elapsed.ms()
}
