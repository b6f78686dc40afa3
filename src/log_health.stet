// Judges whether a machine's log is keeping up with the clock.
import ./position_log { PositionLog }
import ./track { Track }

// A logger's clock may be this far ahead of the computer's without a warning.
const clock_tolerance = 10s

// These return how long a log has been silent, or how far it's ahead of the clock, if that's enough
// to warn of.
pub fn silence(track: Track, now: Moment) -> Duration? {
  period = now - (try track.latest()).time
  if period > track.job.max_gap_time() { period } else { none }
}

pub fn lead(track: Track, now: Moment) -> Duration? {
  period = (try track.waiting().last()).time - now
  if period > clock_tolerance { period } else { none }
}

// A log that merely has no reports yet isn't broken.
pub fn is_broken(log: PositionLog, track: Track, now: Moment) -> Bool {
  log.problem is not none or silence(track, now) is not none or lead(track, now) is not none
}
