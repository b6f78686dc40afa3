// How far the center line carries straight on past the road's ends, so that a corner that's close
// to an end is eased like any other.
import vectors { Vec2 }
import ./easing { widest_reach }
import ./leg { Leg }
import ./segment { Point, Segment }

// In meters. Inside a corner that all but doubles back, a point at the widest reach is measured
// from less than this far along a leg.
const longest_run_off = 3.0 * widest_reach

// A run-off goes at most this many times as far as it is to any road that has doubled back.
const most_length_per_clearance = 2.0

// It keeps at least this share of its distance from that road.
const clearance_kept = 0.9

// That's tested at this many evenly spaced points along it.
const probe_count = 40

// Returns the meters to add before the road's start, and after its end.
pub fn lengths(segments: [Segment], legs: [Leg]) -> (F64, F64) {
  (first, last) = (segments[0], segments[segments.size - 1])
  after_turn = legs[legs[0].last_onward].last + 1
  before_turn = legs[legs[legs.size - 1].first_onward].first
  (
    length_from(first.start, first.direction * -1.0, segments[after_turn..]),
    length_from(last.end(), last.direction, segments[..before_turn]),
  )
}

// Returns how far the line can carry on from an end, and not take the ground of the segments that
// have doubled back from it.
fn length_from(end: Point, direction: Vec2<F64>, others: [Segment]) -> F64 {
  var clearance = F64.infinity()
  for other in others { clearance = min(clearance, other.foot(end).distance()) }
  step = min(most_length_per_clearance * clearance, longest_run_off) / F64(probe_count)
  for passed in 0..probe_count {
    probe = end + direction * (step * F64(passed + 1))
    if others.any(other => other.foot(probe).distance() < clearance_kept * clearance) {
      return step * F64(passed)
    }
  }

  step * F64(probe_count)
}
