// Groups a center line's segments into legs, and finds where the road doubles back.
import math { pi }
import ./segment { Segment }

// A road that has turned by over 135 degrees runs back beside itself, and no easing can join it up.
pub const doubled_back = 135.0.to_radians()

// In meters. A point that's out of line by no more than this is no corner.
const rounding = 0.002

// The segments from one corner to the next.
pub data Leg {
  first: Size,
  last: Size,
  // The sum of the road's turns so far, in radians.
  heading: F64,
  // The furthest legs, each way, that can be reached from this one without doubling back.
  first_onward: Size = 0,
  last_onward: Size = 0,
}

// Goes from this leg toward another, and returns the last before the road has doubled back.
pub fn Leg.furthest_toward(self, other: Size) -> Size { other.clamp(@first_onward, @last_onward) }

pub fn legs_of(segments: [Segment]) -> List<Leg> {
  var legs: List<Leg> = [Leg { first: 0, last: 0, heading: 0.0 }], heading = 0.0
  for index in 1..segments.size {
    (before, segment) = (segments[index - 1].direction, segments[index])
    turn = before.cross(segment.direction).atan2(before.dot(segment.direction))
    heading += turn

    start = segments[legs[legs.size - 1].first].start
    chord = (segment.end() - start).normalize_or_zero()
    if turn.abs() < pi / 2.0 and (segment.start - start).cross(chord).abs() <= rounding {
      legs[legs.size - 1].last = index
    } else {
      legs.push(Leg { first: index, last: index, heading })
    }
  }

  find_onward_legs(edit legs)
  legs
}

fn find_onward_legs(edit legs: [Leg]) {
  var first: Size = 0, low = 0.0, high = 0.0
  for index in 0..legs.size {
    heading = legs[index].heading
    (low, high) = (min(low, heading), max(high, heading))
    if high - low >= doubled_back {
      var kept = index
      (low, high) = (heading, heading)
      while (legs[kept - 1].heading - heading).abs() < doubled_back {
        kept -= 1
        (low, high) = (min(low, legs[kept].heading), max(high, legs[kept].heading))
      }

      for edit leg in legs[first..kept] { leg.last_onward = index - 1 }
      first = kept
    }

    (legs[index].first_onward, legs[index].last_onward) = (first, legs.size - 1)
  }
}

pub fn widest_turn(legs: [Leg]) -> F64 {
  var low = legs[0].heading, high = low
  for leg in legs {
    if leg.heading < low { low = leg.heading }
    if leg.heading > high { high = leg.heading }
  }

  high - low
}
