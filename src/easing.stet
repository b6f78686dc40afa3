// The rule for a point's station inside a bend. easing_search.stet applies it without trying every
// pair of legs.
//
// Take a hairpin, with a machine at P. Leg A runs 20 m north, B runs 6 m east, and C runs back
// south. Each leg has a spot that's nearest to P.
//
//       +---b-------+        spot   station   distance from P
//       |           |        a      17.5      2
//       a   P       c        b      22        2.5
//       |           |        c      28.5      4
//       A           C
//
// The nearest is a. But 35 cm away it would be b, and the station would *leap* by about 4.5 m. A
// run would skip the rows in between, and scatter would cross them again and again.
//
// So in each pair of legs, the further spot *pulls* the nearer one's station toward its own. Right
// at the leap, it pulls half of the way, so that both sides agree. The pull is 3 m less for each
// meter of ground from there. So b pulls by 2.25 - 3 * 0.35, and A and B give a station of 18.7.
//
// The road doubles back between A and C, and B is the *tip* of that bend. Those two should only be
// joined up near the tip, so the detour to it weakens their pull. They give 19.87, where B and C
// give 22.15.
//
// Each leg is then held back to the lowest station that it gives with any leg before it, which is
// its *holder*. A has none, and stays at 17.5. It holds B to 18.7, and C to 19.87. The highest of
// these, 19.87, is P's station.
//
// Since that takes only minimums and a maximum, the result moves no faster than one pair's does,
// however many corners are near, and nothing happens to it when another leg becomes the nearest.
import math { pi }
import ./leg { Leg, doubled_back, widest_turn }
import ./segment { Foot, Point, Segment }

// How many meters of a leap in the station are made up over each meter of ground. With any more,
// a parked machine's scatter could span a patch.
pub const rate = 3.0

// How many times a point's offset the search for another leg has to reach. At this rate, a corner
// that all but doubles back pulls from 19 offsets away, and stopping short would be a leap.
const furthest_pull = 20.0

// Beside a road that has doubled back, a leap counts for at most this many times the ground between
// its ends, so that its pull dies out within the search.
const longest_leap = rate * (1.0 - 2.0 / furthest_pull)

// In meters. From further off than this, no bar reaches the road.
pub const widest_reach = 50.0

// How many meters a station may be pulled past the middle of a leap. It slips back by twice that,
// which has to be well under a row.
const most_overshoot = 0.4

// In meters. Two feet that are this close are the same spot, as they are outside a corner.
const same_spot = 0.001

// How much of the way to a hairpin's tip counts as a detour. This was found by trial. With more,
// scatter spans a row beside a hairpin. With less, the station runs backward where the legs close
// in again after it.
const detour_weight = 0.6

// The spot on a leg that's nearest to the point, and the segment that it's on.
pub data Spot { leg: Size, segment: Size, foot: Foot }

// The road as it's seen from a point. `own` is the nearest spot of all.
pub data Scene { segments: [Segment], legs: [Leg], point: Point, own: Spot }

// Returns none if the leg is too far off to pull.
pub fn Scene.spot(self, leg: Size) -> Spot? {
  Leg { first, last, .. } = @legs[leg]
  segment = first + @segments[first..last].partition_point(
    piece => (@point - piece.end()).dot(piece.direction) > 0.0
  )
  foot = @segments[segment].foot(@point)
  reach_squared = furthest_pull.powi(2) * @own.foot.distance_squared
  if (foot.point - @own.foot.point).length_squared() > reach_squared { return none }
  Spot { leg, segment, foot }
}

// Returns the station that a pair of legs gives.
pub fn Scene.station_between(self, earlier: Spot, later: Spot) -> F64 {
  if earlier.foot.distance_squared <= later.foot.distance_squared {
    earlier.foot.station + @pull(earlier, later)
  } else {
    later.foot.station - @pull(later, earlier)
  }
}

pub fn distance(near: Foot, far: Foot) -> F64 { (far.point - near.point).length() }
pub fn half_leap(near: Foot, far: Foot) -> F64 { (far.station - near.station).abs() / 2.0 }

// The leap is where both feet would be equally near.
fn ground_to_leap(near: Foot, far: Foot) -> F64 {
  apart = distance(near, far)
  if apart <= same_spot { return F64.infinity() }
  (far.distance_squared - near.distance_squared) / (2.0 * apart)
}

// The pull with no detour. It's negative once the point is clear of the leap.
pub fn direct_pull(near: Foot, far: Foot) -> F64 {
  half_leap(near, far) - rate * ground_to_leap(near, far)
}

// Returns how many meters the nearer of two legs has its station pulled toward the other's.
fn Scene.pull(self, near: Spot, far: Spot) -> F64 {
  if (far.leg - near.leg).abs() == 1 {
    @pull_round_corner(near, far)
  } else {
    @pull_across_bend(near, far)
  }
}

// Where the far leg has many points, a later one than its nearest may pull harder.
fn Scene.pull_round_corner(self, near: Spot, far: Spot) -> F64 {
  leg = @legs[far.leg]
  if (leg.heading - @legs[near.leg].heading).abs() >= doubled_back { return 0.0 }

  var strongest = -F64.infinity(), index: Int = far.segment
  while leg.first <= index <= leg.last {
    strength = direct_pull(near.foot, @segments[index].foot(@point))
    if strength < strongest { break }
    (strongest, index) = (strength, index + far.leg - near.leg)
  }

  strongest.clamp(0.0, half_leap(near.foot, far.foot) + most_overshoot)
}

// This is for two legs that have others between them.
fn Scene.pull_across_bend(self, near: Spot, far: Spot) -> F64 {
  (half, ground) = (half_leap(near.foot, far.foot), ground_to_leap(near.foot, far.foot))
  to_tip = max(@distance_to_tip(near.leg, far.leg), @distance_to_tip(far.leg, near.leg))
  detour = @detour(near, far, to_tip)

  // The excess is dropped gradually, since a run round the tip has to have all of the leap eased.
  excess = half - longest_leap * distance(near.foot, far.foot) / 2.0
  max(half - excess.clamp(0.0, 2.0 * detour) - rate * ground.hypot(detour), 0.0)
}

// Where the road doubles back between two legs, the way from one to the other is round the tip of
// the bend. Returns how much ground that counts for.
pub fn Scene.detour(self, near: Spot, far: Spot, to_tip: F64) -> F64 {
  if to_tip <= near.foot.distance() { return 0.0 }
  turn = widest_turn(@legs[min(near.leg, far.leg)..max(near.leg, far.leg) + 1])
  detour_weight * turn / pi * (to_tip - near.foot.distance())
}

// Returns how far the point is from the tip of the first bend that doubles back, on the way
// from one leg to another, or 0 if none does. The tip is the legs that lead into the one that
// doubles back, so a single corner that's as sharp has none.
pub fn Scene.distance_to_tip(self, from: Size, to: Size) -> F64 {
  onward = @legs[from].furthest_toward(to)
  if onward == to { return 0.0 }

  step = (to - from).sign()
  first = @legs[onward + step].furthest_toward(from)
  var nearest = F64.infinity(), leg = onward + step
  while leg != first {
    leg -= step
    if @spot(leg)?.foot.distance_squared is some(squared) and squared < nearest {
      nearest = squared
    }
  }

  nearest.sqrt()
}
