// Inside a bend, the nearest spot on the center line leaps from one leg to another. A run would
// skip the rows in between, and scatter would cross them again and again. So close to a leap, the
// station is eased toward the middle of it.
//
// Each pair of legs gives a station of its own, and those are combined by taking minimums and a
// maximum. So the result moves no faster than one pair's does, however many corners are near, and
// nothing happens to it when another leg becomes the nearest.
import math { pi }
import ./leg { Leg, doubled_back, widest_turn }
import ./segment { Foot, Point, Segment }

// How many meters of a leap in the station are made up over each meter of ground. With any more,
// a parked machine's scatter could span a patch.
const rate = 3.0

// How many times a point's offset the search for another leg has to reach. At this rate, a corner
// that all but doubles back pulls from 19 offsets away, and stopping short would be a leap.
const furthest_pull = 20.0

// Beside a road that has doubled back, a leap counts for at most this many times the ground between
// its ends, so that its pull dies out within the search.
const longest_leap = rate * (1.0 - 2.0 / furthest_pull)

// In meters. From further off than this, no bar reaches the road.
pub const widest_reach = 50.0

// How many meters a station may be pulled past the middle of a leap. It slips back by twice that,
// which has to be well under a row.
const most_overshoot = 0.4

// The spot on a leg that's nearest to the point, and the segment that it's on.
data Spot { leg: Size, segment: Size, foot: Foot }

// The road as it's seen from a point. `own` is the nearest spot of all.
type Scene { segments: [Segment], legs: [Leg], point: Point, own: Spot }

// Returns how many meters to add to the station of a point whose nearest segment is `nearest`.
pub fn shift(segments: [Segment], legs: [Leg], nearest: Size, point: Point) -> F64 {
  foot = segments[nearest].foot(point)
  if foot.distance_squared > widest_reach.powi(2) { return 0.0 }
  own = Spot { leg: legs.partition_point(leg => leg.last < nearest), segment: nearest, foot }
  Scene { segments, legs, point, own }.station() - foot.station
}

// The highest station that any leg reaches, once the legs before it have held it back.
fn Scene.station(self) -> F64 {
  // The leg that last held one back rules out most of the later ones too, which saves searching.
  var holder = @own
  var best = @held_back(@own, edit holder, to_beat: -F64.infinity()), later = @own
  while @next_spot(holder, later, 1) is some(next) {
    later = next
    if @station_between(holder, later) > best { best = @held_back(later, edit holder, best) }
  }

  for leg in reverse 0..@own.leg {
    earlier = @spot(leg) else break
    if earlier.foot.station <= best { break }
    if holder.leg < leg and @station_between(holder, earlier) <= best { continue }
    best = @held_back(earlier, edit holder, best)
  }

  best
}

// Returns the lowest station that a leg gives with any before it, or `to_beat` if that's higher.
fn Scene.held_back(self, later: Spot, edit holder: Spot, to_beat: F64) -> F64 {
  var lowest = later.foot.station, earlier = later
  holder = later
  while lowest > to_beat and @next_spot(later, earlier, -1) is some(next) {
    earlier = next
    station = @station_between(earlier, later)
    if station < lowest { (lowest, holder) = (station, earlier) }
  }

  max(lowest, to_beat)
}

// Goes on from `passed` to the next leg that could pull on `anchor`, or be nearer than it. `step`
// is 1 for a later leg, or -1 for an earlier one.
fn Scene.next_spot(self, anchor: Spot, passed: Spot, step: Int) -> Spot? {
  (half, apart) = (half_leap(anchor.foot, passed.foot), distance(anchor.foot, passed.foot))
  var least_ground = max(apart / 2.0 - anchor.foot.distance(), 0.0)
  if anchor.leg == @own.leg and half > apart {
    to_tip = @distance_to_tip(anchor.leg, passed.leg)
    least_ground = least_ground.hypot(@detour(anchor, passed, to_tip))
  }

  // A meter of road adds half a meter to `half`, and takes at most as much from `least_ground`.
  clear = (rate * least_ground - half) / (0.5 + 0.5 * rate)
  var index = passed.leg + step
  while @legs.get(index) is some(leg) {
    (first, last) = (@segments[leg.first], @segments[leg.last])
    far_end = if step > 0 { last.station + last.length } else { first.station }
    if (far_end - passed.foot.station).abs() > clear { return @spot(index) }
    index += step
  }

  none
}

// Returns none if the leg is too far off to pull.
fn Scene.spot(self, leg: Size) -> Spot? {
  Leg { first, last, .. } = @legs[leg]
  segment = first + @segments[first..last].partition_point(
    piece => (@point - piece.end()).dot(piece.direction) > 0.0
  )
  foot = @segments[segment].foot(@point)
  reach_squared = furthest_pull.powi(2) * @own.foot.distance_squared
  if (foot.point - @own.foot.point).length_squared() > reach_squared { return none }
  Spot { leg, segment, foot }
}

fn Scene.station_between(self, earlier: Spot, later: Spot) -> F64 {
  if earlier.foot.distance_squared <= later.foot.distance_squared {
    earlier.foot.station + @pull(earlier, later)
  } else {
    later.foot.station - @pull(later, earlier)
  }
}

fn distance(near: Foot, far: Foot) -> F64 { (far.point - near.point).length() }
fn half_leap(near: Foot, far: Foot) -> F64 { (far.station - near.station).abs() / 2.0 }

// The leap is where both feet would be equally near. Outside a corner, they're the same spot.
fn ground_to_leap(near: Foot, far: Foot) -> F64 {
  apart = distance(near, far)
  if apart <= 0.001 { return F64.infinity() }
  (far.distance_squared - near.distance_squared) / (2.0 * apart)
}

// Returns how many meters the nearer of two legs has its station pulled toward the other's.
fn Scene.pull(self, near: Spot, far: Spot) -> F64 {
  if (far.leg - near.leg).abs() == 1 { return @pull_round_corner(near, far) }
  (half, ground) = (half_leap(near.foot, far.foot), ground_to_leap(near.foot, far.foot))
  if half <= rate * ground { return 0.0 }

  to_tip = max(@distance_to_tip(near.leg, far.leg), @distance_to_tip(far.leg, near.leg))
  detour = @detour(near, far, to_tip)

  // The excess is dropped gradually, since a run round the tip has to have all of the leap eased.
  excess = half - longest_leap * distance(near.foot, far.foot) / 2.0
  max(half - excess.clamp(0.0, 2.0 * detour) - rate * ground.hypot(detour), 0.0)
}

// Where the far leg has many points, a later one than its nearest may pull harder.
fn Scene.pull_round_corner(self, near: Spot, far: Spot) -> F64 {
  leg = @legs[far.leg]
  if (leg.heading - @legs[near.leg].heading).abs() >= doubled_back { return 0.0 }

  var strongest = -F64.infinity(), index: Int = far.segment
  while leg.first <= index <= leg.last {
    other = @segments[index].foot(@point)
    strength = half_leap(near.foot, other) - rate * ground_to_leap(near.foot, other)
    if strength < strongest { break }
    (strongest, index) = (strength, index + far.leg - near.leg)
  }

  strongest.clamp(0.0, half_leap(near.foot, far.foot) + most_overshoot)
}

// Where the road doubles back between two legs, the way from one to the other is round the tip of
// the bend. Returns how much ground that counts for.
fn Scene.detour(self, near: Spot, far: Spot, to_tip: F64) -> F64 {
  if to_tip <= near.foot.distance() { return 0.0 }

  // The weight was found by trial. With more, scatter spans a row beside a hairpin. With less, the
  // station runs backward where the legs close in again after it.
  turn = widest_turn(@legs[min(near.leg, far.leg)..max(near.leg, far.leg) + 1])
  0.6 * turn / pi * (to_tip - near.foot.distance())
}

// Returns how far the point is from the tip of the first bend that doubles back, on the way
// from one leg to another, or 0 if none does. The tip is the legs that lead into the one that
// doubles back, so a single corner that's as sharp has none.
fn Scene.distance_to_tip(self, from: Size, to: Size) -> F64 {
  onward = @legs[from].furthest_toward(to)
  if onward == to { return 0.0 }

  step = (to - from).sign()
  first = @legs[onward + step].furthest_toward(from)
  var nearest = F64.infinity(), leg = onward + step
  while leg != first {
    leg -= step
    if @spot(leg)?.foot.distance_squared is some(squared) and squared < nearest {
      nearest = squared
    }
  }

  nearest.sqrt()
}
