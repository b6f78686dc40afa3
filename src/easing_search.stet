// Finds the station that easing.stet defines. Trying every pair of legs would be too slow, so this
// works outward from the nearest leg, and takes the shortcuts at the end of the file.
//
// On a road that winds back on itself, they can on rare occasions pass over a leg that pulls. So
// changing one can move a station there.
import ./easing { Scene, Spot, direct_pull, distance, half_leap, rate, widest_reach }
import ./leg { Leg }
import ./segment { Point, Segment }

// Returns how many meters to add to the station of a point whose nearest segment is `nearest`.
pub fn shift(segments: [Segment], legs: [Leg], nearest: Size, point: Point) -> F64 {
  foot = segments[nearest].foot(point)
  if foot.distance_squared > widest_reach.powi(2) { return 0.0 }
  own = Spot { leg: legs.partition_point(leg => leg.last < nearest), segment: nearest, foot }
  station_in(Scene { segments, legs, point, own }) - foot.station
}

// The highest station of the legs that have been held back, and the holder of the latest.
type Search { highest: F64, holder: Spot }

// Tries the nearest leg, then those after it, and then those before it.
fn station_in(scene: Scene) -> F64 {
  var search = Search { highest: -F64.infinity(), holder: scene.own }, later = scene.own
  search.try_leg(scene, scene.own)
  while next_that_may_pull(scene, search.holder, later, 1) is some(next) {
    later = next
    search.try_leg(scene, later)
  }

  for leg in reverse 0..scene.own.leg {
    earlier = scene.spot(leg) else break
    if search.has_passed(earlier) { break }
    search.try_leg(scene, earlier)
  }

  search.highest
}

// Holds a leg back by those before it, for as long as it could still be the highest.
fn Search.try_leg(edit self, scene: Scene, spot: Spot) {
  if @holder_rules_out(scene, spot) { return }

  var lowest = spot.foot.station, earlier = spot
  @holder = spot
  while lowest > @highest and next_that_may_pull(scene, spot, earlier, -1) is some(next) {
    earlier = next
    station = quick_station_between(scene, earlier, spot)
    if station < lowest { (lowest, @holder) = (station, earlier) }
  }

  @highest = max(lowest, @highest)
}

// The shortcuts

// Holding a leg back only lowers its station, so neither this one nor any before it can be highest.
fn Search.has_passed(self, spot: Spot) -> Bool { spot.foot.station <= @highest }

// One leg's holder usually holds the next back too, and far enough to rule it out.
fn Search.holder_rules_out(self, scene: Scene, spot: Spot) -> Bool {
  @holder.leg < spot.leg and quick_station_between(scene, @holder, spot) <= @highest
}

// Finding a bend's tip is slow, and only weakens a pull, so it's skipped if there's none to weaken.
fn quick_station_between(scene: Scene, earlier: Spot, later: Spot) -> F64 {
  if later.leg > earlier.leg + 1 {
    var near = earlier.foot, far = later.foot
    if far.distance_squared < near.distance_squared { swap(edit near, edit far) }
    if direct_pull(near, far) <= 0.0 { return near.station }
  }

  scene.station_between(earlier, later)
}

// Goes on from `passed` to the next leg that could pull on `anchor`, or be nearer than it. `step`
// is 1 for a later leg, or -1 for an earlier one. It gives up if that leg is out of reach.
fn next_that_may_pull(scene: Scene, anchor: Spot, passed: Spot, step: Int) -> Spot? {
  skipped = road_to_skip(scene, anchor, passed)
  var index = passed.leg + step
  while scene.legs.get(index) is some(leg) {
    (first, last) = (scene.segments[leg.first], scene.segments[leg.last])
    far_end = if step > 0 { last.station + last.length } else { first.station }
    if (far_end - passed.foot.station).abs() > skipped { return scene.spot(index) }
    index += step
  }

  none
}

// Returns how many meters of road beyond `passed` can't pull on `anchor`, even if they head
// straight for it.
fn road_to_skip(scene: Scene, anchor: Spot, passed: Spot) -> F64 {
  (half, apart) = (half_leap(anchor.foot, passed.foot), distance(anchor.foot, passed.foot))
  var least_ground = max(apart / 2.0 - anchor.foot.distance(), 0.0)
  if anchor.leg == scene.own.leg and half > apart {
    to_tip = scene.distance_to_tip(anchor.leg, passed.leg)
    least_ground = least_ground.hypot(scene.detour(anchor, passed, to_tip))
  }

  // A meter of road adds half a meter to `half`, and takes at most as much from `least_ground`.
  (rate * least_ground - half) / (0.5 + 0.5 * rate)
}
