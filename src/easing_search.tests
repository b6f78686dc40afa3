import random
import vectors { vec2 }
import ./leg { legs_of }
import ./testing/routes { points, toward }

// On a leg of several segments, `spot` can be a millimeter or so from the nearest, so the nearest
// leg goes by `own`.
fn scene_spots(scene: Scene) -> List<Spot> {
  var spots = List.filled_by(scene.legs.size, leg => scene.spot(leg))
  spots[scene.own.leg] = scene.own
  spots.filter_map(spot => spot)
}

fn segments_of(corners: [Point]) -> List<Segment> {
  var station = 0.0
  List.filled_by(corners.size - 1, index => {
    line = corners[index + 1] - corners[index]
    segment = Segment {
      start: corners[index],
      direction: line.normalize_or_zero(),
      station,
      length: line.length(),
    }

    station += segment.length
    segment
  })
}

fn scene_from(point: Point, segments: [Segment], legs: [Leg]) -> Scene {
  segment = segments.find_min_by(piece => piece.foot(point).distance_squared)
    else panic("a road has a segment")
  own = Spot {
    leg: legs.count(leg => leg.last < segment),
    segment,
    foot: segments[segment].foot(point),
  }

  Scene { segments, legs, point, own }
}

test "the hairpin that easing.stet works through" {
  segments = segments_of(points([(0.0, 0.0), (0.0, 20.0), (6.0, 20.0), (6.0, 0.0)]))
  legs = legs_of(segments)
  scene = scene_from(vec2(2.0, 17.5), segments, legs)
  [a, b, c] = scene_spots(scene) else panic("each leg is in reach")
  expect [a, b, c].map(spot => (spot.foot.station, spot.foot.distance()))
    == [(17.5, 2.0), (22.0, 2.5), (28.5, 4.0)]
  expect scene.distance_to_tip(a.leg, c.leg) == 2.5
  expect [(a, b), (a, c), (b, c)].map(
    ((earlier, later)) => scene.station_between(earlier, later).to_fixed(2)
  ) == ["18.70", "19.87", "22.15"]
  expect station_in(scene) == scene.station_between(a, c)
}

// The rule with no shortcuts.
fn station_from_every_pair(scene: Scene) -> F64 {
  spots = scene_spots(scene)
  var highest = -F64.infinity()
  for index, later in spots {
    var lowest = later.foot.station
    for earlier in spots[..index] { lowest = min(lowest, scene.station_between(earlier, later)) }
    highest = max(highest, lowest)
  }

  highest
}

fn expect_same_stations(seed: u32) {
  var rng = random.new(seed), corners: List<Point> = [vec2(0.0, 0.0)]
  for leg in 0..20 {
    bearing = (rng.float() * 134.0).to_radians()
    corners.push(corners[leg] + toward(bearing) * (0.5 + rng.float() * 6.0))
  }

  segments = segments_of(corners)
  legs = legs_of(segments)
  for corner in corners {
    scene = scene_from(corner + vec2(rng.float() - 0.5, rng.float() - 0.5) * 12.0, segments, legs)
    expect (station_in(scene) - station_from_every_pair(scene)).abs() < 1e-6
  }
}

test "the shortcuts change no station beside a road that doesn't double back" (seed: u32) {
  expect_same_stations(seed)
}

test "nor do they beside two segments that are all but in line" {
  expect_same_stations(3_455_456_723)
}
