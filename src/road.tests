import random
import ./testing/equator { position_of }

fn at(east: F64, north: F64) -> Position { position_of(vec2(east, north)) }

fn place_on(road: Road, position: Position) -> (Int, Int) {
  place = road.place(road.point(position))
  (place.station, place.offset)
}

test "right of the center is positive, and the line carries on past both ends" {
  road = Road.new([at(0.0, 0.0), at(0.0, 100.0)])
  expect road.length == 100_000
  expect place_on(road, at(2.0, 30.0)) == (30_000, 2000)
  expect place_on(road, at(-1.5, -4.0)) == (-4000, -1500)
  expect place_on(road, at(0.0, 107.0)) == (107_000, 0)
}

test "the station follows a bend" {
  road = Road.new([at(0.0, 0.0), at(0.0, 100.0), at(0.0, 100.0), at(50.0, 100.0)])
  expect road.length == 150_000
  expect place_on(road, at(20.0, 98.0)) == (120_000, 2000)
  expect place_on(road, at(-3.0, 104.0)) == (100_000, -5000)
}

test "close inside a corner, the station is eased toward the corner's" {
  road = Road.new([at(0.0, 0.0), at(0.0, 20.0), at(20.2, 20.0)])
  expect place_on(road, at(2.0, 17.5)) == (18_696, 2000)
}

test "where a corner's legs have many points, the station slips back, but by under a row" {
  road = Road.new(List.filled_by(401, meter => at(F64(max(meter - 200, 0)), F64(min(meter, 200)))))
  for (offset, slip) in [(2.0, 168), (24.0, 800)] {
    before = road.place(vec2(offset, 200.0 - offset - 0.00001)).station
    expect before - road.place(vec2(offset + 0.00003, 200.0 - offset)).station == slip
  }
}

test "all of the outside of a sharp right turn is on the left" {
  road = Road.new([at(0.0, 0.0), at(0.0, 100.0), at(10.0, 0.0)])
  expect place_on(road, at(each(-3.0, 3.0), 104.0)) == (100_000, -5000)
}

test "each leg of a hairpin is measured by itself" {
  road = Road.new([at(0.0, 0.0), at(0.0, 100.0), at(10.0, 100.0), at(10.0, 0.0)])
  expect place_on(road, at(3.0, 90.0)) == (90_000, 3000)
  expect place_on(road, at(7.0, 90.0)) == (120_000, 3000)
}

test "lengths match the published size of a degree at 45 north" {
  start = Position { latitude: 45.0, longitude: 7.0 }
  expect Road.new([start, Position { ..start, latitude: 45.001 }]).length == 111_132
  expect Road.new([start, Position { ..start, longitude: 7.001 }]).length == 78_847
}

test "a road can cross the 180th meridian" {
  expect Road.parse("latitude,longitude\n0,179.9995\n0,-179.9995\n").length == 111_319
}

test "a road that can't be mapped is refused" {
  expect Road.parse("latitude,longitude\n") fails BadRoad.too_short
  expect Road.parse("latitude,longitude\n45,7\n45,7\n") fails BadRoad.too_short
  expect Road.parse("latitude,longitude\n45,7\n0,0\n") fails BadRoad.too_long
  expect Road.parse("latitude,longitude\n45,7\n91,7\n") fails csv.RecordError { line: 3, .. }
}

test "any position on Earth has a place, no further off than it is from the start" (
  position: Position,
) {
  road = Road.new([at(0.0, 0.0), at(0.0, 100.0), at(50.0, 100.0)])
  point = road.point(position)
  expect road.place(point).offset.abs() <= to_millimeters(point.length())
}

test "the nearest segment of a winding road is as near as a plain search finds" (
  seed: u8,
  east: i8,
  north: i8,
) {
  var rng = random.new(seed), corner = vec2(0.0, 0.0), heading = 0.0
  road = Road.new(List.filled_by(200, _ => {
    heading += rng.float() - 0.4
    corner += vec2(heading.sin(), heading.cos()) * (4.0 * rng.float())
    at(corner.x, corner.y)
  }))

  point = vec2(F64(east), F64(north))
  found = road.segments[find_nearest(road.segments, point)].foot(point).distance_squared

  // Two segments that share a corner may round the distance to it differently.
  expect road.segments.all(segment => found <= segment.foot(point).distance_squared + 1e-6)
}

// How far a spot's station is from a corner's. The spot is `along` a leg from the corner, which
// turns right by `turn` radians. This works from the line that halves the corner, as the program
// doesn't. On that line, the station is the corner's, and it moves off at up to 1 + 3 times the
// ground's rate until it's the plain one.
fn eased(along: Int, offset: Int, turn: F64) -> F64 {
  if F64(offset) * turn <= 0.0 { return F64(along) }  // It's outside the corner.
  (spot, half) = (vec2(F64(along), F64(offset.abs())), turn.abs() / 2.0)
  from_line = spot.dot(vec2(half.cos(), -half.sin()))
  up_line = spot.dot(vec2(half.sin(), half.cos()))
  min(F64(along), from_line * (half.cos() + 3.0 * up_line / spot.length()))
}

// Picks a distance from a corner and an offset, between the line that halves it and twice as far.
fn close_inside(edit rng: random.Rng, turn: F64) -> (Int, Int) {
  offset = rng.below(4000) * if turn < 0.0 { -1 } else { 1 }
  on_line = F64(offset) * 0.001 * (turn / 2.0).tan()
  (to_millimeters(on_line * (1.0 + rng.float())) + 1, offset)
}

test "places are measured along every leg and outside every corner of a winding road" (seed: u32) {
  // Each leg is 20 m long, and heads within 45 degrees of one bearing, so the road never loops
  // back.
  var rng = random.new(seed), corners: List<Point> = [vec2(0.0, 0.0)]
  bearing = rng.float() * 360.0
  headings = List.filled_by(40, _ => (bearing + rng.float() * 90.0 - 45.0).to_radians())
  for leg, heading in headings {
    corners.push(corners[leg] + vec2(heading.sin(), heading.cos()) * 20.0)
  }

  road = Road.new(corners.map(corner => at(corner.x, corner.y)))
  expect road.length == 800_000

  for leg, heading in headings {
    // One spot is anywhere beside the leg, and one is close inside each of its corners.
    turns = [heading - headings[max(leg - 1, 0)], headings[min(leg + 1, 39)] - heading]
    (at_start, at_end) = (close_inside(edit rng, turns[0]), close_inside(edit rng, turns[1]))
    anywhere = (4500 + rng.below(11_000), rng.below(8000) - 4000)
    for (along, offset) in [anywhere, at_start, (20_000 - at_end.0, at_end.1)] {
      beside = corners[leg]
        + (
          vec2(heading.sin(), heading.cos()) * F64(along)
            + vec2(heading.cos(), -heading.sin()) * F64(offset)
        ) * 0.001
      (station, found_offset) = place_on(road, at(beside.x, beside.y))
      expect found_offset == offset

      expected = if along < 10_000 {
        eased(along, offset, turns[0])
      } else {
        20_000.0 - eased(20_000 - along, offset, turns[1])
      }

      // It's the nearest millimeter, or at a tie, either of the two.
      expect (F64(station - leg * 20_000) - expected).abs() < 0.51
    }

    before = headings.get(leg - 1) else continue
    (middle, outward) = ((before + heading) / 2.0, if heading > before { -3 } else { 3 })
    outside = corners[leg] + vec2(middle.cos(), -middle.sin()) * F64(outward)
    expect place_on(road, at(outside.x, outside.y)) == (leg * 20_000, outward * 1000)
  }
}

test "inside a corner, the station runs at most four times as fast as the machine" (seed: u32) {
  var rng = random.new(seed)
  turn = (rng.float() * 268.0 - 134.0).to_radians()
  road = Road.new([at(0.0, 0.0), at(0.0, 20.0), at(20.0 * turn.sin(), 20.0 + 20.0 * turn.cos())])

  // The machine circles the corner, in steps of 10 cm or less.
  radius = 1.0 + rng.float() * 4.0
  stations = List.filled_by(320, step => {
    bearing = F64(step) * 0.1 / radius
    road.place(vec2(0.0, 20.0) + vec2(bearing.sin(), bearing.cos()) * radius).station
  })

  // Rounding moves each station by under a millimeter.
  for step in 1..stations.size { expect (stations[step] - stations[step - 1]).abs() < 400 + 2 }
}
