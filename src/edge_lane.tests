// A slow run along the edge of damp gravel gives each meter just one pass, whatever the road's
// shape. Points are meters east and north.
import math { tau }
import random { Rng }
import vectors { vec2 }
import ./ground { alongside, passes_by_row, rolled, route, scattered, toward }
import ./job { Job, Measure, Width }
import ./layer { Layer }
import ./road { Point, Road }
import ./sweep { Fix }
import ./testing/equator { position_of }
import ./testing/fixes { at }
import ./testing/random_jobs { one_of }

const wide_job = Job { road_width_m: 8, drum_width_m: 2, spray_width_m: 10, target_passes: 1 }

fn points(pairs: [(F64, F64)]) -> List<Point> { pairs.map(((east, north)) => vec2(east, north)) }

// Returns where a machine is at each report, if it covers `step` meters of a path between them.
fn driven(path: [Point], step: F64) -> List<Point> {
  var found = List<Point>(), along = 0.0
  for index in 1..path.size {
    length = (path[index] - path[index - 1]).length()
    while along < length {
      found.push(path[index - 1].mix(path[index], along / length))
      along += step
    }

    along -= length
  }

  found
}

fn logged(surveyed: Road, positions: [Point], start: Duration, rate: Int) -> List<Fix> {
  List.filled_by(positions.size, index => {
    point = surveyed.point(position_of(positions[index]))
    Fix {
      time: at(start + 1s * index / rate),
      point,
      place: surveyed.place(point),
      is_working: true,
    }
  })
}

// Carries a line straight on past both of its ends.
fn with_run_off(take line: List<Point>, meters: F64) -> List<Point> {
  for (end, inner) in [(0, 1), (line.size - 1, line.size - 2)] {
    line[end] += (line[end] - line[inner]).normalize_or_zero() * meters
  }

  line
}

// The roller keeps 3 m left of the center, at 3.6 km/h.
fn expect_clean(center_line: [Point], truck: [Point], roller: [Point], meters: Int) {
  surveyed = Road.new(center_line.map(position_of))
  rate = each(1, 2, 5, 10, 20)
  path = if each(false, true) { roller.reversed() } else { copy roller }
  var layer = Layer.new(wide_job, surveyed.length)
  layer.update(
    logged(surveyed, driven(truck, 8.0 / 3.6 / 5.0), 0s, 5),
    logged(surveyed, driven(path, 1.0 / F64(rate)), 100s, rate),
    at(10m),
  )

  expect layer.roller.gaps() == 0 and layer.truck.gaps() == 0
  expect layer.rows.map(row => (row[3].counted, row[4].counted)) == List.filled(meters, (1, 1))
  expect layer.rows.all(row => row.all(patch => patch.passes.size < 2))
}

fn unequal_bend() -> List<Point> { points([(0.0, 0.0), (25.0, 0.0), (31.0, 4.5), (11.0, 19.5)]) }

test "the inside lane of corners of 37 and 106 degrees" {
  roller = points([(-4.0, 3.0), (24.0, 3.0), (26.0, 4.5), (6.0, 19.5)])
  expect_clean(unequal_bend(), with_run_off(unequal_bend(), 4.0), roller, meters: 57)
}

test "the inside lane of corners of 40 and 80 degrees" {
  center_line = points([(0.0, 0.0), (25.5, 0.0), (29.33, 3.21), (16.83, 24.87)])
  roller = points([(-4.0, 3.0), (24.41, 3.0), (25.47, 3.89), (12.23, 26.83)])
  expect_clean(center_line, with_run_off(center_line, 4.0), roller, meters: 55)
}

test "a roller that's parked inside unequal corners has no crossing and no gap" {
  var rng = random.new(1)
  surveyed = Road.new(unequal_bend().map(position_of))
  log = logged(surveyed, scattered(edit rng, List.filled(600, vec2(24.0, 3.0))), 100s, 10)
  var layer = Layer.new(wide_job, surveyed.length)
  layer.update([], log, at(10m))
  expect layer.roller.gaps() == 0 and passes_by_row(layer).sum() == 0
}

fn expect_one_pass(
  edit rng: Rng,
  center_line: [Point],
  take lane: List<Point>,
  width: Width,
  is_scattered: Bool,
) {
  if rng.below(2) == 0 { lane.reverse() }
  var log = driven(lane, one_of(edit rng, [0.02, 0.05, 0.1, 0.2, 0.5, 1.0]))
  if is_scattered { log = scattered(edit rng, log) }
  layer = rolled(center_line, log, width)
  expect passes_by_row(layer) == List.filled(layer.rows.size, 1) and layer.roller.gaps() == 0
}

// Returns the inner edge of a bend that turns right if `side` is 1, or left if it's -1. It has up
// to five corners, of under `sharpest` degrees each and 180 in all, so a road outside it can't
// overlap itself.
fn inner_edge(edit rng: Rng, side: F64, sharpest: F64) -> List<Point> {
  var bearing = rng.float() * tau, degrees_left = 180.0
  var edge: List<Point> = [vec2(0.0, 0.0), toward(bearing) * (15.0 + rng.float())]
  count = 1 + rng.below(5)
  for corner in 1..=count {
    degrees = rng.float() * min(degrees_left, sharpest)
    degrees_left -= degrees
    bearing += side * degrees.to_radians()
    length = if corner < count { 0.1 + rng.float() * one_of(edit rng, [0.5, 5.0]) } else { 15.0 }
    edge.push(edge[corner] + toward(bearing) * length)
  }

  edge
}

// Cuts off some corners unevenly, leaving legs so short that the inside lane skips them.
fn with_cut_corners(edit rng: Rng, line: [Point]) -> List<Point> {
  var cut: List<Point> = [line[0]]
  for index in 1..line.size - 1 {
    most = one_of(edit rng, [0.0, 1.5])
    for neighbor in [line[index - 1], line[index + 1]] {
      share = min(rng.float() * most / (neighbor - line[index]).length(), 0.4)
      cut.push(line[index].mix(neighbor, share))
    }
  }

  cut + [line[line.size - 1]]
}

test "one run inside any bend of up to 180 degrees, on a road of any width, rolls each row once" (
  seed: u32,
) {
  var rng = random.new(seed)
  (side, width) = (one_of(edit rng, [-1.0, 1.0]), one_of(edit rng, [6, 8, 8, 12, 50]))
  is_scattered = rng.below(2) == 0
  edge = inner_edge(edit rng, side, sharpest: if is_scattered { 120.0 } else { 134.0 })
  center_line = with_cut_corners(edit rng, alongside(edge, -side * F64(width) / 2.0))
  from_edge = 1.0 + one_of(edit rng, [0.0, 0.0, rng.float() * F64(width / 2 - 1)])
  expect_one_pass(
    edit rng,
    route(center_line, one_of(edit rng, [1.2, 200.0])),
    with_run_off(alongside(edge, -side * from_edge), F64(width)),
    Measure.units(1000 * width),
    is_scattered,
  )
}

test "the edge of a straight road with a kink near an end" {
  center_line: List<Point> = each(
    points([(0.0, 0.3), (0.5, 0.0), (60.2, 0.0)]),
    points([(0.0, 0.0), (59.5, 0.0), (60.0, 0.3)]),
    points([(0.0, 0.1), (0.5, -0.1), (1.0, 0.0), (60.2, 0.0)]),
  )
  (truck, roller) = (points([(-6.0, 0.0), (66.0, 0.0)]), points([(-6.0, 3.0), (66.0, 3.0)]))
  expect_clean(center_line, truck, roller, meters: 60)
}

test "the inside lane of a 45 degree corner that's 1 m from the start" {
  center_line = points([(0.0, 0.0), (1.0, 0.0), (21.0, 20.0)])
  truck = with_run_off(center_line, 4.0)
  expect_clean(center_line, truck, alongside(truck, -3.0), meters: 29)
}

test "one run along a road with any corners close to its ends rolls each row once" (seed: u32) {
  var rng = random.new(seed), bearing = rng.float() * tau
  var center_line: List<Point> = [vec2(0.0, 0.0)]
  for leg in 0..3 {
    length = if leg == 1 { 40.0 } else { 0.51 + rng.float() * one_of(edit rng, [0.5, 10.0]) }
    center_line.push(center_line[leg] + toward(bearing) * length)
    bearing += (rng.float() * 240.0 - 120.0).to_radians()
  }

  lane = alongside(with_run_off(center_line, 9.0), one_of(edit rng, [-3.0, 3.0]))
  expect_one_pass(edit rng, center_line, lane, width: 14, is_scattered: seed % 2 == 0)
}

test "one run along any lane of a closely and roughly surveyed road rolls each row once" (
  seed: u32,
) {
  var rng = random.new(seed)
  center_line =
    scattered(edit rng, route(points([(0.0, 0.0), (20.0, 0.0)]), 0.3 + rng.float() * 0.5))
  aside = rng.float() * 24.0 - 12.0
  lane = points([(-10.0, aside), (30.0, aside)])
  expect_one_pass(edit rng, center_line, lane, width: 26, is_scattered: seed % 2 == 0)
}

test "the line past an end doesn't take the ground of a leg that it points at" {
  var rng = random.new(1)
  var center_line = points([(0.0, 0.0), (60.0, 0.0), (60.0, 30.0), (30.0, 30.0), (30.0, 8.5)])
  if each(false, true) { center_line.reverse() }
  lane = alongside(with_run_off(center_line, 2.0), each(-3.0, 3.0))
  expect_one_pass(edit rng, center_line, lane, width: 8, is_scattered: false)
}
