// The proofs start from places on the road. These tests start from the ground, in meters east and
// north, so that they also cover how a center line turns a machine's route into places.
import math { tau }
import random { Rng }
import vectors { vec2 }
import ./job { Job, Measure, Width }
import ./layer { Layer }
import ./segment { Point }
import ./testing/fixes { at }
import ./testing/random_jobs { one_of }
import ./testing/routes {
  alongside, driven, logged, passes_by_row, points, road_along, rolled, route, scattered, toward,
  with_run_off,
}

const wide_job = Job { road_width_m: 8, drum_width_m: 2, spray_width_m: 10, target_passes: 1 }

// The roller keeps 3 m left of the center, at 3.6 km/h.
fn expect_clean(center_line: [Point], truck: [Point], roller: [Point], meters: Int) {
  surveyed = road_along(center_line)
  rate = each(1, 2, 5, 10, 20)
  path = if each(false, true) { roller.reversed() } else { copy roller }
  var layer = Layer.new(wide_job, surveyed.length)
  layer.update(
    logged(surveyed, driven(truck, 8.0 / 3.6 / 5.0), 0s, 5),
    logged(surveyed, driven(path, 1.0 / F64(rate)), 100s, rate),
    at(10m),
  )

  expect layer.roller.gaps() == 0 and layer.truck.gaps() == 0
  expect layer.rows.map(row => (row[3].counted, row[4].counted)) == List.filled(meters, (1, 1))
  expect layer.rows.all(row => row.all(patch => patch.passes.size < 2))
}

fn expect_one_pass(
  edit rng: Rng,
  center_line: [Point],
  take lane: List<Point>,
  width: Width,
  is_scattered: Bool,
) {
  if rng.below(2) == 0 { lane.reverse() }
  var log = driven(lane, one_of(edit rng, [0.02, 0.05, 0.1, 0.2, 0.5, 1.0]))
  if is_scattered { log = scattered(edit rng, log) }
  layer = rolled(center_line, log, width)
  expect passes_by_row(layer) == List.filled(layer.rows.size, 1) and layer.roller.gaps() == 0
}

// Roughly surveyed roads

test "points that were surveyed while standing still don't stop a row from being rolled" {
  (start, end) = (vec2(0.0, 0.0), vec2(0.0, 20.1))
  in_middle: List<Point> = [start, vec2(0.0, 10.0), vec2(0.05, 10.02), vec2(0.05, 9.9), end]
  at_end: List<Point> = [start, vec2(0.0, 19.99), vec2(0.01, 19.96)]
  layer = rolled(each(in_middle, at_end), route([vec2(2.0, -3.05), vec2(2.0, 24.0)], 0.1))
  expect passes_by_row(layer) == List.filled(layer.rows.size, 1)
}

test "however roughly a straight road was surveyed, a run along it rolls each row once" (
  seed: u32,
) {
  var rng = random.new(seed), center_line: List<Point> = [vec2(0.0, 0.0)], length = 0.0
  bearing = rng.float() * tau
  while length < 10.0 or rng.below(4) > 0 {
    length += one_of(edit rng, [0.0, 0.0, 0.1, 0.3, 1.0, 5.0])
    center_line.push(toward(bearing) * length)
  }

  aside = toward(bearing + tau / 4.0) * (rng.float() * 6.0 - 3.0)
  log = route([aside - toward(bearing) * 4.0, aside + toward(bearing) * (length + 4.0)], 0.1)
  layer = rolled(scattered(edit rng, center_line), log)
  expect passes_by_row(layer) == List.filled(layer.rows.size, 1)
}

test "one run along any lane of a closely and roughly surveyed road rolls each row once" (
  seed: u32,
) {
  var rng = random.new(seed)
  center_line =
    scattered(edit rng, route(points([(0.0, 0.0), (20.0, 0.0)]), 0.3 + rng.float() * 0.5))
  aside = rng.float() * 24.0 - 12.0
  lane = points([(-10.0, aside), (30.0, aside)])
  expect_one_pass(edit rng, center_line, lane, width: 26, is_scattered: seed % 2 == 0)
}

// Bends

test "one scattered run round a bend of up to 120 degrees rolls each row once" (seed: u32) {
  var rng = random.new(seed), bearing = rng.float() * tau
  var corners: List<Point> = [vec2(0.0, 0.0), toward(bearing) * (15.0 + rng.float())]

  // The bend is one corner, or several that are 4 m apart.
  (angle, count) = ((rng.float() * 240.0 - 120.0).to_radians(), one_of(edit rng, [1, 1, 4, 8]))
  for corner in 1..=count {
    bearing += angle / F64(count)
    corners.push(corners[corner] + toward(bearing) * if corner < count { 4.0 } else { 15.0 })
  }

  var lane = alongside(corners, rng.float() * 6.0 - 3.0)
  lane[0] = lane[0].mix(lane[1], -0.2)
  lane[count + 1] += toward(bearing) * 2.0
  log = scattered(edit rng, route(lane, one_of(edit rng, [0.03, 0.1, 1.0])))
  layer = rolled(route(corners, one_of(edit rng, [1.0, 20.0])), log)
  expect passes_by_row(layer) == List.filled(layer.rows.size, 1) and layer.roller.gaps() == 0
}

fn expect_one_pass_inside_corner(degrees: F64, offset: F64, spacing: F64) {
  (corner, onward) = (vec2(0.0, 40.0), toward(degrees.to_radians()))
  lane = alongside([vec2(0.0, -2.0), corner, corner + onward * 42.0], offset)
  center_line = route([vec2(0.0, 0.0), corner, corner + onward * 40.2], spacing)
  layer = rolled(center_line, route(lane, 0.1))
  expect passes_by_row(layer) == List.filled(80, 1) and layer.roller.gaps() == 0
}

test "one run round the inside of a 134 degree corner rolls each row once" {
  expect_one_pass_inside_corner(134.0, offset: 2.0, spacing: each(50.0, 1.0))
}

test "one run round the inside of any sharp corner rolls each row once" (seed: u32) {
  var rng = random.new(seed)
  side = one_of(edit rng, [-1.0, 1.0])
  expect_one_pass_inside_corner(
    side * (120.0 + rng.float() * 14.9),
    offset: side * rng.float() * 3.0,
    spacing: one_of(edit rng, [0.6, 1.0, 5.0, 50.0]),
  )
}

fn unequal_bend() -> List<Point> { points([(0.0, 0.0), (25.0, 0.0), (31.0, 4.5), (11.0, 19.5)]) }

test "the inside lane of corners of 37 and 106 degrees" {
  roller = points([(-4.0, 3.0), (24.0, 3.0), (26.0, 4.5), (6.0, 19.5)])
  expect_clean(unequal_bend(), with_run_off(unequal_bend(), 4.0), roller, meters: 57)
}

test "the inside lane of corners of 40 and 80 degrees" {
  center_line = points([(0.0, 0.0), (25.5, 0.0), (29.33, 3.21), (16.83, 24.87)])
  roller = points([(-4.0, 3.0), (24.41, 3.0), (25.47, 3.89), (12.23, 26.83)])
  expect_clean(center_line, with_run_off(center_line, 4.0), roller, meters: 55)
}

// Returns the inner edge of a bend that turns right if `side` is 1, or left if it's -1. It has up
// to five corners, of under `sharpest` degrees each and 180 in all, so a road outside it can't
// overlap itself.
fn inner_edge(edit rng: Rng, side: F64, sharpest: F64) -> List<Point> {
  var bearing = rng.float() * tau, degrees_left = 180.0
  var edge: List<Point> = [vec2(0.0, 0.0), toward(bearing) * (15.0 + rng.float())]
  count = 1 + rng.below(5)
  for corner in 1..=count {
    degrees = rng.float() * min(degrees_left, sharpest)
    degrees_left -= degrees
    bearing += side * degrees.to_radians()
    length = if corner < count { 0.1 + rng.float() * one_of(edit rng, [0.5, 5.0]) } else { 15.0 }
    edge.push(edge[corner] + toward(bearing) * length)
  }

  edge
}

// Cuts off some corners unevenly, leaving legs so short that the inside lane skips them.
fn with_cut_corners(edit rng: Rng, line: [Point]) -> List<Point> {
  var cut: List<Point> = [line[0]]
  for index in 1..line.size - 1 {
    most = one_of(edit rng, [0.0, 1.5])
    for neighbor in [line[index - 1], line[index + 1]] {
      share = min(rng.float() * most / (neighbor - line[index]).length(), 0.4)
      cut.push(line[index].mix(neighbor, share))
    }
  }

  cut + [line[line.size - 1]]
}

test "one run inside any bend of up to 180 degrees, on a road of any width, rolls each row once" (
  seed: u32,
) {
  var rng = random.new(seed)
  (side, width) = (one_of(edit rng, [-1.0, 1.0]), one_of(edit rng, [6, 8, 8, 12, 50]))
  is_scattered = rng.below(2) == 0
  edge = inner_edge(edit rng, side, sharpest: if is_scattered { 120.0 } else { 134.0 })
  center_line = with_cut_corners(edit rng, alongside(edge, -side * F64(width) / 2.0))
  from_edge = 1.0 + one_of(edit rng, [0.0, 0.0, rng.float() * F64(width / 2 - 1)])
  expect_one_pass(
    edit rng,
    route(center_line, one_of(edit rng, [1.2, 200.0])),
    with_run_off(alongside(edge, -side * from_edge), F64(width)),
    Measure.units(1000 * width),
    is_scattered,
  )
}

test "weaving between the legs of a road that doubles back doesn't roll its tip" {
  log = List.filled_by(5, index => vec2(if index % 2 == 0 { 0.2 } else { 0.9 }, 14.0))
  layer = rolled([vec2(0.0, 0.0), vec2(0.0, 20.0), vec2(4.0, 0.0)], log)
  expect passes_by_row(layer).sum() == 0 and layer.roller.gaps() == 4
}

// Corners near the road's ends

test "the edge of a straight road with a kink near an end" {
  center_line: List<Point> = each(
    points([(0.0, 0.3), (0.5, 0.0), (60.2, 0.0)]),
    points([(0.0, 0.0), (59.5, 0.0), (60.0, 0.3)]),
    points([(0.0, 0.1), (0.5, -0.1), (1.0, 0.0), (60.2, 0.0)]),
  )
  (truck, roller) = (points([(-6.0, 0.0), (66.0, 0.0)]), points([(-6.0, 3.0), (66.0, 3.0)]))
  expect_clean(center_line, truck, roller, meters: 60)
}

test "the inside lane of a 45 degree corner that's 1 m from the start" {
  center_line = points([(0.0, 0.0), (1.0, 0.0), (21.0, 20.0)])
  truck = with_run_off(center_line, 4.0)
  expect_clean(center_line, truck, alongside(truck, -3.0), meters: 29)
}

test "one run along a road with any corners close to its ends rolls each row once" (seed: u32) {
  var rng = random.new(seed), bearing = rng.float() * tau
  var center_line: List<Point> = [vec2(0.0, 0.0)]
  for leg in 0..3 {
    length = if leg == 1 { 40.0 } else { 0.51 + rng.float() * one_of(edit rng, [0.5, 10.0]) }
    center_line.push(center_line[leg] + toward(bearing) * length)
    bearing += (rng.float() * 240.0 - 120.0).to_radians()
  }

  lane = alongside(with_run_off(center_line, 9.0), one_of(edit rng, [-3.0, 3.0]))
  expect_one_pass(edit rng, center_line, lane, width: 14, is_scattered: seed % 2 == 0)
}

test "the line past an end doesn't take the ground of a leg that it points at" {
  var rng = random.new(1)
  var center_line = points([(0.0, 0.0), (60.0, 0.0), (60.0, 30.0), (30.0, 30.0), (30.0, 8.5)])
  if each(false, true) { center_line.reverse() }
  lane = alongside(with_run_off(center_line, 2.0), each(-3.0, 3.0))
  expect_one_pass(edit rng, center_line, lane, width: 8, is_scattered: false)
}

// Parked rollers

test "a roller that's parked inside a corner gains no pass" {
  log = List.filled_by(9, index => vec2(2.0, if index % 2 == 0 { 17.98 } else { 18.02 }))
  layer = rolled([vec2(0.0, 0.0), vec2(0.0, 20.0), vec2(20.2, 20.0)], log)
  expect passes_by_row(layer) == List.filled(40, 0)
}

test "a roller that's parked inside unequal corners has no crossing and no gap" {
  var rng = random.new(1)
  layer = rolled(unequal_bend(), scattered(edit rng, List.filled(600, vec2(24.0, 3.0))))
  expect layer.roller.gaps() == 0 and passes_by_row(layer).sum() == 0
}

fn expect_no_pass_while_parked(seed: u32) {
  var rng = random.new(seed), center_line: List<Point> = [vec2(0.0, 0.0)], bearing = 0.0
  for leg in 0..4 {
    center_line.push(center_line[leg] + toward(bearing) * (2.0 + rng.float() * 15.0))
    bearing += (rng.float() - 0.5) * tau
  }

  for on_center in route(center_line, 2.0) {
    parked = on_center + toward(rng.float() * tau) * (rng.float() * 4.0)
    layer = rolled(center_line, scattered(edit rng, List.filled(30, parked)))
    expect passes_by_row(layer).sum() == 0
  }
}

test "a parked roller gains no pass, on a road of any shape" (seed: u32) {
  expect_no_pass_while_parked(seed)
}

test "a parked roller gains no pass where its short steps add up to a row" {
  expect_no_pass_while_parked(254_296_234)
}
