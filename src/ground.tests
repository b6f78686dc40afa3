// The proofs start from places on the road. These tests start from the ground, in meters east and
// north, so that they also cover how a center line turns a machine's route into places.
import math { tau }
import random { Rng }
import vectors { vec2 }
import ./job { Job, Width }
import ./layer { Layer }
import ./road { Point, Road }
import ./sweep { Fix }
import ./testing/equator { position_of }
import ./testing/fixes as helpers { at, small_job }
import ./testing/random_jobs { one_of }

// Returns a road after a roller has logged these points, ten to a second.
pub fn rolled(center_line: [Point], log: [Point], width: Width = 8) -> Layer {
  surveyed = Road.new(center_line.map(position_of))
  fixes = List.filled_by(log.size, index => {
    point = surveyed.point(position_of(log[index]))
    Fix { time: at(100ms * index), point, place: surveyed.place(point), is_working: true }
  })

  var layer = Layer.new(Job { ..small_job, road_width_m: width }, surveyed.length)
  layer.update([], fixes, at(1h))
  layer
}

// The most passes that a patch has in each row.
pub fn passes_by_row(layer: Layer) -> List<Int> {
  layer.rows.map(row => row.map(patch => patch.passes.size).max() else panic("a row has a patch"))
}

// Joins up corners with points that are at most `spacing` apart.
pub fn route(corners: [Point], spacing: F64) -> List<Point> {
  var points: List<Point> = [corners[0]]
  for index in 1..corners.size {
    (from, to) = (corners[index - 1], corners[index])
    steps = ((to - from).length() / spacing).ceil().to_int() else panic("it's finite")
    for step in 1..=steps { points.push(from.mix(to, F64(step) / F64(steps))) }
  }

  points
}

test "points that were surveyed while standing still don't stop a row from being rolled" {
  (start, end) = (vec2(0.0, 0.0), vec2(0.0, 20.1))
  in_middle: List<Point> = [start, vec2(0.0, 10.0), vec2(0.05, 10.02), vec2(0.05, 9.9), end]
  at_end: List<Point> = [start, vec2(0.0, 19.99), vec2(0.01, 19.96)]
  layer = rolled(each(in_middle, at_end), route([vec2(2.0, -3.05), vec2(2.0, 24.0)], 0.1))
  expect passes_by_row(layer) == List.filled(layer.rows.size, 1)
}

// One meter on a bearing, which is in radians clockwise from north.
pub fn toward(bearing: F64) -> Point { vec2(bearing.sin(), bearing.cos()) }

// Puts each point 10 cm out.
pub fn scattered(edit rng: Rng, points: [Point]) -> List<Point> {
  points.map(point => point + toward(rng.float() * tau) * 0.1)
}

test "however roughly a straight road was surveyed, a run along it rolls each row once" (
  seed: u32,
) {
  var rng = random.new(seed), center_line: List<Point> = [vec2(0.0, 0.0)], length = 0.0
  bearing = rng.float() * tau
  while length < 10.0 or rng.below(4) > 0 {
    length += one_of(edit rng, [0.0, 0.0, 0.1, 0.3, 1.0, 5.0])
    center_line.push(toward(bearing) * length)
  }

  aside = toward(bearing + tau / 4.0) * (rng.float() * 6.0 - 3.0)
  log = route([aside - toward(bearing) * 4.0, aside + toward(bearing) * (length + 4.0)], 0.1)
  layer = rolled(scattered(edit rng, center_line), log)
  expect passes_by_row(layer) == List.filled(layer.rows.size, 1)
}

test "a roller that's parked inside a corner gains no pass" {
  log = List.filled_by(9, index => vec2(2.0, if index % 2 == 0 { 17.98 } else { 18.02 }))
  layer = rolled([vec2(0.0, 0.0), vec2(0.0, 20.0), vec2(20.2, 20.0)], log)
  expect passes_by_row(layer) == List.filled(40, 0)
}

fn expect_no_pass_while_parked(seed: u32) {
  var rng = random.new(seed), center_line: List<Point> = [vec2(0.0, 0.0)], bearing = 0.0
  for leg in 0..4 {
    center_line.push(center_line[leg] + toward(bearing) * (2.0 + rng.float() * 15.0))
    bearing += (rng.float() - 0.5) * tau
  }

  for on_center in route(center_line, 2.0) {
    parked = on_center + toward(rng.float() * tau) * (rng.float() * 4.0)
    layer = rolled(center_line, scattered(edit rng, List.filled(30, parked)))
    expect passes_by_row(layer).sum() == 0
  }
}

test "a parked roller gains no pass, on a road of any shape" (seed: u32) {
  expect_no_pass_while_parked(seed)
}

test "a parked roller gains no pass where its short steps add up to a row" {
  expect_no_pass_while_parked(254_296_234)
}

// Follows a line at an offset to its right.
pub fn alongside(line: [Point], offset: F64) -> List<Point> {
  List.filled_by(line.size, index => {
    (before, after) = (max(index, 1), min(index + 1, line.size - 1))
    incoming = (line[before] - line[before - 1]).normalize_or_zero()
    both = incoming + (line[after] - line[after - 1]).normalize_or_zero()
    line[index] + vec2(both.y, -both.x) * (offset / both.dot(incoming))
  })
}

test "one scattered run round a bend of up to 120 degrees rolls each row once" (seed: u32) {
  var rng = random.new(seed), bearing = rng.float() * tau
  var corners: List<Point> = [vec2(0.0, 0.0), toward(bearing) * (15.0 + rng.float())]

  // The bend is one corner, or several that are 4 m apart.
  (angle, count) = ((rng.float() * 240.0 - 120.0).to_radians(), one_of(edit rng, [1, 1, 4, 8]))
  for corner in 1..=count {
    bearing += angle / F64(count)
    corners.push(corners[corner] + toward(bearing) * if corner < count { 4.0 } else { 15.0 })
  }

  var lane = alongside(corners, rng.float() * 6.0 - 3.0)
  lane[0] = lane[0].mix(lane[1], -0.2)
  lane[count + 1] += toward(bearing) * 2.0
  log = scattered(edit rng, route(lane, one_of(edit rng, [0.03, 0.1, 1.0])))
  layer = rolled(route(corners, one_of(edit rng, [1.0, 20.0])), log)
  expect passes_by_row(layer) == List.filled(layer.rows.size, 1) and layer.roller.gaps() == 0
}

fn expect_one_pass_inside_corner(degrees: F64, offset: F64, spacing: F64) {
  (corner, onward) = (vec2(0.0, 40.0), toward(degrees.to_radians()))
  lane = alongside([vec2(0.0, -2.0), corner, corner + onward * 42.0], offset)
  center_line = route([vec2(0.0, 0.0), corner, corner + onward * 40.2], spacing)
  layer = rolled(center_line, route(lane, 0.1))
  expect passes_by_row(layer) == List.filled(80, 1) and layer.roller.gaps() == 0
}

test "one run round the inside of a 134 degree corner rolls each row once" {
  expect_one_pass_inside_corner(134.0, offset: 2.0, spacing: each(50.0, 1.0))
}

test "one run round the inside of any sharp corner rolls each row once" (seed: u32) {
  var rng = random.new(seed)
  side = one_of(edit rng, [-1.0, 1.0])
  expect_one_pass_inside_corner(
    side * (120.0 + rng.float() * 14.9),
    offset: side * rng.float() * 3.0,
    spacing: one_of(edit rng, [0.6, 1.0, 5.0, 50.0]),
  )
}

test "weaving between the legs of a road that doubles back doesn't roll its tip" {
  log = List.filled_by(5, index => vec2(if index % 2 == 0 { 0.2 } else { 0.9 }, 14.0))
  layer = rolled([vec2(0.0, 0.0), vec2(0.0, 20.0), vec2(4.0, 0.0)], log)
  expect passes_by_row(layer).sum() == 0 and layer.roller.gaps() == 4
}
