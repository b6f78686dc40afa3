// Lays out roads and machines' routes on the ground, and logs and rolls them. Points are meters
// east and north.
import math { tau }
import random { Rng }
import vectors { vec2 }
import ../job { Job, Width }
import ../layer { Layer }
import ../road { Road }
import ../segment { Point }
import ../sweep { Fix }
import ./equator { position_of }
import ./fixes { at, small_job }

pub fn points(pairs: [(F64, F64)]) -> List<Point> {
  pairs.map(((east, north)) => vec2(east, north))
}

// One meter on a bearing, which is in radians clockwise from north.
pub fn toward(bearing: F64) -> Point { vec2(bearing.sin(), bearing.cos()) }

// Joins up corners with points that are at most `spacing` apart.
pub fn route(corners: [Point], spacing: F64) -> List<Point> {
  var points: List<Point> = [corners[0]]
  for index in 1..corners.size {
    (from, to) = (corners[index - 1], corners[index])
    steps = ((to - from).length() / spacing).ceil().to_int() else panic("it's finite")
    for step in 1..=steps { points.push(from.mix(to, F64(step) / F64(steps))) }
  }

  points
}

// Returns where a machine is at each report, if it covers `step` meters of a path between them.
pub fn driven(path: [Point], step: F64) -> List<Point> {
  var found = List<Point>(), along = 0.0
  for index in 1..path.size {
    length = (path[index] - path[index - 1]).length()
    while along < length {
      found.push(path[index - 1].mix(path[index], along / length))
      along += step
    }

    along -= length
  }

  found
}

// Follows a line at an offset to its right.
pub fn alongside(line: [Point], offset: F64) -> List<Point> {
  List.filled_by(line.size, index => {
    (before, after) = (max(index, 1), min(index + 1, line.size - 1))
    incoming = (line[before] - line[before - 1]).normalize_or_zero()
    both = incoming + (line[after] - line[after - 1]).normalize_or_zero()
    line[index] + vec2(both.y, -both.x) * (offset / both.dot(incoming))
  })
}

// Carries a line straight on past both of its ends.
pub fn with_run_off(take line: List<Point>, meters: F64) -> List<Point> {
  for (end, inner) in [(0, 1), (line.size - 1, line.size - 2)] {
    line[end] += (line[end] - line[inner]).normalize_or_zero() * meters
  }

  line
}

// Puts each point 10 cm out.
pub fn scattered(edit rng: Rng, points: [Point]) -> List<Point> {
  points.map(point => point + toward(rng.float() * tau) * 0.1)
}

pub fn road_along(center_line: [Point]) -> Road { Road.new(center_line.map(position_of)) }

// `rate` is in reports a second.
pub fn logged(surveyed: Road, positions: [Point], start: Duration, rate: Int) -> List<Fix> {
  List.filled_by(positions.size, index => {
    point = surveyed.point(position_of(positions[index]))
    Fix {
      time: at(start + 1s * index / rate),
      point,
      place: surveyed.place(point),
      is_working: true,
    }
  })
}

// Returns a road after a roller has logged these points, ten to a second.
pub fn rolled(center_line: [Point], log: [Point], width: Width = 8) -> Layer {
  surveyed = road_along(center_line)
  var layer = Layer.new(Job { ..small_job, road_width_m: width }, surveyed.length)
  layer.update([], logged(surveyed, log, 0s, rate: 10), at(1h))
  layer
}

// The most passes that a patch has in each row.
pub fn passes_by_row(layer: Layer) -> List<Int> {
  layer.rows.map(row => row.map(patch => patch.passes.size).max() else panic("a row has a patch"))
}
