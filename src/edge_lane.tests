// A slow run along the edge of damp gravel gives each meter just one pass, whatever the road's
// shape. Points are meters east and north.
import random
import vectors { vec2 }
import ./ground { passes_by_row, position_of, scattered }
import ./helpers { at }
import ./job { Job }
import ./layer { Layer }
import ./road { Point, Road }
import ./sweep { Fix }

const wide_job = Job { road_width_m: 8, drum_width_m: 2, spray_width_m: 10, target_passes: 1 }

fn points(pairs: [(F64, F64)]) -> List<Point> { pairs.map(((east, north)) => vec2(east, north)) }

// Returns where a machine is at each report, if it covers `step` meters of a route between them.
fn driven(route: [Point], step: F64) -> List<Point> {
  var found = List<Point>(), along = 0.0
  for index in 1..route.size {
    length = (route[index] - route[index - 1]).length()
    while along < length {
      found.push(route[index - 1].mix(route[index], along / length))
      along += step
    }

    along -= length
  }

  found
}

fn logged(surveyed: Road, positions: [Point], start: Duration, rate: Int) -> List<Fix> {
  List.filled_by(positions.size, index => {
    point = surveyed.point(position_of(positions[index]))
    Fix {
      time: at(start + 1s * index / rate),
      point,
      place: surveyed.place(point),
      is_working: true,
    }
  })
}

// Carries a line straight on past both of its ends.
fn with_run_off(take line: List<Point>, meters: F64) -> List<Point> {
  for (end, inner) in [(0, 1), (line.size - 1, line.size - 2)] {
    line[end] += (line[end] - line[inner]).normalize_or_zero() * meters
  }

  line
}

// The roller keeps 3 m left of the center, at 3.6 km/h.
fn expect_clean(center_line: [Point], truck: [Point], roller: [Point], meters: Int) {
  surveyed = Road.new(center_line.map(position_of))
  rate = each(1, 2, 5, 10, 20)
  route = if each(false, true) { roller.reversed() } else { copy roller }
  var layer = Layer.new(wide_job, surveyed.length)
  layer.update(
    logged(surveyed, driven(truck, 8.0 / 3.6 / 5.0), 0s, 5),
    logged(surveyed, driven(route, 1.0 / F64(rate)), 100s, rate),
    at(10m),
  )

  expect layer.roller.gaps() == 0 and layer.truck.gaps() == 0
  expect layer.rows.map(row => (row[3].counted, row[4].counted)) == List.filled(meters, (1, 1))
  expect layer.rows.all(row => row.all(patch => patch.passes.size < 2))
}

fn unequal_bend() -> List<Point> { points([(0.0, 0.0), (25.0, 0.0), (31.0, 4.5), (11.0, 19.5)]) }

test "the inside lane of corners of 37 and 106 degrees" {
  roller = points([(-4.0, 3.0), (24.0, 3.0), (26.0, 4.5), (6.0, 19.5)])
  expect_clean(unequal_bend(), with_run_off(unequal_bend(), 4.0), roller, meters: 57)
}

test "the inside lane of corners of 40 and 80 degrees" {
  center_line = points([(0.0, 0.0), (25.5, 0.0), (29.33, 3.21), (16.83, 24.87)])
  roller = points([(-4.0, 3.0), (24.41, 3.0), (25.47, 3.89), (12.23, 26.83)])
  expect_clean(center_line, with_run_off(center_line, 4.0), roller, meters: 55)
}

test "a roller that's parked inside unequal corners has no crossing and no gap" {
  var rng = random.new(1)
  surveyed = Road.new(unequal_bend().map(position_of))
  log = logged(surveyed, scattered(edit rng, List.filled(600, vec2(24.0, 3.0))), 100s, 10)
  var layer = Layer.new(wide_job, surveyed.length)
  layer.update([], log, at(10m))
  expect layer.roller.gaps() == 0 and passes_by_row(layer).sum() == 0
}
