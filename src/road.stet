// The road's center line, and how a latitude and longitude become a place on the road.
import csv
import vectors { Vec2, vec2 }
import ./easing_search
import ./leg { Leg, legs_of }
import ./run_off
import ./segment { Point, Segment }

pub type Latitude = F64 where -90.0 <= it <= 90.0, "must be -90 to 90"
pub type Longitude = F64 where -180.0 <= it <= 180.0, "must be -180 to 180"
pub data Position { latitude: Latitude, longitude: Longitude }
Position is csv.Csv

// The range has room for any distance on Earth.
pub type Millimeters = Int where -100_000_000_000 <= it <= 100_000_000_000

// `station` is the distance along the road. `offset` is the distance to the right of its center,
// facing away from the start, and is negative on the left.
pub data Place { station: Millimeters, offset: Millimeters }

// The ground is treated as flat, which at this distance is out by about 1% in middle latitudes.
// The limit also catches a mistyped point.
const max_kilometers = 50

// The WGS 84 ellipsoid.
const equator_radius = 6_378_137.0
const eccentricity_squared = 0.00669437999014

data Projection { origin: Position, meters_per_degree: Vec2<F64> }

fn Projection.new(origin: Position) -> Projection {
  latitude = origin.latitude.to_radians()
  squash = 1.0 - eccentricity_squared * latitude.sin().powi(2)
  east_radius = equator_radius * latitude.cos() / squash.sqrt()
  north_radius = equator_radius * (1.0 - eccentricity_squared) / squash.pow(1.5)
  Projection { origin, meters_per_degree: vec2(east_radius, north_radius) * 1.0.to_radians() }
}

fn Projection.point(self, position: Position) -> Point {
  // This goes the short way round, for a road that crosses the 180th meridian.
  degrees_east = (position.longitude - @origin.longitude + 540.0) % 360.0 - 180.0
  vec2(degrees_east, position.latitude - @origin.latitude).times(@meters_per_degree)
}

pub type Road {
  projection: Projection,
  // The first and the last run on past the road's ends.
  segments: List<Segment>,
  legs: List<Leg>,
  pub readonly length: Millimeters,
} where length >= 1000

pub type BadRoad = too_short | too_long

pub BadRoad is Shown {
  fn text(self) -> LogLine {
    match self {
      :too_short => "the road needs two or more points, and a length of at least 1 m"
      :too_long => "the road is over {max_kilometers} km long, so check its points or split the job"
    }
  }
}

// In meters. The direction between points that are any closer is mostly their own error.
const shortest_segment = 0.5

// Leaves out the points that all but repeat another. The last is kept, so the road ends where it
// should.
fn without_repeats(points: [Point]) -> List<Point> {
  var kept = List<Point>()
  for point in points {
    if not repeats_last(kept, point) { kept.push(point) }
  }

  end = points[points.size - 1]
  while repeats_last(kept, end) { _ = kept.pop() }
  kept + [end]
}

fn repeats_last(points: [Point], point: Point) -> Bool {
  points.last() is some(last) and (point - last).length() < shortest_segment
}

pub fn Road.new(center_line: [Position]) -> Road {
  projection = Projection.new(center_line.first() else fail BadRoad.too_short)
  corners = without_repeats(center_line.map(position => projection.point(position)))
  var segments = List<Segment>(), station = 0.0
  for index in 1..corners.size {
    (start, end) = (corners[index - 1], corners[index])
    direction = (end - start).normalize() else panic("no corner repeats the one before it")
    length = (end - start).length()
    segments.push(Segment { start, direction, station, length })
    station += length
  }

  if station > F64(max_kilometers * 1000) { fail BadRoad.too_long }
  length = to_millimeters(station)
  if length < 1000 { fail BadRoad.too_short }

  legs = legs_of(segments)
  (before_start, after_end) = run_off.lengths(segments, legs)
  segments[0].extend_back(before_start)
  segments[segments.size - 1].extend_forward(after_end)
  Road { projection, segments, legs, length }
}

// Reads CSV with the columns latitude and longitude.
pub fn Road.parse(text: Str) -> Road {
  Road.new(csv.decode<Position>(text, ',', csv.RecordOptions { trim_cells: true }))
}

pub fn Road.point(self, position: Position) -> Point { @projection.point(position) }

// Measures from the nearest part of the center line. The line carries straight on past both ends,
// so that a machine can run off the end to turn.
pub fn Road.place(self, point: Point) -> Place {
  index = find_nearest(@segments, point)
  place = place_beside(@segments, index, point)
  shift = easing_search.shift(@segments, @legs, index, point)
  Place { ..place, station: place.station + to_millimeters(shift) }
}

fn place_beside(segments: [Segment], index: Size, point: Point) -> Place {
  nearest = segments[index]
  relative = point - nearest.start
  along = relative.dot(nearest.direction)
  if along < 0.0 and index > 0 {
    return place_outside_bend(segments[index - 1], nearest, point)
  }

  if along > nearest.length and index + 1 < segments.size {
    return place_outside_bend(nearest, segments[index + 1], point)
  }

  Place {
    station: to_millimeters(nearest.station + along),
    offset: to_millimeters(relative.cross(nearest.direction)),
  }
}

const group_size = 32

// Returns the index of the nearest segment. No part of a group of segments is further from the
// group's start than its length, so most groups can be passed over.
fn find_nearest(segments: [Segment], point: Point) -> Size {
  var best: Size = 0, best_squared = F64.infinity()
  for first in 0..segments.size by group_size {
    squared = (point - segments[first].start).length_squared()
    if squared < best_squared { (best, best_squared) = (first, squared) }
  }

  distance_to_beat = best_squared.sqrt()
  for first in 0..segments.size by group_size {
    end = min(first + group_size, segments.size)
    length = segments[end - 1].station + segments[end - 1].length - segments[first].station
    if (point - segments[first].start).length() - length > distance_to_beat { continue }
    for index in first..end {
      squared = segments[index].foot(point).distance_squared
      if squared < best_squared { (best, best_squared) = (index, squared) }
    }
  }

  best
}

// The point is nearest to the corner itself. At a sharp one, it takes both segments to tell which
// side it's on.
fn place_outside_bend(before: Segment, after: Segment, point: Point) -> Place {
  relative = point - after.start
  is_right = relative.cross(before.direction + after.direction) >= 0.0
  distance = to_millimeters(relative.length())
  Place {
    station: to_millimeters(after.station),
    offset: if is_right { distance } else { -distance },
  }
}

pub fn to_millimeters(meters: F64) -> Millimeters {
  (meters * 1000.0).round().to_int() else panic("a distance on Earth is finite")
}
