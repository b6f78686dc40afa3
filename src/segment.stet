// Straight pieces of a road's center line.
import vectors { Vec2 }

// Meters east and north of the start of the road.
pub type Point = Vec2<F64>

// A straight piece of the center line, in meters. `direction` has a length of 1.
pub data Segment { start: Point, direction: Vec2<F64>, station: F64, length: F64 }

pub fn Segment.end(self) -> Point { @start + @direction * @length }

// These lengthen a segment, and leave every spot on it at the station that it had.
pub fn Segment.extend_back(edit self, meters: F64) {
  @start -= @direction * meters
  @station -= meters
  @length += meters
}

pub fn Segment.extend_forward(edit self, meters: F64) { @length += meters }

// The spot on a segment that's nearest to a point.
pub data Foot { point: Point, station: F64, distance_squared: F64 }

pub fn Foot.distance(self) -> F64 { @distance_squared.sqrt() }

pub fn Segment.foot(self, point: Point) -> Foot {
  along = (point - @start).dot(@direction).clamp(0.0, @length)
  spot = @start + @direction * along
  Foot { point: spot, station: @station + along, distance_squared: (point - spot).length_squared() }
}
