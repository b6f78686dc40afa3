// Turns points on the ground into positions. A point is meters east and north of 0°, 0°.
import ../road { Position }
import ../segment { Point }

const meters_per_degree_east = 111_319.49
const meters_per_degree_north = 110_574.28

pub fn position_of(point: Point) -> Position {
  Position {
    latitude: point.y / meters_per_degree_north,
    longitude: point.x / meters_per_degree_east,
  }
}

// As road.csv and the logs have them.
pub fn coordinates(point: Point) -> Text {
  position = position_of(point)
  "{position.latitude},{position.longitude}"
}
