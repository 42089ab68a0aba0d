// A place in the side view, or the way from one to another. x is forward and y is down.
pub data Point { x: F64 = 0.0, y: F64 = 0.0 }
pub Point is vector

// A bearing is in degrees from straight down, and turns the same way as a joint's angle.
pub fn Point.polar(distance: F64, bearing: F64) -> Point {
  Point { x: bearing.to_radians().sin(), y: bearing.to_radians().cos() } * distance
}

pub fn Point.length(self) -> F64 { @dot(self).sqrt() }
pub fn Point.bearing(self) -> F64 { @x.atan2(@y).to_degrees() }
pub fn Point.dot(self, other: Point) -> F64 { @x * other.x + @y * other.y }

// The same turn, made the shorter way round.
pub fn shortest_turn(degrees: F64) -> F64 { (degrees + 180.0).floor_mod(360.0) - 180.0 }
