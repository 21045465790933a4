// A place or a direction on the floor, with y pointing down the screen.
pub data Point { x: F64 = 0.0, y: F64 = 0.0 }
pub Point is vector

// The direction at this angle, with a length of one.
pub fn Point.at_angle(radians: F64) -> Point { Point { x: radians.cos(), y: radians.sin() } }

pub fn Point.dot(self, other: Point) -> F64 { @x * other.x + @y * other.y }
pub fn Point.cross(self, other: Point) -> F64 { @x * other.y - @y * other.x }
pub fn Point.length(self) -> F64 { @dot(self).sqrt() }
pub fn Point.distance_to(self, other: Point) -> F64 { (other - self).length() }
pub fn Point.toward(self, other: Point, fraction: F64) -> Point { self + (other - self) * fraction }

pub fn Point.turned(self, radians: F64) -> Point {
  (cos, sin) = (radians.cos(), radians.sin())
  Point { x: @x * cos - @y * sin, y: @x * sin + @y * cos }
}
