// Positions on the floor, with y pointing down. Angles are in degrees, clockwise from the right.

pub data Point { x: F64 = 0.0, y: F64 = 0.0 }
pub Point is vector

pub fn point(x: F64, y: F64) -> Point { Point { x, y } }

pub fn Point.length(self) -> F64 { (@x * @x + @y * @y).sqrt() }
pub fn Point.distance_to(self, other: Point) -> F64 { (other - self).length() }

pub fn Point.angle_to(self, other: Point) -> F64 { (other.y - @y).atan2(other.x - @x).to_degrees() }

pub fn Point.moved(self, angle: F64, distance: F64) -> Point {
  self + point(angle.to_radians().cos(), angle.to_radians().sin()) * distance
}

// The point of the segment that's closest to this one.
pub fn Point.nearest_on(self, from: Point, to: Point) -> Point {
  along = to - from
  square = along.x * along.x + along.y * along.y
  if square == 0.0 { return from }
  share = ((@x - from.x) * along.x + (@y - from.y) * along.y) / square
  from + along * share.clamp(0.0, 1.0)
}

// The shorter turn from one angle to another, from -180 to 180.
pub fn turn_between(from: F64, to: F64) -> F64 { (to - from + 180.0).floor_mod(360.0) - 180.0 }

expect turn_between(350.0, 10.0) == 20.0 and turn_between(10.0, 350.0) == -20.0
expect point(5.0, 3.0).nearest_on(point(0.0, 0.0), point(4.0, 0.0)) == point(4.0, 0.0)
expect point(1.0, 3.0).nearest_on(point(0.0, 0.0), point(4.0, 0.0)) == point(1.0, 0.0)
