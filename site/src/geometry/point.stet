// A place or a movement, in the grid's units, that needn't be on the grid.
import ../rules/grid { Peg }

pub data Point { x: F64, y: F64 }

pub const origin = Point { x: 0.0, y: 0.0 }

pub fn Point.new(x: F64, y: F64) -> Point { Point { x, y } }

pub fn point_of(peg: Peg) -> Point { Point(F64(peg.x), F64(peg.y)) }

pub fn Point.plus(self, other: Point) -> Point { Point(@x + other.x, @y + other.y) }

pub fn Point.minus(self, other: Point) -> Point { Point(@x - other.x, @y - other.y) }

pub fn Point.times(self, factor: F64) -> Point { Point(@x * factor, @y * factor) }

pub fn Point.dot(self, other: Point) -> F64 { @x * other.x + @y * other.y }

pub fn Point.cross(self, other: Point) -> F64 { @x * other.y - @y * other.x }

pub fn Point.length(self) -> F64 { @dot(self).sqrt() }

pub fn Point.distance_to(self, other: Point) -> F64 { @minus(other).length() }

pub fn Point.toward(self, other: Point, share: F64) -> Point {
  @plus(other.minus(self).times(share))
}

// Angles are in degrees clockwise from east, as they are in SVG.
pub fn Point.angle(self) -> F64 { @y.atan2(@x).to_degrees() }

pub fn Point.turned(self, degrees: F64) -> Point {
  (sin, cos) = (degrees.to_radians().sin(), degrees.to_radians().cos())
  Point(@x * cos - @y * sin, @x * sin + @y * cos)
}
