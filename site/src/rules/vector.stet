// A point or a direction, in centimeters, with y pointing toward the seller.
pub data Vector { x: F64, y: F64 }
pub Vector is vector

pub fn Vector.new(x: F64, y: F64) -> Vector { Vector { x, y } }

// The direction that's this many degrees clockwise from straight ahead.
pub fn Vector.heading(degrees: F64) -> Vector {
  Vector(degrees.to_radians().sin(), -degrees.to_radians().cos())
}

pub fn Vector.degrees(self) -> F64 { @x.atan2(-@y).to_degrees() }
pub fn Vector.dot(self, other: Vector) -> F64 { @x * other.x + @y * other.y }
pub fn Vector.length(self) -> F64 { @dot(self).sqrt() }
pub fn Vector.turned_right(self) -> Vector { Vector(-@y, @x) }
