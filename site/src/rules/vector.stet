// A position or a direction on the counter, in millimeters, with y pointing toward the player.
pub data Vector { x: F64 = 0.0, y: F64 = 0.0 }
pub Vector is vector

pub fn at(x: F64, y: F64) -> Vector { Vector { x, y } }

// 0° points right, and 90° points away from the player, which is up the screen.
pub fn Vector.toward(degrees: F64) -> Vector {
  at(degrees.to_radians().cos(), -degrees.to_radians().sin())
}

pub fn Vector.degrees(self) -> F64 { (-@y).atan2(@x).to_degrees() }
pub fn Vector.dot(self, other: Vector) -> F64 { @x * other.x + @y * other.y }
pub fn Vector.length(self) -> F64 { @dot(self).sqrt() }
pub fn Vector.distance_to(self, other: Vector) -> F64 { (self - other).length() }
