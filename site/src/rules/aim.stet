import ./floor
import ./vector { Vector }

// A bolt is set down far enough from the walls that its cloth begins flat, whatever the angle.
const clearance = 50.0

pub const leftmost = clearance
pub const rightmost = floor.width - clearance
pub const widest_angle = 80.0

// Where the seller stands along the near wall, and how many degrees to the right she faces.
pub type Aim { pub readonly stand: F64, pub readonly angle: F64 }

// The nearest aim that she can take, in whole centimeters and half degrees.
pub fn Aim.new(stand: F64, angle: F64) -> Aim {
  Aim {
    stand: stand.clamp(leftmost, rightmost).round(),
    angle: (angle.clamp(-widest_angle, widest_angle) * 2.0).round() / 2.0,
  }
}

pub fn Aim.start(self) -> Vector { Vector(@stand, floor.depth - clearance) }
pub fn Aim.heading(self) -> Vector { Vector.heading(@angle) }
pub fn Aim.toward(self, target: Vector) -> Aim { Aim(@stand, (target - @start()).degrees()) }

expect Aim(-20.0, 170.0) == Aim(50.0, 80.0)
expect Aim(400.0, 0.0).toward(Vector(100.0, 250.0)) == Aim(400.0, -45.0)
