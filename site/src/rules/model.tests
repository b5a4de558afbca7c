// A slow, plain account of where cloth lies, for tests to compare with. It has its own figures and
// calls none of the rules, so that a slip there can't change it too.

// A strip: where the seller stood, the degrees that she faced, and the centimeters that unrolled.
pub data Lie { stand: F64, angle: F64, length: F64 }

// The place on the floor of the cloth that's this far along the strip, and this far to the right of
// its middle. Each thread bounces off the walls as a ball would.
pub fn Lie.place_of(self, along: F64, across: F64) -> (F64, F64) {
  (sin, cos) = (@angle.to_radians().sin(), @angle.to_radians().cos())
  (
    bounced(@stand + along * sin + across * cos, 800.0),
    bounced(550.0 - along * cos + across * sin, 600.0),
  )
}

fn bounced(position: F64, far_wall: F64) -> F64 {
  if position < 0.0 { return bounced(-position, far_wall) }
  if position > far_wall { return bounced(2.0 * far_wall - position, far_wall) }
  position
}
