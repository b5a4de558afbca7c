// A slow, plain account of where cloth lies, for tests to compare with. It has its own figures and
// calls none of the rules, so that a slip there can't change it too.

// A strip: where the seller stood, the degrees that she faced, and the centimeters that unrolled.
pub data Lie { stand: F64, angle: F64, length: F64 }

// The place on the floor of the cloth that's this far along the strip, and this far to the right of
// its middle. Each thread bounces off the walls as a ball would.
pub fn Lie.place_of(self, along: F64, across: F64) -> (F64, F64) {
  (sin, cos) = (@angle.to_radians().sin(), @angle.to_radians().cos())
  (
    bounced(@stand + along * sin + across * cos, 800.0),
    bounced(550.0 - along * cos + across * sin, 600.0),
  )
}

fn bounced(position: F64, far_wall: F64) -> F64 {
  if position < 0.0 { return bounced(-position, far_wall) }
  if position > far_wall { return bounced(2.0 * far_wall - position, far_wall) }
  position
}

// How many walls the uppermost cloth at this place has met, or none if the strip misses it. Where a
// strip crosses itself, the cloth that came off the bolt last is on top.
pub fn Lie.walls_met(self, x: F64, y: F64) -> Int? {
  (sin, cos) = (@angle.to_radians().sin(), @angle.to_radians().cos())
  var walls: Int? = none, furthest = 0.0
  for (far_x, side_walls) in unbounced(x, 800.0) {
    for (far_y, end_walls) in unbounced(y, 600.0) {
      along = (far_x - @stand) * sin + (550.0 - far_y) * cos
      across = (far_x - @stand) * cos - (550.0 - far_y) * sin
      if furthest <= along < @length and -45.0 <= across <= 45.0 {
        furthest = along
        walls = side_walls + end_walls
      }
    }
  }

  walls
}

// Where a thread that has got here would be if there were no walls, and how many it has met. No
// bolt is long enough to meet a fourth of one pair.
fn unbounced(position: F64, far_wall: F64) -> [(F64, Int); 7] {
  [
    (position, 0),
    (-position, 1),
    (2.0 * far_wall - position, 1),
    (position - 2.0 * far_wall, 2),
    (position + 2.0 * far_wall, 2),
    (-2.0 * far_wall - position, 3),
    (4.0 * far_wall - position, 3),
  ]
}
