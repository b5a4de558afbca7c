// The market floor, in centimeters from its far left corner. It has a wall on all four sides.
import ./vector { Vector }

pub const width = 800.0
pub const depth = 600.0

pub data Basket { center: Vector, radius: F64 }

// Area is measured by counting spots. There's one in each 5 cm square of the floor.
const spacing = 5.0
const spots_in_row = 160
const rows = 120

pub const spot_count = spots_in_row * rows
pub const spots_per_square_meter = 400

expect F64(spots_in_row) * spacing == width and F64(rows) * spacing == depth

// Each row of spots is off the centers of its squares by a different amount. On an even grid, the
// edge of a strip could gain or lose a whole line of spots at once. Most amounts just make lines at
// some other angle, so these were found by a search, and floor.tests tries them on every flat
// strip.
pub fn spot_position(spot: Int) -> Vector {
  row = spot / spots_in_row
  corner = Vector(F64(spot % spots_in_row), F64(row))
  nudge = Vector(F64(row * 10 % 135) + 0.5, F64(row * 82 % 135) + 0.5) / 135.0
  (corner + nudge) * spacing
}
