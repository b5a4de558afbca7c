// The market floor, in centimeters from its far left corner. It has a wall on all four sides.
import ./vector { Vector }

pub const width = 800.0
pub const depth = 600.0

pub data Basket { center: Vector, radius: F64 }
