// Where to put the labels of strips, which may lie right on top of each other.
import ../rules/course { half_width }
import ../rules/floor
import ../rules/strip { Strip }
import ../rules/vector { Vector }

// About how far the largest label reaches from its middle.
const reach = 38.0

// The parts of a strip's length at which its label may go. Those beside the seller come last.
const fractions = List.filled_by(20, i => (F64((i + 4) % 20) + 0.5) / 20.0)

// Gives each strip a point on its edge, as clear of the walls and earlier labels as it can be.
pub fn places(strips: [Strip]) -> List<Vector> {
  var taken = List<Vector>()
  for strip in strips {
    taken.push(
      choices_for(strip).max_by(choice => room_at(choice, taken)) else panic("there's a choice")
    )
  }

  taken
}

fn choices_for(strip: Strip) -> List<Vector> {
  [3.0 - half_width, half_width - 3.0].flat_map(across => {
    fractions.map(fraction => course.point_at(strip.aim, F64(strip.length) * fraction, across))
  })
}

// How much of its reach a label would have here.
fn room_at(point: Vector, taken: [Vector]) -> F64 {
  var room = reach
  for to_wall in [point.x, point.y, floor.width - point.x, floor.depth - point.y] {
    room = min(room, to_wall)
  }

  for other in taken { room = min(room, (other - point).length() / 2.0) }
  room
}
