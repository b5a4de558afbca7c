// Where thrown cloth goes.
//
// Picture the walls as mirrors, so that the floor is one room in a grid of its own reflections. The
// cloth runs through that grid as one straight band. Folding the grid up along the walls then lays
// the band on the real floor just as cloth would lie: creased along each wall that it met, turned
// over at each crease, and neither stretched nor cut.
import ./aim { Aim }
import ./floor { Basket }
import ./vector { Vector }

pub const cloth_width = 90.0
pub const half_width = cloth_width / 2.0

pub type Side = face | back

// One reflection of the floor. The real one is in column 0 and row 0.
data Room { column: Int, row: Int }

// The band as one room's reflection puts it. Only the part that falls within the floor is cloth.
pub data Panel { origin: Vector, along: Vector, across: Vector, length: F64, folds: Int }

pub fn Panel.side(self) -> Side {
  if @folds % 2 == 0 { :face } else { :back }
}

// Gives a point's distance along the band as x, and its distance from the center line as y.
fn Panel.locate(self, point: Vector) -> Vector {
  offset = point - @origin
  Vector(offset.dot(@along), offset.dot(@across))
}

pub fn Panel.covers(self, point: Vector) -> Bool {
  place = @locate(point)
  0.0 <= place.x < @length and place.y.abs() <= half_width
}

// The panels of this much cloth, from the lowest to the highest.
pub fn panels(aim: Aim, length: F64) -> List<Panel> {
  // Cloth that has met more walls came off the bolt later, so it lies higher.
  claim every upper in 0..result.size {
    every lower in 0..upper { result[lower].folds <= result[upper].folds }
  }

  claim every panel in result { identical(panel.length, length) }

  rooms_near(aim, length)
    .map(room => panel_in(room, aim, length))
    .filter(panel => panel.crosses_floor())
    .sorted_by(panel => panel.folds)
}

// Where on the floor the cloth lies that's this far along it, and this far from its center line.
pub fn point_at(aim: Aim, along: F64, across: F64) -> Vector {
  point = aim.start() + aim.heading() * along + aim.heading().turned_right() * across
  column = (point.x / floor.width).floor().to_int_clamped()
  Room { column, row: (point.y / floor.depth).floor().to_int_clamped() }.reflect(point)
}

// The side that's uppermost at a point of the floor, or none if the cloth misses it.
pub fn side_at(panels: [Panel], point: Vector) -> Side? {
  panels.last_where(panel => panel.covers(point))?.side()
}

// What shows is the cloth there that has met the most walls, and each wall has turned it over.
pub proof fn last_fold_shows(aim: Aim, length: F64, point: Vector) {
  claim if panels(aim, length) returns cloth {
    (side_at(cloth, point) is none) == every panel in cloth { not panel.covers(point) }
  }

  claim if panels(aim, length) returns cloth and side_at(cloth, point) is some(side) {
    any top in cloth {
      top.covers(point)
        and (side == :face) == (top.folds % 2 == 0)
        and every panel in cloth { panel.folds <= top.folds or not panel.covers(point) }
    }
  }
}

// How far a bolt with this much cloth rolls before it meets a basket, or none if it meets none.
pub fn distance_to_basket(aim: Aim, length: F64, baskets: [Basket]) -> F64? {
  spec way = panels(aim, length)
  claim if result is some(nearest) {
    nearest < length and any panel in way {
      any basket in baskets { identical(panel.distance_to(basket), result) }
    }
  }

  claim every panel in way {
    every basket in baskets {
      if panel.distance_to(basket) is some(distance) and distance < length {
        result is some(nearest) and nearest <= distance
      }
    }
  }

  panels(aim, length)
    .flat_map(panel => baskets.filter_map(basket => panel.distance_to(basket)))
    .filter(distance => distance < length)
    .min()
}

// How far along this panel a roll first touches the basket, or none if it never would.
pub fn Panel.distance_to(self, basket: Basket) -> F64? {
  place = @locate(basket.center)
  gap = max(place.y.abs() - half_width, 0.0)
  if place.x < 0.0 or gap >= basket.radius { return none }
  place.x - (basket.radius * basket.radius - gap * gap).sqrt()
}

// The rooms that the band's bounding box reaches.
fn rooms_near(aim: Aim, length: F64) -> List<Room> {
  end = aim.start() + aim.heading() * length
  edge = aim.heading().turned_right() * half_width
  rows = rooms_to(end.y, edge.y.abs(), floor.depth)
  rooms_to(end.x, edge.x.abs(), floor.width)
    .flat_map(column => rows.map(row => Room { column, row }))
}

// Numbers the rooms along one axis, from the real one to those within `margin` of `end`.
fn rooms_to(end: F64, margin: F64, size: F64) -> List<Int> {
  first = min(((end - margin) / size).floor().to_int_clamped(), 0)
  last = max(((end + margin) / size).floor().to_int_clamped(), 0)
  List.filled_by(last - first + 1, i => first + i)
}

fn panel_in(room: Room, aim: Aim, length: F64) -> Panel {
  origin = room.reflect(aim.start())
  Panel {
    origin,
    along: room.reflect(aim.start() + aim.heading()) - origin,
    across: room.reflect(aim.start() + aim.heading().turned_right()) - origin,
    length,
    folds: room.column.abs() + room.row.abs(),
  }
}

// Whether the band would touch the floor if it had no ends.
fn Panel.crosses_floor(self) -> Bool {
  middle = Vector(floor.width, floor.depth) / 2.0
  spread = middle.x * @across.x.abs() + middle.y * @across.y.abs()
  @locate(middle).y.abs() < spread + half_width
}

// Moves a point as this room moves when it's folded onto the real floor.
fn Room.reflect(self, point: Vector) -> Vector {
  Vector(mirror(point.x, @column, floor.width), mirror(point.y, @row, floor.depth))
}

fn mirror(position: F64, room: Int, size: F64) -> F64 {
  inside = position - F64(room) * size
  if room % 2 == 0 { inside } else { size - inside }
}
