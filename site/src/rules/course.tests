type Stand = Int where 50 <= it <= 750
type Angle = Int where -80 <= it <= 80
type Meters = Int where 1 <= it <= 18

const ahead = Aim(400.0, 0.0)

fn basket(x: F64, y: F64) -> Basket { Basket { center: Vector(x, y), radius: 50.0 } }

// The middle of each 10 cm square of the floor, nudged so that no row lines up with an edge.
fn grid() -> List<Vector> {
  List.filled_by(
    4800,
    i => Vector(F64(i % 80 * 10 + i * 7 % 9) + 0.5, F64(i / 80 * 10 + i * 3 % 7) + 1.5),
  )
}

test "cloth that meets no wall lies face up, and ends where it runs out" {
  cloth = panels(ahead, 300.0)
  expect cloth.size == 1
  expect side_at(cloth, Vector(444.0, 251.0)) == :face
  expect side_at(cloth, Vector(446.0, 251.0)) is none
  expect side_at(cloth, Vector(400.0, 249.0)) is none
  expect side_at(cloth, Vector(400.0, 551.0)) is none
}

test "cloth that meets a wall squarely doubles back over itself" {
  cloth = panels(ahead, 750.0)
  expect side_at(cloth, Vector(400.0, 199.0)) == :back
  expect side_at(cloth, Vector(400.0, 201.0)) == :face
}

test "one wall turns the cloth over, and a second turns it face up again" {
  // It meets the right wall at (800, 250), and the far wall at (550, 0).
  cloth = panels(Aim(500.0, 45.0), 1200.0)
  expect side_at(cloth, Vector(650.0, 400.0)) == :face
  expect side_at(cloth, Vector(790.0, 250.0)) == :back
  expect side_at(cloth, Vector(675.0, 125.0)) == :back
  expect side_at(cloth, Vector(550.0, 10.0)) == :face
  expect side_at(cloth, Vector(400.0, 150.0)) == :face
}

test "a third wall turns it onto its back again, over the cloth that was face up" {
  // It goes on from the far wall to meet the left one at (0, 550), and the near one at (50, 600).
  cloth = panels(Aim(500.0, 45.0), 1800.0)
  expect side_at(cloth, Vector(100.0, 450.0)) == :face
  expect side_at(cloth, Vector(5.0, 520.0)) == :back
  expect side_at(cloth, Vector(60.0, 590.0)) == :face
  expect cloth.last()?.folds == 4
}

// All of a strip's cloth, whether or not it shows, in squares of 10 cm. Each has four spots.
fn squares_of_cloth(aim: Aim, meters: Int) -> F64 {
  cloth = panels(aim, F64(meters * 100))
  spots = List.filled_by(floor.spot_count, spot => floor.spot_position(spot))
  F64(spots.sum(point => cloth.count(panel => panel.covers(point)))) / 4.0
}

// This strip's edges line up with the points of `grid`, which is too coarse to measure it.
expect squares_of_cloth(Aim(475.0, -44.0), 5).is_near(450.0, 5.0)

test "folding neither makes cloth nor loses any" (stand: Stand, angle: Angle, meters: Meters) {
  squares = squares_of_cloth(Aim(F64(stand), F64(angle)), meters)
  expect squares.is_near(F64(meters * 90), 10.0 + F64(meters * 2))
}

test "the nearest basket in the way stops the bolt" {
  expect distance_to_basket(ahead, 500.0, [basket(400.0, 100.0), basket(430.0, 300.0)]) == 200.0
}

test "a basket can catch the bolt by its end" {
  expect distance_to_basket(ahead, 500.0, [basket(475.0, 300.0)]) == 210.0
  expect distance_to_basket(ahead, 500.0, [basket(496.0, 300.0)]) is none
}

test "a basket beyond the end of the cloth is never met" {
  expect distance_to_basket(ahead, 300.0, [basket(400.0, 100.0)]) is none
}

test "no cloth ends up under a basket, however it has folded" (stand: Stand, angle: Angle) {
  baskets = [basket(150.0, 120.0), basket(420.0, 300.0), basket(740.0, 400.0)]
  aim = Aim(F64(stand), F64(angle))
  cloth = panels(aim, distance_to_basket(aim, 1800.0, baskets) else 1800.0)
  for point in grid() {
    if baskets.any(it => (it.center - point).length() < 49.9) {
      expect side_at(cloth, point) is none
    }
  }
}
