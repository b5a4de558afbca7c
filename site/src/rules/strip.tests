import ./days { Day }
import ./model { Lie }
import ./vector { Vector }

// The gap between the nearest basket and a roll that has come this far.
fn gap_at(lie: Lie, along: F64, baskets: [Basket]) -> F64 {
  var nearest = 1000.0
  for across in -45..=45 {
    (x, y) = lie.place_of(along, F64(across))
    for basket in baskets {
      nearest = min(nearest, (Vector(x, y) - basket.center).length() - basket.radius)
    }
  }

  nearest
}

test "a bolt rolls through no basket, and stops short only when it's up against one" {
  baskets = each(Day.all).open(0).baskets
  for stand in [50.0, 333.0, 750.0] {
    for angle in -80..=80 by 8 {
      strip = unroll(Bolt { print: 0, length: 1800 }, Aim(stand, F64(angle)), baskets)
      lie = Lie { stand, angle: F64(angle), length: F64(strip.length) }
      for back in 0..=strip.length by 10 {
        expect gap_at(lie, lie.length - F64(back), baskets) > -0.001
      }

      expect strip.has_run_out() or gap_at(lie, lie.length, baskets) < 1.01
    }
  }
}

// The rules take this for granted. They don't look for a basket behind the bolt or inside a wall.
test "every basket is within the walls, and clear of where a bolt is set down" (seed: Int) {
  for basket in each(Day.all).open(seed).baskets {
    expect basket.radius <= basket.center.x <= 800.0 - basket.radius
    expect basket.radius <= basket.center.y <= 505.0 - basket.radius
  }
}

fn model_side(lie: Lie, place: Vector) -> Side? {
  lie.walls_met(place.x, place.y).map(count => if count % 2 == 0 { Side.face } else { :back })
}

// Compares a strip with the model at every spot, and gives the most walls that any of it has met.
fn compare_sides(stand: Int, angle: F64, length: Int) -> Int {
  strip = unroll(Bolt { print: 0, length }, Aim(F64(stand), angle), [])
  lie = Lie { stand: F64(stand), angle, length: F64(length) }
  var most_walls = 0
  for spot in 0..floor.spot_count {
    place = floor.spot_position(spot)
    along = (place - strip.aim.start()).dot(strip.aim.heading())
    if along.abs() < 1e-12 {
      // A spot that's exactly where the cloth begins belongs as much to one side as to the other.
      hair = strip.aim.heading() * 1e-9
      expect [model_side(lie, place - hair), model_side(lie, place + hair)].has(strip.side_at(spot))
    } else {
      expect strip.side_at(spot) == model_side(lie, place)
    }

    most_walls = max(most_walls, lie.walls_met(place.x, place.y) else 0)
  }

  most_walls
}

test "the longest bolt shows the model's side at every spot, through three or four folds" {
  expect compare_sides(400, 0.0, 1800) == 3
  expect compare_sides(50, -80.0, 1800) == 3
  expect compare_sides(350, 48.0, 1800) == 4
  expect compare_sides(750, 5.0, 1800) == 4
}

// At 45°, the edge where a strip begins can run exactly through a spot.
expect compare_sides(501, 45.0, 1800) == 4

type Stand = Int where 50 <= it <= 750
type HalfDegrees = Int where -160 <= it <= 160
type Shortfall = Int where 0 <= it <= 1800

// Generated numbers tend to be small, and it's the long strips that fold.
test "any strip shows the model's side at every spot" (
  stand: Stand,
  turn: HalfDegrees,
  shortfall: Shortfall,
) {
  _ = compare_sides(stand, F64(turn) / 2.0, 1800 - shortfall)
}
