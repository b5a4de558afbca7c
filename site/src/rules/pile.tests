import ./aim { Aim }
import ./floor { Basket }
import ./strip { Bolt, unroll }
import ./vector { Vector }

fn cloth(print: PrintId, meters: Int, stand: F64, angle: F64 = 0.0) -> Strip {
  unroll(Bolt { print, length: meters * 100 }, Aim(stand, angle), [])
}

fn pile_of(strips: [Strip]) -> Pile {
  var pile = Pile()
  for strip in strips { pile.lay(strip) }
  pile
}

// The square meters in view of the first two prints.
fn in_view(pile: Pile) -> List<F64> { pile.print_areas()[..2].map(area => F64(area) / 400.0) }

expect in_view(Pile()) == [0.0, 0.0]

test "later cloth covers earlier cloth" {
  expect in_view(pile_of([cloth(0, 5, 400.0), cloth(1, 2, 430.0)])) == [3.3, 1.8]
  expect in_view(pile_of([cloth(1, 2, 430.0), cloth(0, 5, 400.0)])) == [4.5, 0.6]
}

test "two strips of a print add up, and their overlap counts once" {
  expect in_view(pile_of([cloth(0, 5, 400.0), cloth(0, 5, 430.0)])) == [6.0, 0.0]
}

test "the back of a strip counts for nothing, and hides what's under it" {
  expect in_view(pile_of([cloth(0, 8, 400.0)])) == [2.7, 0.0]
  expect in_view(pile_of([cloth(1, 5, 400.0), cloth(0, 11, 400.0)])) == [0.0, 0.0]
}

test "pulling out a strip reveals what was beneath it, and leaves what was above" {
  var pile = pile_of([cloth(0, 5, 400.0), cloth(1, 4, 400.0), cloth(1, 1, 400.0)])
  expect in_view(pile) == [0.9, 3.6]
  pile.pull_out(1)
  expect in_view(pile) == [3.6, 0.9]
  expect pile.layers.map(layer => layer.throw) == [0, 2]
}

test "a strip that's half reeled in uncovers what's beneath, and shortens no other" {
  pile = pile_of([cloth(0, 5, 400.0), cloth(1, 4, 400.0), cloth(1, 3, 100.0)])
  expect pile.areas_cut_short(1, 200)[..2] == [3 * 360, (2 + 3) * 360]  // A meter has 360 spots.
}

test "cloth that a basket leaves on the bolt isn't in view" {
  basket = Basket { center: Vector(400.0, 300.0), radius: 50.0 }
  stopped = unroll(Bolt { print: 0, length: 500 }, Aim(400.0, 0.0), [basket])
  expect stopped.length == 200 and not stopped.has_run_out()
  expect in_view(pile_of([stopped])) == [1.8, 0.0]
}

test "counting spots gives a flat strip's true area to within 0.05 m², at every angle" {
  for half_degrees in -160..=160 {
    area = in_view(pile_of([cloth(0, 3, 400.0, angle: F64(half_degrees) / 2.0)]))[0]
    expect area.is_near(2.7, 0.05)
  }
}
