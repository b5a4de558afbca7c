import ./days { Day }
import ./vector { Vector }

const red = 0
const blue = 1

fn bolt(print: PrintId, meters: Int) -> Bolt { Bolt { print, length: meters * 100 } }

// Each customer is a print, and the tenths of a square meter of it that she wants.
fn line_of(wishes: [(Int, Int)]) -> List<Customer> {
  List.filled_by(wishes.size, id => Customer { id, print: wishes[id].0, wants: wishes[id].1 * 40 })
}

// Throws the first bolt straight ahead from each of these places in turn.
fn play_from(edit market: Market, stands: [F64]) {
  for stand in stands { market.play(0, Aim(stand, 0.0)) }
}

fn buyers(market: Market) -> List<Int> { market.sales.map(sale => sale.customer.id) }
fn throws_left_lying(market: Market) -> List<Int> { market.pile.layers.map(layer => layer.throw) }

test "a customer buys at exactly the area she wants, and not below it" {
  var market = Market([], [bolt(red, 5)], line_of([(red, 46), (red, 45)]))
  play_from(edit market, [400.0])
  expect buyers(market) == [1] and market.takings() == 10_000
}

test "one strip isn't sold to two customers" {
  var market = Market([], [bolt(red, 5)], line_of([(red, 40), (red, 10)]))
  play_from(edit market, [400.0])
  expect buyers(market) == [0] and market.is_over()
}

test "the fourth in line can't buy until she steps up" {
  line = line_of([(blue, 10), (blue, 90), (blue, 90), (red, 10)])
  var market = Market([], [bolt(red, 5), bolt(blue, 2)], line)
  play_from(edit market, [400.0])
  expect buyers(market) == []
  play_from(edit market, [100.0])
  expect buyers(market) == [0, 3]
}

test "a sale can reveal enough for the next, which earns a bonus" {
  bolts = [bolt(red, 4), bolt(blue, 5), bolt(red, 3), bolt(blue, 2), bolt(red, 9)]
  var market = Market([], bolts, line_of([(red, 60), (blue, 60)]))
  play_from(edit market, [100.0, 100.0, 300.0])
  expect buyers(market) == []
  play_from(edit market, [500.0])
  expect buyers(market) == [1, 0] and throws_left_lying(market) == [2, 3]
  expect market.sales.map(sale => (sale.price, sale.bonus)) == [(10_000, 0), (8000, 5000)]
  expect market.closing_bonus() == 5000 and market.takings() == 28_000
}

test "sales on separate throws aren't a chain" {
  var market = Market([], [bolt(red, 2), bolt(red, 2)], line_of([(red, 10), (red, 10)]))
  play_from(edit market, [100.0, 100.0])
  expect market.takings() == 8000
}

test "a buried strip is passed over for one that she can see" {
  var market = Market([], [bolt(red, 2), bolt(red, 5)], line_of([(red, 40)]))
  play_from(edit market, [400.0, 400.0])
  expect throws_left_lying(market) == [0]
}

test "only the cloth that unrolled is paid for" {
  basket = Basket { center: Vector(400.0, 295.0), radius: 50.0 }
  var market = Market([basket], [bolt(red, 9)], line_of([(red, 10)]))
  play_from(edit market, [400.0])
  expect market.takings() == 4000
}

test "a sale brings two bolts from the storeroom, while it has them" {
  storeroom = [bolt(red, 2), bolt(red, 3), bolt(red, 4)]
  var market = Market([], [bolt(red, 1)], line_of([(red, 1), (red, 1)]), storeroom: storeroom)
  play_from(edit market, [400.0])
  expect market.bolts == [bolt(red, 2), bolt(red, 3)]
  play_from(edit market, [400.0])
  expect market.bolts == [bolt(red, 3), bolt(red, 4)]
}

test "at night each customer wants more than the last, and 42 sales each earn two bolts" (
  seed: Int,
) {
  night = Day.night.open(seed)
  for place in 1..night.line.size { expect night.line[place].wants > night.line[place - 1].wants }

  // The 43rd customer wants 47 of the floor's 48 m².
  expect night.storeroom.size >= 42 * 2 and night.line[42].wants == 47 * 400
}

fn on_offer(market: Market) -> List<Lot> { market.offers.filter_map(offer => offer) }

fn prices(market: Market) -> List<(Int, Bool)> {
  market.sales.map(sale => (sale.price, sale.is_discounted))
}

test "an offered strip costs less only if she'd have taken another" {
  (lot, price, is_discounted, left) =
    each((Lot.strip(0), 10_000, false, 1), (Lot.bolt(0), 4000, true, 0))

  // The basket stops the second bolt after 2.55 m.
  basket = Basket { center: Vector(400.0, 245.0), radius: 50.0 }
  var market = Market([basket], [bolt(red, 5), bolt(red, 4)], line_of([(red, 60)]))
  play_from(edit market, [100.0])
  market.toggle_offer(lot)
  play_from(edit market, [400.0])
  expect prices(market) == [(price, is_discounted)] and throws_left_lying(market) == [left]
  expect on_offer(market) == []
}

test "an offered strip that's covered, or shows only its back, is passed over and stays on offer" {
  // Thrown straight ahead, 11 m folds back over the whole of itself.
  (meters, cover) = each((2, 400.0), (11, 700.0))
  bolts = [bolt(red, meters), bolt(blue, 3), bolt(red, 4)]
  var market = Market([], bolts, line_of([(red, 30)]))
  market.toggle_offer(:bolt(0))
  play_from(edit market, [400.0, cover, 100.0])
  expect prices(market) == [(8000, false)] and on_offer(market) == [Lot.strip(0)]
}

test "an offered strip is taken if an earlier sale of the same throw uncovers it" {
  bolts = [bolt(red, 4), bolt(red, 3), bolt(blue, 5)]
  var market = Market([], bolts, line_of([(red, 60), (blue, 40)]))
  market.play(0, Aim(100.0, 0.0))
  market.toggle_offer(:bolt(0))
  market.bowl(0, Aim(400.0, 0.0))
  play_from(edit market, [400.0])
  expect buyers(market) == [1, 0] and prices(market) == [(10_000, false), (4800, true)]
}

test "each print has one offer, which stays with its bolt as others are thrown" {
  var market =
    Market([], [bolt(red, 2), bolt(blue, 3), bolt(red, 4), bolt(red, 5)], line_of([(red, 400)]))
  for slot in 0..3 { market.toggle_offer(:bolt(slot)) }

  expect on_offer(market) == [Lot.bolt(2), Lot.bolt(1)]
  market.play(1, Aim(100.0, 0.0))
  expect on_offer(market) == [Lot.bolt(1), Lot.strip(0)]
  market.play(2, Aim(300.0, 0.0))
  market.toggle_offer(:strip(0))
  expect on_offer(market) == [Lot.bolt(1)] and market.bolts[1] == bolt(red, 4)
}
