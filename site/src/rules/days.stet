// The market week. Six days are set puzzles, and the night market is dealt afresh each time.
import random
import ./aim { Aim }
import ./floor { Basket }
import ./market { Customer, Market }
import ./strip { Bolt }
import ./vector { Vector }

// A day that has a seed always has the same prints.
pub table Day | title: Str     | seed: Int? | target: Int? | lesson: Str {
  monday      | "Monday"       | 9          | 60_000       | "Show each customer enough of her print. Press the floor to aim, and let go to bowl. Drag the seller to move her."
  tuesday     | "Tuesday"      | 3          | 108_000      | "A wall folds cloth onto its pale back. A second wall turns it face up again."
  wednesday   | "Wednesday"    | 7          | 118_000      | "A sale uncovers what lay beneath. If that makes another sale, it earns a bonus."
  thursday    | "Thursday"     | 0          | 100_000      | "The porters have left baskets everywhere. Thread the gaps, or use one as a brake."
  friday      | "Friday"       | 8          | 200_000      | "The long bolts have come in. Mind where their backs will land."
  saturday    | "Saturday"     | 1          | 180_000      | "There's a wedding tomorrow, and all of Lomé needs cloth."
  night       | "Night market" | none       | none         | "Each sale earns two more bolts, and each customer wants more than the last."
}

pub fn Day.next(self) -> Day? { Day.all.get(Int(self) + 1) }

// A day that has no seed of its own is given one below this.
pub const night_deals = 1_000_000

pub fn Day.can_have(self, seed: Int) -> Bool {
  if @seed is some(own) { seed == own } else { 0 <= seed < night_deals }
}

// One star is for serving at least half of the customers, two for all, and three for reaching the
// target too.
pub fn stars(market: Market, target: Int) -> Int {
  spec served = market.sales.size
  spec customers = served + market.line.size
  claim 0 <= result <= 3
  claim (result >= 1) == (2 * served >= customers)
  claim (result >= 2) == (served == customers)
  claim (result == 3) == (served == customers and market.takings() >= target)

  if market.line.is_empty() {
    return if market.takings() >= target { 3 } else { 2 }
  }

  if market.sales.size >= market.line.size { 1 } else { 0 }
}

// Only the night market's stock and customers depend on the seed.
pub fn Day.open(self, seed: Int) -> Market {
  match self {
    :monday => monday()
    :tuesday => tuesday()
    :wednesday => wednesday()
    :thursday => thursday()
    :friday => friday()
    :saturday => saturday()
    :night => night_market(seed)
  }
}

fn monday() -> Market {
  var market = Market(
    baskets([(90, 90, 46), (715, 330, 40)]),
    bolts([(1, 6), (2, 6), (0, 6), (1, 5), (2, 6), (0, 5), (0, 7), (1, 6), (2, 5)]),
    line([(0, 4), (1, 7), (2, 8), (0, 8)]),
  )
  lay_out(edit market, [Aim(130.0, 42.0), Aim(640.0, -40.0)])
  market
}

fn tuesday() -> Market {
  Market(
    baskets([(400, 290, 48)]),
    bolts([(0, 11), (1, 9), (2, 12), (1, 11), (0, 8), (2, 10), (0, 12), (1, 10), (2, 8)]),
    line([(0, 6), (1, 10), (2, 10), (0, 11), (1, 9)]),
  )
}

fn wednesday() -> Market {
  var market = Market(
    baskets([(400, 70, 44), (70, 260, 40), (730, 260, 40)]),
    bolts([
      (2, 7), (1, 7), (0, 7), (3, 7), (3, 8), (0, 6), (1, 9), (2, 8), (3, 10), (0, 9), (1, 7),
      (2, 9),
    ]),
    line([(0, 9), (1, 4), (2, 4), (3, 13), (1, 11), (0, 10), (2, 11)]),
  )
  lay_out(edit market, [Aim(110.0, 46.0), Aim(160.0, 44.0), Aim(205.0, 43.0), Aim(650.0, -44.0)])
  market
}

fn thursday() -> Market {
  Market(
    baskets([
      (150, 340, 42), (390, 370, 36), (640, 350, 46), (270, 150, 44), (540, 130, 40), (745, 60, 36),
    ]),
    bolts([
      (0, 9), (1, 8), (2, 10), (3, 7), (0, 11), (1, 10), (2, 7), (3, 11), (1, 9), (0, 8), (2, 9),
    ]),
    line([(0, 7), (1, 7), (2, 8), (3, 7), (1, 8), (0, 8)]),
  )
}

fn friday() -> Market {
  Market(
    baskets([(230, 240, 42), (590, 200, 42)]),
    bolts([
      (0, 16), (1, 14), (2, 18), (3, 15), (1, 17), (0, 14), (2, 15), (3, 18), (0, 17), (2, 14),
      (1, 16),
    ]),
    line([(0, 12), (1, 13), (2, 13), (3, 14), (0, 12), (2, 12)]),
  )
}

fn saturday() -> Market {
  Market(
    baskets([(110, 110, 48), (450, 250, 40), (700, 380, 38)]),
    bolts([
      (0, 11), (1, 9), (2, 13), (3, 8), (0, 7), (4, 14), (1, 12), (2, 8),
      (0, 10), (3, 15), (4, 9), (1, 7), (2, 11), (3, 10), (4, 12), (0, 13),
    ]),
    line([(0, 14), (1, 11), (2, 11), (3, 12), (4, 12), (1, 9), (2, 11), (0, 12), (4, 12)]),
  )
}

const night_prints = 4

// The last of these would want more than the whole floor, so the line never runs out.
const night_customers = 45

fn night_market(seed: Int) -> Market {
  var rng = random.new(seed)
  places = List.filled_by(3, i => (i * 250 + rng.between(80, 220), rng.between(70, 360), 42))
  stock = deal_prints(edit rng, night_customers * market.restock)
    .map(print => (print, rng.between(7, 16)))
  var customers = List<Customer>()
  for id, print in deal_prints(edit rng, night_customers) {
    customers.push(Customer { id, print, wants: (5 + id) * floor.spots_per_square_meter })
  }

  Market(baskets(places), bolts(stock[..5]), customers, storeroom: bolts(stock[5..]))
}

// Deals shuffled rounds of all the prints, so that nobody waits long for hers.
fn deal_prints(edit rng: random.Rng, count: Int) -> List<Int> {
  var dealt = List<Int>()
  while dealt.size < count {
    var round = List.filled_by(night_prints, print => print)
    rng.shuffle(edit round)
    dealt.extend(round)
  }

  dealt[..count]
}

// Throws the first bolts before the player arrives.
fn lay_out(edit market: Market, aims: [Aim]) {
  for aim in aims { market.bowl(0, aim) }
}

fn baskets(places: [(Int, Int, Int)]) -> List<Basket> {
  places.map(((x, y, radius)) => Basket { center: Vector(F64(x), F64(y)), radius: F64(radius) })
}

// Each is a print and its length in meters.
fn bolts(stock: [(Int, Int)]) -> List<Bolt> {
  stock.map(((print, meters)) => Bolt { print, length: meters * 100 })
}

// Each is a print and the square meters of it that the customer wants to see.
fn line(wishes: [(Int, Int)]) -> List<Customer> {
  List.filled_by(wishes.size, id => {
    (print, area) = wishes[id]
    Customer { id, print, wants: area * floor.spots_per_square_meter }
  })
}
