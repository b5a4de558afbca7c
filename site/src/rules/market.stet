// One day's trade: the bolts to throw, the customers to serve, and the sales.
import ./aim { Aim }
import ./floor { Basket }
import ./pile { Layer, Pile }
import ./strip { Bolt, PrintId, Strip }

// This many bolts are within reach, and this many customers can see the floor.
pub const bolts_at_hand = 3
pub const places_at_stall = 3

// Money is in CFA francs.
pub const price_per_meter = 2000
pub const chain_bonus = 5000
pub const spare_bolt_bonus = 5000

// Each sale brings this many bolts out of the storeroom, on a day that has one.
pub const restock = 2

// An area, as a number of spots.
pub type Want = Int where it > 0

pub data Customer { key id: Int, print: PrintId, wants: Want }

pub data Sale { customer: Customer, layer: Layer, price: Int, bonus: Int }

pub type Market {
  pub readonly baskets: List<Basket>,
  pub readonly bolts: List<Bolt>,
  storeroom: List<Bolt>,
  pub readonly line: List<Customer>,
  pub readonly pile: Pile = Pile(),
  pub readonly sales: List<Sale> = [],

  // The number of sales since the last throw.
  pub readonly chain: Int = 0,
}
  claim 0 <= @chain <= @sales.size

  // Every strip that was thrown is either on the floor or sold, so none is lost or paid for twice.
  claim @pile.layers.size + @sales.size == @pile.throws

pub fn Market.new(
  baskets: [Basket],
  bolts: [Bolt],
  line: [Customer],
  storeroom: [Bolt] = [],
) -> Market {
  Market { baskets, bolts, storeroom, line }
}

pub fn Market.at_hand(self) -> [Bolt] { @bolts[..min(@bolts.size, bolts_at_hand)] }

pub fn Market.at_stall(self) -> [Customer] {
  claim result == if @line.size < 3 { @line[..] } else { @line[..3] }

  @line[..min(@line.size, places_at_stall)]
}

// Whether there's no throw left to make.
pub fn Market.is_over(self) -> Bool { @line.is_empty() or @bolts.is_empty() }

// The strip that a throw would lay.
pub fn Market.strip_for(self, slot: Int, aim: Aim) -> Strip {
  claim identical(result, strip.unroll(@bolts[slot], aim, @baskets))

  strip.unroll(@at_hand()[slot], aim, @baskets)
}

pub fn Market.bowl(edit self, slot: Int, aim: Aim) {
  require 0 <= slot < @at_hand().size

  // The bolt is used up, and its cloth goes on top of all the rest.
  claim @bolts == (old @bolts)[..slot] + (old @bolts)[slot + 1..]
  claim @pile.layers.last()?.strip.bolt == old @bolts[slot]
  claim identical(@pile.layers[..@pile.layers.size - 1], old @pile.layers[..])

  // It lays the very strip that the guide and the forecast are made from.
  claim @pile.layers.last() is some(top) and identical(top.strip, old @strip_for(slot, aim))

  // The forecast comes true, for every print.
  claim if @pile.layers.last() is some(top) and (old @pile).areas_with(top.strip) returns forecast {
    every print in 0..strip.print_count { @pile.print_area(print) == forecast[print] }
  }

  // It ends any chain, and changes nothing else.
  claim identical(self, Market { ..old self, bolts: @bolts, pile: @pile, chain: 0 })

  @pile.lay(@strip_for(slot, aim))
  _ = @bolts.remove(slot)
  @chain = 0
}

spec fn Market.is_satisfied(self, customer: Customer) -> Bool {
  @pile.print_area(customer.print) >= customer.wants
}

// Sells to the first customer at the stall who sees enough of her print, if there is one. She takes
// the lowest strip of it that she can see.
pub fn Market.sell(edit self) -> Sale? {
  spec before = old self
  claim (result is none)
    == every customer in before.at_stall() { not before.is_satisfied(customer) }
  claim if result is none { identical(self, before) }

  // The buyer was the first at the stall who saw enough. She leaves, and nobody else does.
  claim if result is some(sale) {
    any place in 0..before.at_stall().size {
      sale.customer == before.line[place]
        and before.is_satisfied(sale.customer)
        and every ahead in 0..place { not before.is_satisfied(before.line[ahead]) }
        and @line == before.line[..place] + before.line[place + 1..]
    }
  }

  // Exactly one strip goes, and the others lie as they did. She's never sold cloth that's hidden or
  // face down, or that has another print. Of the strips that she could have, it's the lowest.
  claim if result is some(sale) {
    any level in 0..before.pile.layers.size {
      identical(sale.layer, before.pile.layers[level])
        and identical(@pile.layers, before.pile.layers[..level] + before.pile.layers[level + 1..])
        and before.pile.layer_area(level) > 0
        and sale.layer.strip.bolt.print == sale.customer.print
        and every lower in 0..level {
          before.pile.layers[lower].strip.bolt.print != sale.customer.print
            or before.pile.layer_area(lower) == 0
        }
    }
  }

  // She pays 200 F for each whole 10 cm, and 5,000 F for each earlier sale on this throw. The
  // figures are written out, so that a slip in a constant can't change the claim too.
  claim if result is some(sale) {
    sale.price == sale.layer.strip.length / 10 * 200
      and sale.bonus == before.chain * 5000
      and @chain == before.chain + 1
      and identical(@sales, before.sales + [sale])
  }

  // Nobody is charged for more cloth than the bolt held.
  claim if result is some(sale) { 0 <= sale.price * 100 <= sale.layer.strip.bolt.length * 2000 }

  // Two bolts come out of the storeroom, while it has them. None is lost, made or reordered.
  claim @bolts + @storeroom == before.bolts + before.storeroom
  claim if result is not none {
    @bolts.size == before.bolts.size + min(2, before.storeroom.size)
  }

  claim identical(@baskets, before.baskets)

  areas = @pile.print_areas()
  place = try @at_stall().find_where(customer => areas[customer.print] >= customer.wants)
  customer = @line.remove(place)
  level = @pile.lowest_in_view(customer.print) else panic("a print that's in view has a strip")
  layer = @pile.layers[level]
  sale = Sale { customer, layer, price: price_of(layer.strip), bonus: @chain * chain_bonus }
  @pile.pull_out(level)
  @sales.push(sale)
  @chain += 1
  @fetch_bolts()
  sale
}

fn Market.fetch_bolts(edit self) {
  fetched = min(restock, @storeroom.size)
  @bolts.extend(@storeroom[..fetched])
  @storeroom.remove_range(0, fetched)
}

// A whole turn: a throw, and then every sale that follows from it.
pub fn Market.play(edit self, slot: Int, aim: Aim) {
  // Nobody who sees enough is left waiting at the stall.
  claim every customer in @at_stall() { not @is_satisfied(customer) }

  // Just the one bolt is thrown, and there are as many sales as customers who leave.
  claim @bolts + @storeroom == (old @bolts)[..slot] + (old @bolts)[slot + 1..] + old @storeroom
  claim @pile.throws == old @pile.throws + 1
  claim @line.size + @sales.size == old @line.size + old @sales.size

  // The earlier sales stand.
  claim @sales.size >= old @sales.size and identical(@sales[..old @sales.size], old @sales[..])

  @bowl(slot, aim)
  while @sell() is not none {}
}

// The market as that turn would leave it.
pub fn Market.after(self, slot: Int, aim: Aim) -> Market {
  var market = copy self
  market.play(slot, aim)
  market
}

// Only unrolled cloth is paid for, by the whole 10 cm.
fn price_of(strip: Strip) -> Int { strip.length / 10 * (price_per_meter / 10) }

// Bolts that are left over earn a bonus, once everybody has been served.
pub fn Market.closing_bonus(self) -> Int {
  if @line.is_empty() { @bolts.size * spare_bolt_bonus } else { 0 }
}

pub fn Market.takings(self) -> Int {
  spec for_spare_bolts = if @line.is_empty() { @bolts.size * 5000 } else { 0 }
  claim result == @sales.sum(sale => sale.price + sale.bonus) + for_spare_bolts

  @sales.sum(sale => sale.price + sale.bonus) + @closing_bonus()
}
