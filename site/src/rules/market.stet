// One day's trade: the bolts to throw, the customers to serve, and the sales.
import json { Json }
import ./aim { Aim }
import ./floor { Basket }
import ./pile { Layer, Pile }
import ./strip { Bolt, PrintId, Strip, print_count }

// This many bolts are within reach, and this many customers can see the floor.
pub const bolts_at_hand = 3
pub const places_at_stall = 3

// Money is in CFA francs.
pub const price_per_meter = 2000
pub const discount_price_per_meter = 1600
pub const chain_bonus = 5000
pub const spare_bolt_bonus = 5000

// Each sale brings this many bolts out of the storeroom, on a day that has one.
pub const restock = 2

// An area, as a number of spots.
pub type Want = Int where it > 0

pub data Customer { key id: Int, print: PrintId, wants: Want }

pub data Sale { customer: Customer, layer: Layer, price: Int, bonus: Int, is_discounted: Bool }

// Cloth that the seller can offer: a strip, by the throw that laid it, or a bolt, by its place at
// hand.
pub type Lot = strip(throw: Int) | bolt(slot: Int)
pub Lot is Json

// Each print's offer, if it has one.
pub type Offers = [Lot?; print_count]

pub const no_offers: Offers = [none; print_count]

pub type Market {
  pub readonly baskets: List<Basket>,
  pub readonly bolts: List<Bolt>,
  storeroom: List<Bolt>,
  pub readonly line: List<Customer>,
  pub readonly pile: Pile = Pile(),
  pub readonly sales: List<Sale> = [],
  pub readonly offers: Offers = no_offers,

  // The number of sales since the last throw.
  pub readonly chain: Int = 0,
}
  claim 0 <= @chain <= @sales.size

  // Every strip that was thrown is either on the floor or sold, so none is lost or paid for twice.
  claim @pile.layers.size + @sales.size == @pile.throws

  // What's on offer is there to be sold, and has the print that it's offered for.
  claim every print in 0..print_count {
    match @offers[print] {
      some(:strip(throw)) => any layer in @pile.layers {
        layer.throw == throw and layer.strip.bolt.print == print
      }
      some(:bolt(slot)) => 0 <= slot < min(@bolts.size, 3) and @bolts[slot].print == print
      none => true
    }
  }

pub fn Market.new(
  baskets: [Basket],
  bolts: [Bolt],
  line: [Customer],
  storeroom: [Bolt] = [],
) -> Market {
  Market { baskets, bolts, storeroom, line }
}

pub fn Market.at_hand(self) -> [Bolt] { @bolts[..min(@bolts.size, bolts_at_hand)] }

pub fn Market.at_stall(self) -> [Customer] {
  claim result == if @line.size < 3 { @line[..] } else { @line[..3] }

  @line[..min(@line.size, places_at_stall)]
}

// Whether there's no throw left to make.
pub fn Market.is_over(self) -> Bool { @line.is_empty() or @bolts.is_empty() }

// Gives none unless the lot is on the floor or at hand.
fn Market.print_of(self, lot: Lot) -> PrintId? {
  match lot {
    :strip(throw) => @pile.layers.first_where(layer => layer.throw == throw)?.strip.bolt.print
    :bolt(slot) => @at_hand().get(slot)?.print
  }
}

pub fn Market.is_on_offer(self, lot: Lot) -> Bool { @offers.has(lot) }

// Withdraws a lot that's on offer. Any other is offered, in place of its print's last offer.
pub fn Market.toggle_offer(edit self, lot: Lot) {
  require @print_of(lot) is not none
  claim @is_on_offer(lot) != old @is_on_offer(lot)
  claim every print in 0..print_count {
    if old @print_of(lot) == print {
      @offers[print] is none or @offers[print] == lot
    } else {
      @offers[print] == old @offers[print]
    }
  }

  // It changes no figure, and makes no sale.
  claim @differs_only_in_offers(old self)

  print = @print_of(lot) else panic("the lot is on the floor or at hand")
  @offers[print] = if @offers[print] == lot { none } else { lot }
}

// Puts just these on offer, unless one isn't on the floor or at hand, or has another print.
pub fn Market.restore_offers(edit self, offers: Offers) -> Bool {
  claim @offers == if result { offers } else { old @offers }
  claim @differs_only_in_offers(old self)

  for print in 0..print_count {
    if offers[print] is some(lot) and @print_of(lot) != print { return false }
  }

  @offers = offers
  true
}

pub spec fn Market.differs_only_in_offers(self, other: Market) -> Bool {
  identical(self, Market { ..other, offers: @offers })
}

// The strip that a throw would lay.
pub fn Market.strip_for(self, slot: Int, aim: Aim) -> Strip {
  claim identical(result, strip.unroll(@bolts[slot], aim, @baskets))

  strip.unroll(@at_hand()[slot], aim, @baskets)
}

pub fn Market.bowl(edit self, slot: Int, aim: Aim) {
  require 0 <= slot < @at_hand().size

  // The bolt is used up, and its cloth goes on top of all the rest.
  claim @bolts == (old @bolts)[..slot] + (old @bolts)[slot + 1..]
  claim @pile.layers.last()?.strip.bolt == old @bolts[slot]
  claim identical(@pile.layers[..@pile.layers.size - 1], old @pile.layers[..])

  // It lays the very strip that the guide and the forecast are made from.
  claim @pile.layers.last() is some(top) and identical(top.strip, old @strip_for(slot, aim))

  // The forecast comes true, for every print.
  claim if @pile.layers.last() is some(top) and (old @pile).areas_with(top.strip) returns forecast {
    every print in 0..strip.print_count { @pile.print_area(print) == forecast[print] }
  }

  // Every offer stays with its cloth: the thrown bolt's passes to its strip.
  claim every print in 0..print_count {
    match old @offers[print] {
      some(:bolt(held)) if held == slot => @offers[print] == Lot.strip(old @pile.throws)
      some(:bolt(held)) if held > slot => @offers[print] is some(:bolt(moved)) and moved == held - 1
      else => @offers[print] == old @offers[print]
    }
  }

  // It ends any chain, and changes nothing else.
  claim identical(self, Market {
    ..old self,
    bolts: @bolts,
    pile: @pile,
    offers: @offers,
    chain: 0,
  })

  laid = @strip_for(slot, aim)
  throw = @pile.throws
  for edit offer in @offers { offer = offer.map(lot => lot.after_throw(slot, throw)) }

  @pile.lay(laid)
  _ = @bolts.remove(slot)
  @chain = 0
}

// What a lot is called once the bolt in this slot has been thrown, and those behind it have moved
// up.
fn Lot.after_throw(self, slot: Int, throw: Int) -> Lot {
  match self {
    :bolt(held) if held == slot => :strip(throw)
    :bolt(held) if held > slot => :bolt(held - 1)
    else => self
  }
}

spec fn Market.is_satisfied(self, customer: Customer) -> Bool {
  @pile.print_area(customer.print) >= customer.wants
}

// Whether a customer who wants this print can see any of this strip, face up.
spec fn Market.shows(self, level: Int, print: Int) -> Bool {
  @pile.layers[level].strip.bolt.print == print and @pile.layer_area(level) > 0
}

spec fn Market.offers_level(self, level: Int, print: Int) -> Bool {
  @offers[print] == Lot.strip(@pile.layers[level].throw)
}

// Sells to the first customer at the stall who sees enough of her print, if there is one. She takes
// the offered strip of it if she can see that, or else the lowest that she can see.
pub fn Market.sell(edit self) -> Sale? {
  spec before = old self
  claim (result is none)
    == every customer in before.at_stall() { not before.is_satisfied(customer) }
  claim if result is none { identical(self, before) }

  // The buyer was the first at the stall who saw enough. She leaves, and nobody else does.
  claim if result is some(sale) {
    any place in 0..before.at_stall().size {
      sale.customer == before.line[place]
        and before.is_satisfied(sale.customer)
        and every ahead in 0..place { not before.is_satisfied(before.line[ahead]) }
        and @line == before.line[..place] + before.line[place + 1..]
    }
  }

  // Exactly one strip goes, and the others lie as they did. She's never sold cloth that's hidden or
  // face down, or that has another print.
  claim if result is some(sale) {
    any level in 0..before.pile.layers.size {
      identical(sale.layer, before.pile.layers[level])
        and identical(@pile.layers, before.pile.layers[..level] + before.pile.layers[level + 1..])
        and before.pile.layer_area(level) > 0
        and sale.layer.strip.bolt.print == sale.customer.print
    }
  }

  // If she can see the offered strip, she takes it. She passes over a lower one that she can see
  // only for the offered one, and gets a discount just when she does.
  claim if result is some(sale) {
    every level in 0..before.pile.layers.size {
      if before.shows(level, sale.customer.print)
          and before.offers_level(level, sale.customer.print) {
        sale.layer.throw == before.pile.layers[level].throw
      }
    }
  }

  claim if result is some(sale) {
    sale.is_discounted == any lower in 0..before.pile.layers.size {
      before.pile.layers[lower].throw < sale.layer.throw
        and before.shows(lower, sale.customer.print)
    }
  }

  claim if result is some(sale) and sale.is_discounted {
    before.offers[sale.customer.print] == Lot.strip(sale.layer.throw)
  }

  // An offer ends if its strip is the one that's sold, and otherwise stays.
  claim if result is some(sale) {
    every print in 0..print_count {
      if before.offers[print] == Lot.strip(sale.layer.throw) {
        @offers[print] is none
      } else {
        @offers[print] == before.offers[print]
      }
    }
  }

  // She pays 200 F for each whole 10 cm, or 160 F at a discount, and 5,000 F for each earlier sale
  // on this throw. The figures are written out, so that a slip in a constant can't change the claim
  // too.
  claim if result is some(sale) {
    sale.price == sale.layer.strip.length / 10 * (if sale.is_discounted { 160 } else { 200 })
      and sale.bonus == before.chain * 5000
      and @chain == before.chain + 1
      and identical(@sales, before.sales + [sale])
  }

  // Nobody is charged for more cloth than the bolt held.
  claim if result is some(sale) { 0 <= sale.price * 100 <= sale.layer.strip.bolt.length * 2000 }

  // Two bolts come out of the storeroom, while it has them. None is lost, made or reordered.
  claim @bolts + @storeroom == before.bolts + before.storeroom
  claim if result is not none {
    @bolts.size == before.bolts.size + min(2, before.storeroom.size)
  }

  // The seller may be aiming her next throw meanwhile, so no bolt changes its place.
  claim @bolts.size >= before.bolts.size and @bolts[..before.bolts.size] == before.bolts[..]

  claim identical(@baskets, before.baskets)

  areas = @pile.print_areas()
  place = try @at_stall().find_where(customer => areas[customer.print] >= customer.wants)
  customer = @line.remove(place)
  lowest = @pile.lowest_in_view(customer.print) else panic("a print that's in view has a strip")
  level = @offer_in_view(customer.print) else lowest
  layer = @pile.layers[level]
  is_discounted = level != lowest
  price = price_of(layer.strip, is_discounted)
  sale = Sale { customer, layer, price, bonus: @chain * chain_bonus, is_discounted }
  if @offers[customer.print] == Lot.strip(layer.throw) { @offers[customer.print] = none }
  @pile.pull_out(level)
  @sales.push(sale)
  @chain += 1
  @fetch_bolts()
  sale
}

// The level of this print's offered strip, if any of that is in view.
fn Market.offer_in_view(self, print: PrintId) -> Int? {
  some(:strip(throw)) = @offers[print] else return none
  level = @pile.layers.find_where(layer => layer.throw == throw)
    else panic("an offered strip is on the floor")
  if @pile.layer_areas()[level] > 0 { level } else { none }
}

fn Market.fetch_bolts(edit self) {
  fetched = min(restock, @storeroom.size)
  @bolts.extend(@storeroom[..fetched])
  @storeroom.remove_range(0, fetched)
}

// A whole turn: a throw, and then every sale that follows from it.
pub fn Market.play(edit self, slot: Int, aim: Aim) {
  // Nobody who sees enough is left waiting at the stall.
  claim every customer in @at_stall() { not @is_satisfied(customer) }

  // Just the one bolt is thrown, and there are as many sales as customers who leave.
  claim @bolts + @storeroom == (old @bolts)[..slot] + (old @bolts)[slot + 1..] + old @storeroom
  claim @pile.throws == old @pile.throws + 1
  claim @line.size + @sales.size == old @line.size + old @sales.size

  // The earlier sales stand.
  claim @sales.size >= old @sales.size and identical(@sales[..old @sales.size], old @sales[..])

  // A seller who offers nothing loses nothing to a discount, and finds nothing on offer afterward.
  claim if every print in 0..print_count { old @offers[print] is none } {
    every print in 0..print_count { @offers[print] is none }
      and every i in old @sales.size..@sales.size {
        not @sales[i].is_discounted and @sales[i].price == @sales[i].layer.strip.length / 10 * 200
      }
  }

  @bowl(slot, aim)
  while @sell() is not none {}
}

// The market as that turn would leave it.
pub fn Market.after(self, slot: Int, aim: Aim) -> Market {
  var market = copy self
  market.play(slot, aim)
  market
}

// Only unrolled cloth is paid for, by the whole 10 cm.
fn price_of(strip: Strip, is_discounted: Bool) -> Int {
  per_meter = if is_discounted { discount_price_per_meter } else { price_per_meter }
  strip.length / 10 * (per_meter / 10)
}

// Bolts that are left over earn a bonus, once everybody has been served.
pub fn Market.closing_bonus(self) -> Int {
  if @line.is_empty() { @bolts.size * spare_bolt_bonus } else { 0 }
}

pub fn Market.takings(self) -> Int {
  spec for_spare_bolts = if @line.is_empty() { @bolts.size * 5000 } else { 0 }
  claim result == @sales.sum(sale => sale.price + sale.bonus) + for_spare_bolts

  @sales.sum(sale => sale.price + sale.bonus) + @closing_bonus()
}
