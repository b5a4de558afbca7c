// Compares the market and its plans with a plain model of the rules of sale. Here an offer is just
// a mark on a piece of cloth, which goes wherever the cloth does.
import random
import ./aim { Aim }
import ./floor { spot_count }
import ./market { Customer, Lot, Market }
import ./plan { Plan }
import ./strip { Bolt, Strip, unroll }

type Piece { bolt: Bolt, strip: Strip? = none, is_offered: Bool = false }
type Stall { bolts: List<Piece>, lying: List<Piece>, line: List<Customer> }
type Receipt { buyer: Int, strip: Strip?, price: Int, bonus: Int, is_discounted: Bool }

fn Stall.spots_in_view(self) -> List<Int> {
  var spots = List.filled(@lying.size, 0)
  for spot in 0..spot_count {
    for level, piece in reverse @lying {
      side = piece.strip?.side_at(spot) else continue
      if side == :face { spots[level] += 1 }
      break
    }
  }

  spots
}

fn Stall.sell(edit self, earlier_sales: Int) -> Receipt? {
  spots = @spots_in_view()
  for place in 0..min(3, @line.size) {
    seen = List
      .filled_by(spots.size, level => level)
      .filter(level => spots[level] > 0 and @lying[level].bolt.print == @line[place].print)
    if seen.sum(level => spots[level]) < @line[place].wants { continue }
    taken = seen.first_where(level => @lying[level].is_offered) else seen[0]
    piece = @lying.remove(taken)
    return Receipt {
      buyer: @line.remove(place).id,
      strip: piece.strip,
      price: piece.bolt.length / 100 * (if taken == seen[0] { 2000 } else { 1600 }),
      bonus: earlier_sales * 5000,
      is_discounted: taken != seen[0],
    }
  }

  none
}

fn Stall.throw(edit self, slot: Int, aim: Aim) -> List<Receipt> {
  piece = @bolts.remove(slot)
  @lying.push(Piece { ..piece, strip: unroll(piece.bolt, aim, []) })
  var receipts = List<Receipt>()
  while @sell(receipts.size) is some(receipt) { receipts.push(receipt) }
  receipts
}

// The pieces that can be offered are counted from the floor up, and then along the bolts at hand.
fn Stall.toggle(edit self, chosen: Int) {
  var pieces = @lying + @bolts
  print = pieces[chosen].bolt.print
  for i in 0..pieces.size {
    if pieces[i].bolt.print == print {
      pieces[i].is_offered = i == chosen and not pieces[i].is_offered
    }
  }

  @bolts = pieces[@lying.size..]
  @lying = pieces[..@lying.size]
}

fn lots(market: Market) -> List<Lot> {
  market.pile.layers.map(layer => Lot.strip(layer.throw))
    + List.filled_by(market.at_hand().size, slot => Lot.bolt(slot))
}

// Two prints, thrown from a few places, so that strips often hide and uncover each other.
fn play_both(seed: Int) -> List<Receipt> {
  var rng = random.new(seed)
  bolts = List.filled_by(12, _ => Bolt { print: rng.below(2), length: rng.between(2, 9) * 100 })
  line =
    List.filled_by(6, id => Customer { id, print: rng.below(2), wants: rng.between(3, 8) * 400 })
  var market = Market([], bolts, line), sold = List<Receipt>()
  var stall = Stall { bolts: bolts.map(bolt => Piece { bolt }), lying: [], line }
  while not market.is_over() {
    for _ in 0..rng.below(3) {
      chosen = rng.below(lots(market).size)
      market.toggle_offer(lots(market)[chosen])
      stall.toggle(chosen)
    }

    slot = rng.below(market.at_hand().size)
    aim = Aim(F64(rng.between(2, 5) * 100), F64(rng.below(2) * 20))
    (plan, before) = (Plan(market, slot, aim), market.takings())
    market.play(slot, aim)
    due = stall.throw(slot, aim)
    expect plan.sales.map(sale => Receipt {
      buyer: sale.customer.id,
      strip: sale.layer.strip,
      price: sale.price,
      bonus: sale.bonus,
      is_discounted: sale.is_discounted,
    }) == due

    spare = if stall.line.is_empty() { stall.bolts.size * 5000 } else { 0 }
    expect plan.total == due.sum(receipt => receipt.price + receipt.bonus) + spare
    expect market.takings() == before + plan.total and market.line == stall.line
    expect market.pile.layers.map(layer => some(layer.strip))
      == stall.lying.map(piece => piece.strip)
    expect lots(market).map(lot => market.is_on_offer(lot))
      == (stall.lying + stall.bolts)[..lots(market).size].map(piece => piece.is_offered)
    sold.append(due)
  }

  sold
}

test "any day of offers and throws is planned and played as the model says" (seed: Int) {
  _ = play_both(seed)
}

test "such days do have discounts, in chains too" {
  set_time_limit(120s)
  sold = List.filled_by(20, seed => seed).flat_map(seed => play_both(seed))
  expect sold.count(receipt => receipt.is_discounted) >= 10
  expect sold.any(receipt => receipt.is_discounted and receipt.bonus > 0)
}
