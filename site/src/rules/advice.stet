// Suggests a throw. It looks only one throw ahead, so a player who plans can do better.
import ./aim { Aim }
import ./market { Market }

pub data Throw { slot: Int, aim: Aim }

const stands = [50.0, 225.0, 400.0, 575.0, 750.0]

// Makes a coarse sweep of the floor, and then a finer one around the best that it found.
pub fn suggest(market: Market) -> Throw? {
  if market.is_over() { return none }
  rough = try best_of(market, sweep(market.at_hand().size))
  best_of(market, variations(rough))
}

fn sweep(slots: Int) -> List<Throw> {
  var throws = List<Throw>()
  for slot in 0..slots {
    for stand in stands {
      for angle in -72..=72 by 12 { throws.push(Throw { slot, aim: Aim(stand, F64(angle)) }) }
    }
  }

  throws
}

fn variations(throw: Throw) -> List<Throw> {
  var throws = List<Throw>()
  for step in [0.0, -60.0, 60.0] {
    for turn in [0.0, -3.0, 3.0, -6.0, 6.0] {
      throws.push(Throw { ..throw, aim: Aim(throw.aim.stand + step, throw.aim.angle + turn) })
    }
  }

  throws
}

fn best_of(market: Market, throws: [Throw]) -> Throw? {
  throws.max_by(throw => worth(market.after(throw.slot, throw.aim)))
}

// A customer who's been served is worth more than any who are nearly ready.
fn worth(market: Market) -> Int {
  areas = market.pile.print_areas()
  interest = market.at_stall().sum(customer => 20_000 * areas[customer.print] / customer.wants)
  market.sales.size * 40_000 + market.takings() + interest + areas.sum() * 3
}
