// A day that's under way, written down as its deal, its throws and its offers. All the rest is
// found by playing those again, so nothing that's written can hold a pile or takings that no play
// would give.
import json { Json }
import ./aim { Aim }
import ./days { Day }
import ./market { Market, Offers, no_offers }

// A throw, and the market as it was just before.
pub data Turn { market: Market, slot: Int, aim: Aim }

// Between two throws, a player can change only the offers.
spec fn Turn.leads_to(self, next: Market) -> Bool {
  if @market.after(@slot, @aim) returns outcome { next.differs_only_in_offers(outcome) }
}

pub data Progress { day: Day, seed: Int, history: List<Turn>, market: Market }

// A throw, with the offers as they were when it was let go.
pub data Entry { slot: Int, stand: F64, angle: F64, offers: Offers = no_offers }
pub Entry is Json

// `offers` are those that stand now, after the last throw and its sales.
pub data Diary { day: Day, seed: Int, throws: List<Entry>, offers: Offers = no_offers }
pub Diary is Json { is_saved = true }

pub fn Diary.new(day: Day, seed: Int, history: [Turn], offers: Offers) -> Diary {
  throws = history.map(turn => Entry {
    slot: turn.slot,
    stand: turn.aim.stand,
    angle: turn.aim.angle,
    offers: turn.market.offers,
  })

  Diary { day, seed, throws, offers }
}

// Gives none unless a player could have made just these throws and offers, and still have the day
// under way.
pub fn Diary.replay(self) -> Progress? {
  // A day comes back whole, with just the throws and offers that were written, and is still under
  // way.
  claim if result is some(progress) {
    progress.day == @day
      and progress.seed == @seed
      and progress.history.size == @throws.size > 0
      and not progress.market.is_over()
      and progress.market.offers == @offers
      and every i, turn in progress.history {
        turn.slot == @throws[i].slot
          and turn.aim.stand == @throws[i].stand
          and turn.aim.angle == @throws[i].angle
          and turn.market.offers == @throws[i].offers
          and 0 <= turn.slot < turn.market.at_hand().size
      }
  }

  // It starts from the morning's market, and each throw leads to the next one's, or to the latest.
  claim if result is some(progress) and @day.open(@seed) returns morning {
    progress.history[0].market.differs_only_in_offers(morning)
  }

  claim if result is some(progress) {
    every i, turn in progress.history {
      turn.leads_to(progress.history.get(i + 1)?.market else progress.market)
    }
  }

  // No bolt is given back, and nobody has paid twice: each sale is for a customer who has left.
  claim if result is some(progress) and @day.open(@seed) returns morning {
    progress.market.pile.throws == morning.pile.throws + @throws.size
      and progress.market.sales.size - morning.sales.size
        == morning.line.size - progress.market.line.size
  }

  if @throws.is_empty() or not @day.can_have(@seed) { return none }
  var market = @day.open(@seed), history = List<Turn>()
  spec opening = market
  for entry in @throws {
    invariant (history.first()?.market else market).differs_only_in_offers(opening)
    invariant every i, turn in history { turn.leads_to(history.get(i + 1)?.market else market) }

    aim = Aim(entry.stand, entry.angle)
    if aim.stand != entry.stand or aim.angle != entry.angle { return none }
    if not (0 <= entry.slot < market.at_hand().size) { return none }
    if not market.restore_offers(entry.offers) { return none }
    history.push(Turn { market, slot: entry.slot, aim })
    market.play(entry.slot, aim)
    if market.is_over() { return none }
  }

  if not market.restore_offers(@offers) { return none }
  Progress { day: @day, seed: @seed, history, market }
}
