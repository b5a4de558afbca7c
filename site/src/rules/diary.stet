// A day that's under way, written down as its deal and its throws. All the rest is found by playing
// those again, so nothing that's written can hold a pile or takings that no throws would give.
import json { Json }
import ./aim { Aim }
import ./days { Day }
import ./market { Market }

// A throw, and the market as it was just before.
pub data Turn { market: Market, slot: Int, aim: Aim }

spec fn Turn.leads_to(self, next: Market) -> Bool {
  if @market.after(@slot, @aim) returns outcome { identical(outcome, next) }
}

pub data Progress { day: Day, seed: Int, history: List<Turn>, market: Market }

pub data Entry { slot: Int, stand: F64, angle: F64 }
pub Entry is Json

pub data Diary { day: Day, seed: Int, throws: List<Entry> }
pub Diary is Json { is_saved = true }

pub fn Diary.new(day: Day, seed: Int, history: [Turn]) -> Diary {
  throws =
    history.map(turn => Entry { slot: turn.slot, stand: turn.aim.stand, angle: turn.aim.angle })
  Diary { day, seed, throws }
}

// Gives none unless a player could have made just these throws, and still have the day under way.
pub fn Diary.replay(self) -> Progress? {
  // A day comes back whole, with just the throws that were written, and is still under way.
  claim if result is some(progress) {
    progress.day == @day
      and progress.seed == @seed
      and progress.history.size == @throws.size > 0
      and not progress.market.is_over()
      and every i, turn in progress.history {
        turn.slot == @throws[i].slot
          and turn.aim.stand == @throws[i].stand
          and turn.aim.angle == @throws[i].angle
          and 0 <= turn.slot < turn.market.at_hand().size
      }
  }

  // It starts from the morning's market, and each throw leads to the next one's, or to the latest.
  claim if result is some(progress) and @day.open(@seed) returns morning {
    identical(progress.history[0].market, morning)
  }

  claim if result is some(progress) {
    every i, turn in progress.history {
      turn.leads_to(progress.history.get(i + 1)?.market else progress.market)
    }
  }

  // No bolt is given back, and nobody has paid twice: each sale is for a customer who has left.
  claim if result is some(progress) and @day.open(@seed) returns morning {
    progress.market.pile.throws == morning.pile.throws + @throws.size
      and progress.market.sales.size - morning.sales.size
        == morning.line.size - progress.market.line.size
  }

  if @throws.is_empty() or not @day.can_have(@seed) { return none }
  var market = @day.open(@seed), history = List<Turn>()
  for entry in @throws {
    aim = Aim(entry.stand, entry.angle)
    if aim.stand != entry.stand or aim.angle != entry.angle { return none }
    if not (0 <= entry.slot < market.at_hand().size) { return none }
    history.push(Turn { market, slot: entry.slot, aim })
    market.play(entry.slot, aim)
    if market.is_over() { return none }
  }

  Progress { day: @day, seed: @seed, history, market }
}
