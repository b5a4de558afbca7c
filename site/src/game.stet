// The day that's being played.
import ./aiming
import ./hint
import ./kept
import ./playback
import ./prints/print
import ./records
import ./rules/days { Day }
import ./rules/diary { Turn }
import ./rules/market { Lot, Market }

// Nothing bowls for this long after a throw, so that a double click or tap throws one bolt.
const recovery_time = 400ms

pub var day = kept.reopened?.day else records.first_unfinished()
pub var seed = kept.reopened?.seed else seed_for(@day)
var history: List<Turn> = kept.reopened?.history else []

// The market with every throw so far and all of its sales made. While a throw plays out, it's ahead
// of `playback.market_now`, which is what the page shows.
pub var market_for_next_throw = kept.reopened?.market else @day.open(@seed)

pub live prints = print.generate(@seed)
pub live has_begun = not @history.is_empty()

// Where the day has got to, as it's shown. She needn't wait for a throw to end before her next, so
// she has one to aim in the middle of any throw but her last. At night, a throw is her last only
// until its first sale has brought more bolts to hand.
pub table Phase  | is_playing_out: Bool | has_next_throw: Bool {
  between_throws | false                | true
  mid_throw      | true                 | true
  mid_last_throw | true                 | false
  closed         | false                | false
}

pub live phase: Phase = if not playback.play_out.running {
  if @market_for_next_throw.is_over() { :closed } else { :between_throws }
} else if playback.market_now.is_over() or @market_for_next_throw.is_over() {
  :mid_last_throw
} else {
  :mid_throw
}

// Whether leaving the day would lose any throws.
pub live is_under_way = @has_begun and @phase != :closed

pub live is_recovering = recover.running
pub live can_bowl = @phase.has_next_throw and not @is_recovering

pub fn toggle_offer(lot: Lot) {
  if @phase != :between_throws { return }
  @market_for_next_throw.toggle_offer(lot)

  // Her advice was for the offers as they stood.
  hint.forget()

  // If this tab has no day under way, then what's kept is another tab's.
  if @is_under_way {
    kept.save(@day, @seed, @history, @market_for_next_throw.offers)
  }
}

pub fn bowl() {
  if not @can_bowl { return }

  // A throw and its result are saved before it's shown, since the player may not stay to watch.
  turn = Turn { market: @market_for_next_throw, slot: aiming.slot, aim: aiming.aim }
  after = turn.market.after(turn.slot, turn.aim)
  @history.push(turn)
  if after.is_over() {
    // If storage is full, the result needs the room that the day has been taking.
    kept.forget()
    records.enter(@day, after)
  } else {
    kept.save(@day, @seed, @history, after.offers)
  }

  hint.forget()
  @market_for_next_throw = after
  aiming.let_go()
  recover()
  playback.play_out(turn)
}

// This is apart from playing the throw out, since a throw into a nearby basket is over sooner.
action recover() {
  restart if running

  await sleep(recovery_time)
}

pub fn undo() {
  turn = @history.pop() else return
  kept.save(@day, @seed, @history, turn.market.offers)
  resume(turn.market)
  aiming.line_up(turn.slot, turn.aim)
}

pub fn open(chosen: Day) {
  @day = chosen
  @seed = seed_for(chosen)
  start_over()
}

fn seed_for(chosen: Day) -> Int { chosen.seed else Random.below(days.night_deals) }

pub fn start_over() {
  // If this tab has no day under way, then what's kept is another tab's.
  if @is_under_way { kept.forget() }
  @history.clear()
  resume(@day.open(@seed))
  aiming.start_afresh()
}

// Drops any throw or sale that's under way.
fn resume(market: Market) {
  playback.stop()
  recover.stop()
  hint.forget()
  @market_for_next_throw = market
}
