// The day that's being played, and the moves that change it. Each move is made whole and at once.
import ./aiming
import ./hint
import ./kept
import ./playback
import ./prints/print
import ./records
import ./rules/days { Day }
import ./rules/diary { Progress, Turn }
import ./rules/market { Lot }

// Nothing bowls for this long after a throw, so that a double click or tap throws one bolt.
const recovery_time = 400ms

// Only `move_to` changes this.
var progress = kept.reopened else deal(records.first_unfinished())

pub live day = @progress.day
pub live seed = @progress.seed
pub live prints = print.generate(@seed)

// The market with every throw so far and all of its sales made. While a throw plays out, it's ahead
// of `playback.market_now`, which is what the page shows.
pub live market_for_next_throw = @progress.market

// Where the day has got to, as it's shown. She needn't wait for a throw to end, so she can aim the
// next in the middle of any throw but her last. At night, the throw of her last bolt turns into a
// `mid_throw` once a sale has brought more to hand.
pub table Phase  | is_playing_out: Bool | has_next_throw: Bool {
  between_throws | false                | true
  mid_throw      | true                 | true
  mid_last_throw | true                 | false
  closed         | false                | false
}

pub live phase: Phase = if not playback.play_out.running {
  if @market_for_next_throw.is_over() { :closed } else { :between_throws }
} else if playback.market_now.is_over() or @market_for_next_throw.is_over() {
  :mid_last_throw
} else {
  :mid_throw
}

pub live has_begun = not @progress.history.is_empty()
pub live has_throws_to_lose = @has_begun and @phase != :closed

// Whether it's too soon after a throw for another.
pub live is_recovering = recover.running
pub live can_bowl = @phase.has_next_throw and not @is_recovering

pub fn toggle_offer(lot: Lot) {
  if @phase != :between_throws { return }
  var next = copy @progress
  next.market.toggle_offer(lot)
  move_to(next)
}

pub fn bowl() {
  if not @can_bowl { return }
  turn = Turn { market: @market_for_next_throw, slot: aiming.slot, aim: aiming.aim }
  var next = copy @progress
  next.history.push(turn)
  next.market.play(turn.slot, turn.aim)
  move_to(next)
  aiming.let_go()
  recover()
  playback.play_out(turn)
}

// This is apart from playing the throw out, since a throw into a nearby basket is over sooner.
action recover() {
  restart if running

  await sleep(recovery_time)
}

pub fn undo() {
  var history = copy @progress.history
  turn = history.pop() else return
  jump_to(Progress { ..@progress, history, market: turn.market })
  aiming.line_up(turn.slot, turn.aim)
}

pub fn open(chosen: Day) {
  jump_to(deal(chosen))
  aiming.start_afresh()
}

// A night keeps its deal.
pub fn start_over() {
  jump_to(morning(@day, @seed))
  aiming.start_afresh()
}

fn deal(chosen: Day) -> Progress {
  morning(chosen, chosen.seed else Random.below(days.night_deals))
}

fn morning(chosen: Day, deal_seed: Int) -> Progress {
  Progress { day: chosen, seed: deal_seed, history: [], market: chosen.open(deal_seed) }
}

// A move is saved before it's shown, since the player may not stay to watch.
fn move_to(take next: Progress) {
  kept.update(next, @has_throws_to_lose)
  @progress = next

  // Nana Benz's advice was for the floor and the offers as they stood.
  hint.forget()
}

// A move that leaves the latest throw behind, even if that's still playing out.
fn jump_to(take next: Progress) {
  move_to(next)
  playback.stop()
  recover.stop()
}
