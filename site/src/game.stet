// The day that's being played, and the moves that change it. Each move is made whole and at once.
import ./aiming
import ./hint
import ./kept
import ./playback
import ./prints/print
import ./records
import ./rules/days { Day }
import ./rules/diary { Diary, Turn }
import ./rules/market { Lot }

// Nothing bowls for this long after a throw, so that a double click or tap throws one bolt.
const recovery_time = 400ms

// Only `make_move` changes these. They aren't one record, since a live value that's taken from one
// would have the page count the whole floor again whenever an offer changed.
pub var day = kept.reopened?.day else records.first_unfinished()
pub var seed = kept.reopened?.seed else seed_for(@day)
var history: List<Turn> = kept.reopened?.history else []

// The market with every throw so far and all of its sales made. While a throw plays out, it's ahead
// of `playback.market_now`, which is what the page shows.
pub var market_for_next_throw = kept.reopened?.market else @day.open(@seed)

pub live prints = print.generate(@seed)

// Where the day has got to, as it's shown. She needn't wait for a throw to end, so she can aim the
// next in the middle of any throw but her last. At night, the throw of her last bolt turns into a
// `mid_throw` once a sale has brought more to hand.
pub table Phase  | is_playing_out: Bool | has_next_throw: Bool {
  between_throws | false                | true
  mid_throw      | true                 | true
  mid_last_throw | true                 | false
  closed         | false                | false
}

pub live phase: Phase = if not playback.play_out.running {
  if @market_for_next_throw.is_over() { :closed } else { :between_throws }
} else if playback.market_now.is_over() or @market_for_next_throw.is_over() {
  :mid_last_throw
} else {
  :mid_throw
}

pub live has_begun = not @history.is_empty()
pub live has_throws_to_lose = @has_begun and @phase != :closed

// Whether it's too soon after a throw for another.
pub live is_recovering = recover.running
pub live can_bowl = @phase.has_next_throw and not @is_recovering

pub fn toggle_offer(lot: Lot) {
  if @phase != :between_throws { return }
  make_move(() => @market_for_next_throw.toggle_offer(lot))
}

pub fn bowl() {
  if not @can_bowl { return }
  turn = Turn { market: @market_for_next_throw, slot: aiming.slot, aim: aiming.aim }
  make_move(() => {
    @history.push(turn)
    @market_for_next_throw.play(turn.slot, turn.aim)
  })

  aiming.let_go()
  recover()
  playback.play_out(turn)
}

// This is apart from playing the throw out, since a throw into a nearby basket is over sooner.
action recover() {
  restart if running

  await sleep(recovery_time)
}

pub fn undo() {
  turn = copy @history.last() else return
  make_move(() => {
    _ = @history.pop()
    @market_for_next_throw = turn.market
  })

  drop_latest_throw()
  aiming.line_up(turn.slot, turn.aim)
}

pub fn open(chosen: Day) { begin(chosen, seed_for(chosen)) }

// A night keeps its deal.
pub fn start_over() { begin(@day, @seed) }

fn seed_for(chosen: Day) -> Int { chosen.seed else Random.below(days.night_deals) }

fn begin(chosen: Day, deal: Int) {
  make_move(() => {
    (@day, @seed) = (chosen, deal)
    @history.clear()
    @market_for_next_throw = chosen.open(deal)
  })

  drop_latest_throw()
  aiming.start_afresh()
}

// A move is saved before it's shown, since the player may not stay to watch.
fn make_move(change: fn()) {
  had_throws_to_lose = @has_throws_to_lose
  change()
  diary = Diary(@day, @seed, @history, @market_for_next_throw.offers)
  kept.update(diary, records.result_of(@day, @market_for_next_throw), had_throws_to_lose)

  // Nana Benz's advice was for the floor and the offers as they stood.
  hint.forget()
}

// Stops playing it out, and ends the time after it in which nothing bowls.
fn drop_latest_throw() {
  playback.stop()
  recover.stop()
}
