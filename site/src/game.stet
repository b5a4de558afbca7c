// The day that's being played.
import ./hint
import ./kept
import ./playback
import ./prints/print
import ./records
import ./rules/aim { Aim }
import ./rules/days { Day }
import ./rules/diary { Turn }
import ./rules/market { Customer, Lot, Market }
import ./rules/plan { Plan }
import ./rules/strip { Bolt, Strip }
import ./rules/vector { Vector }

const names: List<Text> = [
  "Afi", "Kafui", "Adjo", "Dédé", "Yawa", "Sika", "Abla", "Mawusi", "Essi", "Ama", "Ayélé", "Akou",
  "Elom",
]

const straight_ahead = Aim(400.0, 0.0)

// Nothing bowls for this long after a throw, so that a double click or tap throws one bolt.
const recovery_time = 400ms

// The day that was under way as the page opened, if there was one.
var reopened = kept.reopen()

pub var day = @reopened?.day else records.first_unfinished()
pub var seed = @reopened?.seed else seed_for(@day)
var history: List<Turn> = @reopened?.history else []

// The market with every throw so far and all of its sales made. While a throw plays out, it's ahead
// of `playback.market_now`, which is what the page shows.
pub var market_for_next_throw = @reopened?.market else @day.open(@seed)

// Which of the bolts at hand the seller is holding, and where she means to throw it.
pub var slot = 0
pub var aim = @history.last()?.aim else straight_ahead

// After a throw, no guide is drawn over the fresh cloth until the player aims again. A mouse that's
// only passing over the floor doesn't count until the throw has played out.
type Aiming = not_yet | in_passing | in_earnest
var aiming: Aiming = if @history.is_empty() { :in_earnest } else { :not_yet }

pub live prints = print.generate(@seed)
pub live has_begun = not @history.is_empty()

// Where the day has got to, as it's shown. She needn't wait for a throw to end before her next, so
// she has one to aim in the middle of any throw but her last. At night, a throw is her last only
// until its first sale has brought more bolts to hand.
pub table Phase  | is_playing_out: Bool | has_next_throw: Bool {
  between_throws | false                | true
  mid_throw      | true                 | true
  mid_last_throw | true                 | false
  closed         | false                | false
}

pub live phase: Phase = if not playback.play_out.running {
  if @market_for_next_throw.is_over() { :closed } else { :between_throws }
} else if playback.market_now.is_over() or @market_for_next_throw.is_over() {
  :mid_last_throw
} else {
  :mid_throw
}

// Whether leaving the day would lose any throws.
pub live is_under_way = @has_begun and @phase != :closed

pub live is_recovering = recover.running
pub live can_bowl = @phase.has_next_throw and not @is_recovering

live is_aiming = @aiming == :in_earnest or (@aiming == :in_passing and not @phase.is_playing_out)

pub live planned: Strip? = if @phase.has_next_throw and @is_aiming {
  @market_for_next_throw.strip_for(@slot, @aim)
} else {
  none
}

// Her hands are empty while she watches a throw.
pub live held: Bolt? = if @phase == :between_throws {
  @market_for_next_throw.at_hand()[@slot]
} else {
  @planned?.bolt
}

pub live plan: Plan? = if @planned is none {
  none
} else {
  Plan(@market_for_next_throw, @slot, @aim)
}

pub live forecast = if @planned is some(planned) {
  @market_for_next_throw.pile.areas_with(planned)
} else {
  playback.areas_now
}

// The planned throw is nothing to somebody whom the one that's playing out is about to serve.
pub fn has_forecast(customer: Customer) -> Bool {
  @planned is not none and @market_for_next_throw.line.has(customer)
}

// Her forecast doesn't settle this, since an earlier sale may take her print or uncover it.
pub fn would_buy(customer: Customer) -> Bool { @plan is some(plan) and plan.sells_to(customer) }

pub fn name_of(customer: Customer) -> Text { names[(@seed + customer.id) % names.size] }

pub fn pick_up(wanted: Int) {
  if wanted >= playback.market_now.at_hand().size { return }
  @slot = wanted
  @aiming = :in_earnest
}

pub fn take_aim(wanted: Aim) {
  @aim = wanted
  @aiming = :in_earnest
}

pub fn walk_to(stand: F64) { take_aim(Aim(stand, @aim.angle)) }
pub fn turn_to(angle: F64) { take_aim(Aim(@aim.stand, angle)) }
pub fn aim_at(target: Vector) { take_aim(hint.attract(@aim.toward(target))) }

pub fn hover_at(target: Vector) {
  @aim = hint.attract(@aim.toward(target))
  if @aiming == :not_yet { @aiming = :in_passing }
}

pub fn toggle_offer(lot: Lot) {
  if @phase != :between_throws { return }
  @market_for_next_throw.toggle_offer(lot)

  // Her advice was for the offers as they stood.
  hint.forget()

  // If this tab has no day under way, then what's kept is another tab's.
  if @is_under_way {
    kept.save(@day, @seed, @history, @market_for_next_throw.offers)
  }
}

pub fn bowl() {
  if not @can_bowl { return }

  // A throw and its result are saved before it's shown, since the player may not stay to watch.
  turn = Turn { market: @market_for_next_throw, slot: @slot, aim: @aim }
  after = turn.market.after(turn.slot, turn.aim)
  @history.push(turn)
  if after.is_over() {
    // If storage is full, the result needs the room that the day has been taking.
    kept.forget()
    records.enter(@day, after)
  } else {
    kept.save(@day, @seed, @history, after.offers)
  }

  hint.forget()
  @market_for_next_throw = after
  @slot = 0
  @aiming = :not_yet
  recover()
  playback.play_out(turn)
}

// This is apart from playing the throw out, since a throw into a nearby basket is over sooner.
action recover() {
  restart if running

  await sleep(recovery_time)
}

pub fn undo() {
  turn = @history.pop() else return
  kept.save(@day, @seed, @history, turn.market.offers)
  resume(turn)
}

pub fn open(chosen: Day) {
  @day = chosen
  @seed = seed_for(chosen)
  start_over()
}

fn seed_for(chosen: Day) -> Int { chosen.seed else Random.below(days.night_deals) }

pub fn start_over() {
  // If this tab has no day under way, then what's kept is another tab's.
  if @is_under_way { kept.forget() }
  @history.clear()
  resume(Turn { market: @day.open(@seed), slot: 0, aim: straight_ahead })
}

// Drops any throw or sale that's under way.
fn resume(turn: Turn) {
  playback.stop()
  recover.stop()
  hint.forget()
  @market_for_next_throw = turn.market
  @slot = turn.slot
  take_aim(turn.aim)
}
