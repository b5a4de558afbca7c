// The day that's being played.
import ./balafon
import ./hint
import ./kept
import ./motion
import ./prints/print
import ./records
import ./rules/aim { Aim }
import ./rules/days { Day }
import ./rules/diary { Turn }
import ./rules/market { Customer, Lot, Market, Sale }
import ./rules/plan { Plan }
import ./rules/strip { Bolt, Strip }
import ./rules/vector { Vector }

const names: List<Text> = [
  "Afi", "Kafui", "Adjo", "Dédé", "Yawa", "Sika", "Abla", "Mawusi", "Essi", "Ama", "Ayélé", "Akou",
  "Elom",
]

const straight_ahead = Aim(400.0, 0.0)

// Nothing bowls for this long after a throw, so that a double click or tap throws one bolt.
const recovery_time = 400ms

// The day that was under way as the page opened, if there was one.
var reopened = kept.reopen()

pub var day = @reopened?.day else records.first_unfinished()
pub var seed = @reopened?.seed else seed_for(@day)
var history: List<Turn> = @reopened?.history else []

// The market as it's shown. While a throw plays out, it lacks the sales that are still to come.
pub var market = @reopened?.market else @day.open(@seed)

// The market as the latest throw will leave it, until that has played out.
var outcome: Market? = none

// What the next throw is made on.
live settled = @outcome else @market

// Which of the bolts at hand the seller is holding, and where she means to throw it.
pub var slot = 0
pub var aim = @history.last()?.aim else straight_ahead

// After a throw, no guide is drawn over the fresh cloth until the player aims again. A mouse that's
// only passing over the floor doesn't count until the throw has played out.
type Aiming = not_yet | in_passing | in_earnest
var aiming: Aiming = if @history.is_empty() { :in_earnest } else { :not_yet }

// The sale that's being shown. It isn't in `market` until its strip has left the floor.
pub var selling: Sale? = none

pub live prints = print.generate(@seed)
pub live has_begun = not @history.is_empty()
pub live is_playing_out = play_out.running
pub live has_closed = @market.is_over() and not @is_playing_out
pub live is_under_way = @has_begun and not @has_closed
pub live is_between_throws = not @market.is_over() and not @is_playing_out

// A bolt that a sale is about to bring can't be thrown until it's shown.
live has_throw_left = not @market.is_over() and not @settled.is_over()
pub live is_recovering = recover.running
pub live can_bowl = @has_throw_left and not @is_recovering

live is_aiming = @aiming == :in_earnest or (@aiming == :in_passing and not @is_playing_out)

pub live planned: Strip? = if @has_throw_left and @is_aiming {
  @settled.strip_for(@slot, @aim)
} else {
  none
}

// Her hands are empty while she watches a throw.
pub live held: Bolt? = if @is_between_throws { @market.at_hand()[@slot] } else { @planned?.bolt }

pub live plan: Plan? = if @planned is none { none } else { Plan(@settled, @slot, @aim) }

// The area of each print that's in view, and what it would be once the planned strip had landed.
pub live areas = match motion.moving {
  some(moving) => @market.pile.areas_cut_short(moving.throw, moving.length)
  none => @market.pile.print_areas()
}

pub live forecast = if @planned is some(planned) {
  @settled.pile.areas_with(planned)
} else {
  @areas
}

// The planned throw is nothing to somebody whom the one that's playing out is about to serve.
pub fn has_forecast(customer: Customer) -> Bool {
  @planned is not none and @settled.line.has(customer)
}

// Her forecast doesn't settle this, since an earlier sale may take her print or uncover it.
pub fn would_buy(customer: Customer) -> Bool { @plan is some(plan) and plan.sells_to(customer) }

// Once a throw has played out, the page has made every sale that's due.
tested claim @is_playing_out
  or @market.at_stall().all(customer => @areas[customer.print] < customer.wants)

// The bolt that she picks is the one that's thrown, though sales come in between.
tested claim @market.at_hand() == @settled.bolts[..@market.at_hand().size]

pub fn name_of(customer: Customer) -> Text { names[(@seed + customer.id) % names.size] }

pub fn pick_up(wanted: Int) {
  if wanted >= @market.at_hand().size { return }
  @slot = wanted
  @aiming = :in_earnest
}

pub fn take_aim(wanted: Aim) {
  @aim = wanted
  @aiming = :in_earnest
}

pub fn walk_to(stand: F64) { take_aim(Aim(stand, @aim.angle)) }
pub fn turn_to(angle: F64) { take_aim(Aim(@aim.stand, angle)) }
pub fn aim_at(target: Vector) { take_aim(hint.attract(@aim.toward(target))) }

pub fn hover_at(target: Vector) {
  @aim = hint.attract(@aim.toward(target))
  if @aiming == :not_yet { @aiming = :in_passing }
}

pub fn toggle_offer(lot: Lot) {
  if not @is_between_throws { return }
  @market.toggle_offer(lot)

  // Her advice was for the offers as they stood.
  hint.forget()

  // If this tab has no day under way, then what's kept is another tab's.
  if @is_under_way { kept.save(@day, @seed, @history, @market.offers) }
}

pub fn bowl() {
  if not @can_bowl { return }
  finish_throw()

  // A throw and its result are saved before it's shown, since the player may not stay to watch.
  after = @market.after(@slot, @aim)
  @history.push(Turn { market: @market, slot: @slot, aim: @aim })
  if after.is_over() {
    // If storage is full, the result needs the room that the day has been taking.
    kept.forget()
    records.enter(@day, after)
  } else {
    kept.save(@day, @seed, @history, after.offers)
  }

  hint.forget()
  @market.bowl(@slot, @aim)
  @outcome = after
  @slot = 0
  @aiming = :not_yet
  recover()
  play_out()
}

// This is apart from play_out, since a throw into a nearby basket is over sooner.
action recover() {
  restart if running

  await sleep(recovery_time)
}

action play_out() {
  restart if running

  await motion.roll_out(@market.pile.layers.last() else panic("a strip has just been laid"))
  await make_sales()
  @outcome = none
}

// Skips to the end of any throw that's playing out, with all of its sales made.
fn finish_throw() {
  play_out.stop()
  motion.halt()
  @selling = none
  if @outcome.take() is some(outcome) { @market = outcome }
}

fn make_sales() {
  var after = copy @market
  while after.sell() is some(sale) {
    @selling = sale
    balafon.ring_sale(@market.chain)
    await sleep(700ms)
    await motion.reel_in(sale.layer)
    @selling = none
    @market = after
  }
}

pub fn undo() {
  turn = @history.pop() else return
  kept.save(@day, @seed, @history, turn.market.offers)
  resume(turn)
}

pub fn open(chosen: Day) {
  @day = chosen
  @seed = seed_for(chosen)
  start_over()
}

fn seed_for(chosen: Day) -> Int { chosen.seed else Random.below(days.night_deals) }

pub fn start_over() {
  // If this tab has no day under way, then what's kept is another tab's.
  if @is_under_way { kept.forget() }
  @history.clear()
  resume(Turn { market: @day.open(@seed), slot: 0, aim: straight_ahead })
}

// Drops any throw or sale that's under way.
fn resume(turn: Turn) {
  finish_throw()
  recover.stop()
  hint.forget()
  @market = turn.market
  @slot = turn.slot
  take_aim(turn.aim)
}
