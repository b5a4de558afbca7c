// The day that's being played.
import ./balafon
import ./hint
import ./kept
import ./motion
import ./prints/print
import ./records
import ./rules/aim { Aim }
import ./rules/days { Day }
import ./rules/diary { Turn }
import ./rules/market { Customer, Lot, Sale }
import ./rules/plan { Plan }
import ./rules/strip { Strip }
import ./rules/vector { Vector }

const names: List<Text> = [
  "Afi", "Kafui", "Adjo", "Dédé", "Yawa", "Sika", "Abla", "Mawusi", "Essi", "Ama", "Ayélé", "Akou",
  "Elom",
]

const straight_ahead = Aim(400.0, 0.0)

// The day that was under way as the page opened, if there was one.
var reopened = kept.reopen()

pub var day = @reopened?.day else records.first_unfinished()
pub var seed = @reopened?.seed else seed_for(@day)
pub var market = @reopened?.market else @day.open(@seed)
var history: List<Turn> = @reopened?.history else []

// Which of the bolts at hand the seller is holding, and where she means to throw it.
pub var slot = 0
pub var aim = @history.last()?.aim else straight_ahead

// After a throw, no guide is drawn over the fresh cloth until the player aims again.
var is_aiming = @history.is_empty()

// The sale that's being shown. It isn't in `market` until its strip has left the floor.
pub var selling: Sale? = none

pub live prints = print.generate(@seed)
pub live has_begun = not @history.is_empty()
pub live has_closed = @market.is_over() and not bowl.running
pub live is_under_way = @has_begun and not @has_closed
pub live can_bowl = not @market.is_over() and not bowl.running

pub live planned: Strip? = if @can_bowl and @is_aiming {
  @market.strip_for(@slot, @aim)
} else {
  none
}

pub live plan: Plan? = if @planned is none { none } else { Plan(@market, @slot, @aim) }

// The area of each print that's in view, and what it would be once the planned strip had landed.
pub live areas = match motion.moving {
  some(moving) => @market.pile.areas_cut_short(moving.throw, moving.length)
  none => @market.pile.print_areas()
}

pub live forecast = if @planned is some(planned) {
  @market.pile.areas_with(planned)
} else {
  @areas
}

// Her forecast doesn't settle this, since an earlier sale may take her print or uncover it.
pub fn would_buy(customer: Customer) -> Bool { @plan is some(plan) and plan.sells_to(customer) }

// Once a throw has played out, the page has made every sale that's due.
tested claim bowl.running
  or @market.at_stall().all(customer => @areas[customer.print] < customer.wants)

pub fn name_of(customer: Customer) -> Text { names[(@seed + customer.id) % names.size] }

pub fn pick_up(wanted: Int) {
  if wanted >= @market.at_hand().size { return }
  @slot = wanted
  @is_aiming = true
}

pub fn take_aim(wanted: Aim) {
  @aim = wanted
  @is_aiming = true
}

pub fn walk_to(stand: F64) { take_aim(Aim(stand, @aim.angle)) }
pub fn turn_to(angle: F64) { take_aim(Aim(@aim.stand, angle)) }
pub fn aim_at(target: Vector) { take_aim(hint.attract(@aim.toward(target))) }

pub fn toggle_offer(lot: Lot) {
  if not @can_bowl { return }
  @market.toggle_offer(lot)

  // Her advice was for the offers as they stood.
  hint.forget()

  // If this tab has no day under way, then what's kept is another tab's.
  if @is_under_way { kept.save(@day, @seed, @history, @market.offers) }
}

pub action bowl() {
  skip if running

  if @market.is_over() { return }

  // A throw and its result are saved before it's shown, since the player may not stay to watch.
  outcome = @market.after(@slot, @aim)
  @history.push(Turn { market: @market, slot: @slot, aim: @aim })
  if outcome.is_over() {
    records.enter(@day, outcome)
    kept.forget()
  } else {
    kept.save(@day, @seed, @history, outcome.offers)
  }

  hint.forget()
  @market.bowl(@slot, @aim)
  @slot = 0
  @is_aiming = false
  await motion.roll_out(@market.pile.layers.last() else panic("a strip has just been laid"))
  await make_sales()
}

fn make_sales() {
  var after = copy @market
  while after.sell() is some(sale) {
    @selling = sale
    balafon.ring_sale(@market.chain)
    await sleep(700ms)
    await motion.reel_in(sale.layer)
    @selling = none
    @market = after
  }
}

pub fn undo() {
  turn = @history.pop() else return
  kept.save(@day, @seed, @history, turn.market.offers)
  resume(turn)
}

pub fn open(chosen: Day) {
  @day = chosen
  @seed = seed_for(chosen)
  start_over()
}

fn seed_for(chosen: Day) -> Int { chosen.seed else Random.below(days.night_deals) }

pub fn start_over() {
  // If this tab has no day under way, then what's kept is another tab's.
  if @is_under_way { kept.forget() }
  @history.clear()
  resume(Turn { market: @day.open(@seed), slot: 0, aim: straight_ahead })
}

// Drops any throw or sale that's under way.
fn resume(turn: Turn) {
  bowl.stop()
  motion.halt()
  hint.forget()
  @selling = none
  @market = turn.market
  @slot = turn.slot
  take_aim(turn.aim)
}
