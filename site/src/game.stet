// The day that's being played.
import extra/undo { History }
import ./balafon
import ./hint
import ./motion
import ./prints/print
import ./records
import ./rules/aim { Aim }
import ./rules/days { Day }
import ./rules/market { Customer, Market, Sale }
import ./rules/strip { Strip }
import ./rules/vector { Vector }

const names: List<Text> = [
  "Afi", "Kafui", "Adjo", "Dédé", "Yawa", "Sika", "Abla", "Mawusi", "Essi", "Ama", "Ayélé", "Akou",
  "Elom",
]

const straight_ahead = Aim(400.0, 0.0)

pub var day = records.first_unfinished()
pub var seed = seed_for(@day)
pub var market = @day.open(@seed)

// Which of the bolts at hand the seller is holding, and where she means to throw it.
pub var slot = 0
pub var aim = straight_ahead

// After a throw, no guide is drawn over the fresh cloth until the player aims again.
var is_aiming = true

// The sale that's being shown. It isn't in `market` until its strip has left the floor.
pub var selling: Sale? = none

data Turn { market: Market, slot: Int, aim: Aim }

var history = History<Turn>.new()

pub live prints = print.generate(@seed)
pub live has_begun = @history.can_undo()
pub live has_closed = @market.is_over() and not bowl.running
pub live is_under_way = @has_begun and not @has_closed
pub live can_bowl = not @market.is_over() and not bowl.running

pub live planned: Strip? = if @can_bowl and @is_aiming {
  @market.strip_for(@slot, @aim)
} else {
  none
}

// The area of each print that's in view, and what it would be once the planned strip had landed.
pub live areas = match motion.moving {
  some(moving) => @market.pile.areas_cut_short(moving.throw, moving.length)
  none => @market.pile.print_areas()
}

pub live forecast = if @planned is some(planned) {
  @market.pile.areas_with(planned)
} else {
  @areas
}

// Seeing enough isn't a sale yet, since somebody ahead of her may buy some of the same print.
pub fn is_won_over(customer: Customer) -> Bool {
  @forecast[customer.print] >= customer.wants
    and (@planned is none or not @market.after(@slot, @aim).line.has(customer))
}

// Once a throw has played out, the page has made every sale that's due.
tested claim bowl.running
  or @market.at_stall().all(customer => @areas[customer.print] < customer.wants)

pub fn name_of(customer: Customer) -> Text { names[(@seed + customer.id) % names.size] }

pub fn pick_up(wanted: Int) {
  if wanted >= @market.at_hand().size { return }
  @slot = wanted
  @is_aiming = true
}

pub fn take_aim(wanted: Aim) {
  @aim = wanted
  @is_aiming = true
}

pub fn walk_to(stand: F64) { take_aim(Aim(stand, @aim.angle)) }
pub fn turn_to(angle: F64) { take_aim(Aim(@aim.stand, angle)) }
pub fn aim_at(target: Vector) { take_aim(hint.attract(@aim.toward(target))) }

pub action bowl() {
  skip if running

  if @market.is_over() { return }

  // A result is saved before its throw is shown, since the player may not stay to watch.
  outcome = @market.after(@slot, @aim)
  if outcome.is_over() { records.enter(@day, outcome) }
  hint.forget()
  @history.record(this_turn())
  @market.bowl(@slot, @aim)
  @slot = 0
  @is_aiming = false
  await motion.roll_out(@market.pile.layers.last() else panic("a strip has just been laid"))
  await make_sales()
}

fn make_sales() {
  var after = copy @market
  while after.sell() is some(sale) {
    @selling = sale
    balafon.ring_sale(@market.chain)
    await sleep(700ms)
    await motion.reel_in(sale.layer)
    @selling = none
    @market = after
  }
}

fn this_turn() -> Turn { Turn { market: @market, slot: @slot, aim: @aim } }

pub fn undo() {
  var turn = this_turn()
  if @history.undo(edit turn) { resume(turn) }
}

pub fn open(chosen: Day) {
  @day = chosen
  @seed = seed_for(chosen)
  start_over()
}

fn seed_for(chosen: Day) -> Int { chosen.seed else Random.below(days.night_deals) }

pub fn start_over() {
  @history.clear()
  resume(Turn { market: @day.open(@seed), slot: 0, aim: straight_ahead })
}

// Drops any throw or sale that's under way.
fn resume(turn: Turn) {
  bowl.stop()
  motion.halt()
  hint.forget()
  @selling = none
  @market = turn.market
  @slot = turn.slot
  take_aim(turn.aim)
}
