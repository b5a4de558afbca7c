// Plays a throw out: its bolt rolls, and then its sales are made one at a time. The game has
// already made the whole turn, so this decides only how much of it has been shown.
import ./balafon
import ./game
import ./motion
import ./rules/diary { Turn }
import ./rules/market { Market, Sale }

// The market partway through a throw, without the sales that are still to come.
var market_mid_throw: Market? = none

// The market at this moment, which is the one to draw.
pub live market_now = @market_mid_throw else game.market_for_next_throw

// The sale that's being shown. It isn't in `market_now` until its strip has left the floor.
pub var selling: Sale? = none

// The area of each print that's in view at this moment.
pub live areas_now = match motion.moving {
  some(moving) => @market_now.pile.areas_cut_short(moving.throw, moving.length)
  none => @market_now.pile.print_areas()
}

// Once a throw has played out, the page has made every sale that's due.
tested claim play_out.running
  or @market_now.at_stall().all(customer => @areas_now[customer.print] < customer.wants)

// The bolt that she picks is the one that's thrown, though sales come in between.
tested claim @market_now.at_hand() == game.market_for_next_throw.bolts[..@market_now.at_hand().size]

// If an earlier throw is still playing out, it ends at once, since `turn.market` has all its sales.
pub action play_out(turn: Turn) {
  restart if running

  @selling = none
  var market = copy turn.market
  market.bowl(turn.slot, turn.aim)
  @market_mid_throw = market
  await motion.roll_out(market.pile.layers.last() else panic("a strip has just been laid"))
  while market.sell() is some(sale) {
    @selling = sale
    balafon.ring_sale(@market_now.chain)
    await sleep(700ms)
    await motion.reel_in(sale.layer)
    @selling = none
    @market_mid_throw = market
  }

  @market_mid_throw = none
}

// Drops the rest of any throw that's playing out, so that the page shows the game as it stands.
pub fn stop() {
  play_out.stop()
  motion.halt()
  @selling = none
  @market_mid_throw = none
}
