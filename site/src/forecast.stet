// What would come of the throw that's being aimed. There's a forecast just while the guide is
// drawn.
import ./aiming
import ./game
import ./rules/market { Customer }
import ./rules/plan { Plan }

// The sales that it would make.
pub live plan: Plan? = if aiming.guide_strip is none {
  none
} else {
  Plan(game.market_for_next_throw, aiming.slot, aiming.aim)
}

// The area of each print that would be in view as its bolt stopped, before any of those sales.
live areas: List<Int>? = if aiming.guide_strip is some(strip) {
  game.market_for_next_throw.pile.areas_with(strip)
} else {
  none
}

// How much of her print she would see. There's no forecast for somebody whom the throw that's
// playing out is about to serve.
pub fn area_for(customer: Customer) -> Int? {
  if not game.market_for_next_throw.line.has(customer) { return none }
  (try @areas)[customer.print]
}

// Her area doesn't settle this, since an earlier sale may take her print or uncover it.
pub fn would_buy(customer: Customer) -> Bool { @plan is some(plan) and plan.sells_to(customer) }
