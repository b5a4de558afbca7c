// Asking a Nana Benz, one of Lomé's great cloth traders, what she would throw.
import worker
import ./aiming
import ./game
import ./rules/advice { Throw }
import ./rules/aim { Aim }

pub var suggestion: Throw? = none

pub action ask() {
  skip if running

  if game.phase != :between_throws { return }
  market = copy game.market_for_next_throw

  // If no worker can start, the page pauses to do the search itself.
  @suggestion = await worker.run(() => advice.suggest(market)) else advice.suggest(market)
  throw = @suggestion else return
  aiming.line_up(throw.slot, throw.aim)
}

pub fn forget() {
  ask.stop()
  @suggestion = none
}

// A pointer can't find an exact angle, so one that comes close to the suggestion is drawn to it.
pub fn attract(aim: Aim) -> Aim {
  suggested = @suggestion?.aim else return aim
  if aim.stand == suggested.stand and (aim.angle - suggested.angle).abs() <= 4.0 {
    suggested
  } else {
    aim
  }
}
