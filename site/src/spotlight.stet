// The strip whose row in the pile's list is pointed at, or else has the focus.
import ./playback
import ./rules/pile { Layer }

// Each of these is the throw that laid a strip.
var pointed: Int? = none
var focused: Int? = none

pub live layer: Layer? = playback.market_now.pile.layers.first_where(layer => {
  some(layer.throw) == (if @pointed is none { @focused } else { @pointed })
})

pub fn point_at(throw: Int?) { @pointed = throw }

// A mouse that's resting on another row gives way.
pub fn focus_on(throw: Int) { (@pointed, @focused) = (none, throw) }

pub fn blur() { @focused = none }
pub fn clear() { (@pointed, @focused) = (none, none) }

// A row that's removed doesn't hear the pointer or the focus leave, and its strip may come back.
task forget_missing_strips {
  restart on playback.market_now.pile.layers.map(layer => layer.throw)

  if not is_on_floor(@pointed) { @pointed = none }
  if not is_on_floor(@focused) { @focused = none }
}

fn is_on_floor(throw: Int?) -> Bool {
  playback.market_now.pile.layers.any(layer => some(layer.throw) == throw)
}
