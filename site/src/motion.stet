// The strip that's on the move. The rules have already settled where it ends up.
import ./balafon
import ./rules/pile { Layer }
import ./rules/roll
import ./rules/strip { Centimeters }

pub data Moving { throw: Int, length: Centimeters }

pub var moving: Moving? = none

// How much of a layer is lying on the floor at this moment.
pub fn length_of(layer: Layer) -> Centimeters {
  if @moving is some(moving) and moving.throw == layer.throw {
    moving.length
  } else {
    layer.strip.length
  }
}

pub fn halt() { @moving = none }

fn show(layer: Layer, length: F64) {
  @moving = Moving {
    throw: layer.throw,
    length: length.to_int_clamped(low: 0, high: layer.strip.length),
  }
}

pub fn roll_out(take layer: Layer) {
  show(layer, 0.0)
  balafon.shove()
  start = await Window.next_frame()
  while length_of(layer) < layer.strip.length {
    now = await Window.next_frame()
    meters = length_of(layer) / 100
    show(layer, roll.unrolled_after(F64(layer.strip.bolt.length), (now - start) / 1000.0))
    if length_of(layer) / 100 > meters { balafon.mark_meter(meters) }
  }

  if not layer.strip.has_run_out() { balafon.thud() }
  halt()
}

// Rolls a sold strip up again, in its own layer, so that it slides out from under later cloth.
pub fn reel_in(take layer: Layer) {
  length = F64(layer.strip.length)
  milliseconds = 450.0 + length / 2.0
  start = await Window.next_frame()
  while length_of(layer) > 0 {
    now = await Window.next_frame()
    progress = (now - start) / milliseconds
    show(layer, length * (1.0 - progress * progress))
  }

  halt()
}
