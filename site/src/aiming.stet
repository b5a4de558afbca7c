// The throw that the player is getting ready: which bolt, from where, and which way.
import ./game
import ./hint
import ./kept
import ./playback
import ./rules/aim { Aim }
import ./rules/strip { Bolt, Strip }
import ./rules/vector { Vector }

const straight_ahead = Aim(400.0, 0.0)

// Which of the bolts at hand the seller is holding, and where she means to throw it.
pub var slot = 0
pub var aim = kept.reopened?.history.last()?.aim else straight_ahead

// After a throw, no guide is drawn over the fresh cloth until the player aims again. A mouse that's
// only passing over the floor doesn't count until the throw has played out.
type Intent = not_yet | in_passing | in_earnest
var intent: Intent = if kept.reopened is none { :in_earnest } else { :not_yet }

live shows_guide = match @intent {
  :not_yet => false
  :in_passing => game.phase == :between_throws
  :in_earnest => game.phase.has_next_throw
}

// The strip that the throw would lay, for as long as its guide is drawn.
pub live guide_strip: Strip? = if @shows_guide {
  game.market_for_next_throw.strip_for(@slot, @aim)
} else {
  none
}

// Her hands are empty while she watches a throw.
pub live held: Bolt? = if game.phase == :between_throws {
  game.market_for_next_throw.at_hand()[@slot]
} else {
  @guide_strip?.bolt
}

pub fn pick_up(wanted: Int) {
  if wanted >= playback.market_now.at_hand().size { return }
  @slot = wanted
  @intent = :in_earnest
}

fn take_aim(wanted: Aim) {
  @aim = wanted
  @intent = :in_earnest
}

pub fn walk_to(stand: F64) { take_aim(Aim(stand, @aim.angle)) }
pub fn turn_to(angle: F64) { take_aim(Aim(@aim.stand, angle)) }
pub fn aim_at(target: Vector) { take_aim(hint.attract(@aim.toward(target))) }

pub fn hover_at(target: Vector) {
  @aim = hint.attract(@aim.toward(target))
  if @intent == :not_yet { @intent = :in_passing }
}

// Gets a whole throw ready, such as one that was taken back or advised.
pub fn line_up(wanted_slot: Int, wanted_aim: Aim) {
  @slot = wanted_slot
  take_aim(wanted_aim)
}

pub fn start_afresh() { line_up(0, straight_ahead) }

// The bolt has left her hands. She stays where she is.
pub fn let_go() {
  @slot = 0
  @intent = :not_yet
}
