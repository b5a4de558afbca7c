import widgets/shortcuts { Command, Listener }
import ../aiming
import ../game
import ../hint
import ../stage/pointer
import ./help

pub type Order = turn(F64) | walk(F64) | pick_up(Int) | offer | bowl | call_off | undo | hint | help

pub const commands: List<Command<Order>> = [
  Command { id: Order.turn(-1.5), label: "Aim left", keys: "left" },
  Command { id: Order.turn(1.5), label: "Aim right", keys: "right" },
  Command { id: Order.walk(-15.0), label: "Walk left", keys: "a" },
  Command { id: Order.walk(15.0), label: "Walk right", keys: "d" },
  Command { id: Order.pick_up(0), label: "First bolt", keys: "1" },
  Command { id: Order.pick_up(1), label: "Second bolt", keys: "2" },
  Command { id: Order.pick_up(2), label: "Third bolt", keys: "3" },
  Command { id: Order.offer, label: "Offer the bolt, or withdraw it", keys: "o" },
  Command { id: Order.bowl, label: "Bowl", keys: "up" },
  Command { id: Order.call_off, label: "Call off a press", keys: "escape" },
  Command { id: Order.undo, label: "Take back a throw", keys: "z" },
  Command { id: Order.hint, label: "Ask Nana Benz", keys: "h" },
  Command { id: Order.help, label: "How to play", keys: "?" },
]

var listener = Listener()

// For a control that has its own use for the arrow keys, which would otherwise aim and bowl.
pub fn keep_arrows(event: KeyEvent) {
  if event.key.starts_with("Arrow") { event.stop_propagation() }
}

pub fn press(event: KeyEvent) {
  order = @listener.press(event, commands) else return
  match order {
    :turn(degrees) => aiming.turn_to(aiming.aim.angle + degrees)
    :walk(distance) => aiming.walk_to(aiming.aim.stand + distance)
    :pick_up(slot) => aiming.pick_up(slot)
    :offer => if not event.repeat { game.toggle_offer(:bolt(aiming.slot)) }
    :bowl => if not event.repeat { game.bowl() }
    :call_off => pointer.cancel()
    :undo => if not event.repeat { game.undo() }
    :hint => hint.ask()
    :help => help.open()
  }
}
