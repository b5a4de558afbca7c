// Drops the second half of a double press, if it would land on something that the player hasn't
// had time to see. It listens on the window, so that it's ahead of every control and widget.
import browser
import ../game

// Whether the latest press began in a throw's first 0.4 seconds.
var is_too_soon = false

// The results may open while that press is still held.
live is_dropped = @is_too_soon and game.has_closed

pub fn listen() {
  window.on_keydown(event => press_key(event), capture: true)
  window.on_pointerdown(event => press_pointer(event), capture: true)

  // A click that counts no presses is a key's or a screen reader's.
  window.on_click(event => if event.detail > 0 { screen(event) }, capture: true)
}

fn press_key(event: KeyboardEvent) {
  if event.key is not "Enter" | " " | "Escape" { return }
  if not event.repeat { @is_too_soon = game.is_recovering }
  screen(event)
}

fn press_pointer(event: browser.PointerEvent) {
  @is_too_soon = game.is_recovering
  screen(event)
}

fn screen(event: Event) {
  if not @is_dropped { return }
  event.prevent_default()
  event.stop_immediate_propagation()
}
