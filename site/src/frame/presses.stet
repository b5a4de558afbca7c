// Drops a press that would land on something that the player hasn't had time to see. The two rules
// for that are in early_press.stet and double_press.stet, and this file tells them of each press.
// It listens on the window, so that it's ahead of every control and widget.
import browser
import ./double_press { Source }
import ./early_press

pub fn listen() {
  window.on_keydown(event => press_key(event), capture: true)
  window.on_keyup(event => double_press.note_key_up(event.key), capture: true)
  window.on_pointerdown(event => begin_press(:pointer(event), event), capture: true)
  window.on_pointermove(event => if event.buttons != 0 { drop_if_unmeant(event) }, capture: true)
  window.on_pointerup(event => double_press.note_release(:pointer(event)), capture: true)

  // A slider follows a finger by this event, whatever became of the pointer's.
  window.on_touchstart(event => drop_if_unmeant(event), capture: true, passive: false)

  // A click that counts no presses is a key's or a screen reader's.
  window.on_click(event => if event.detail > 0 { drop_if_unmeant(event) }, capture: true)
}

fn press_key(event: KeyboardEvent) {
  // No other key presses a button or closes a dialog.
  if event.key is not "Enter" | " " | "Escape" { return double_press.note_other_key() }
  if event.repeat { drop_if_unmeant(event) } else { begin_press(:key(event.key), event) }
}

fn begin_press(take source: Source, event: Event) {
  early_press.note_press()
  double_press.note_press(source)
  drop_if_unmeant(event)
}

// A press is judged as it begins, and all of its later events share its fate.
fn drop_if_unmeant(event: Event) {
  if early_press.is_too_soon_for_results or double_press.is_second_half {
    event.prevent_default()
    event.stop_immediate_propagation()
  }
}
