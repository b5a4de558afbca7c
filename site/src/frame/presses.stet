// Drops the second half of a double press, if it would land on something that the player hasn't
// had time to see. It listens on the window, so that it's ahead of every control and widget.
import browser
import ../game

// A second half begins this soon after the first is let go, and within this many pixels of it.
const double_time = 400ms
const double_reach = 30.0

// A pointer's place is read only when it matters, since a test that reads it needs Chromium.
type Source = key(Text) | pointer(MouseEvent)

// One press, with the class of each dialog or list that was open as it began.
data Half { source: Source, covers: List<Text> }

// The latest press that wasn't the second half of another.
var first: Half? = none

// What's known of the very latest. It's too soon if it began in a throw's first 0.4 seconds.
var is_second_half = false
var is_too_soon = false

// The results may open while a press that came too soon is still held.
live is_dropped = @is_second_half or (@is_too_soon and game.phase == :closed)

pub fn listen() {
  window.on_keydown(event => press_key(event), capture: true)
  window.on_keyup(event => release_key(event), capture: true)
  window.on_pointerdown(event => begin(:pointer(event), event), capture: true)
  window.on_pointermove(event => if event.buttons != 0 { filter(event) }, capture: true)
  window.on_pointerup(event => end(:pointer(event)), capture: true)

  // A slider follows a finger by this event, whatever became of the pointer's.
  window.on_touchstart(event => filter(event), capture: true, passive: false)

  // A click that counts no presses is a key's or a screen reader's.
  window.on_click(event => if event.detail > 0 { filter(event) }, capture: true)
}

fn press_key(event: KeyboardEvent) {
  // No other key presses a button or closes a dialog.
  if event.key is "Enter" | " " | "Escape" {
    if event.repeat { filter(event) } else { begin(:key(event.key), event) }
  } else if @first?.source is some(:key(_)) {
    // Enter, Tab and Enter again are no double press.
    @first = none
  }
}

fn release_key(event: KeyboardEvent) {
  if @first?.source is some(:key(key)) and key == event.key { end(:key(event.key)) }
}

fn begin(take source: Source, event: Event) {
  covers = Window.find("dialog, [role=listbox]", "class").map(((class, _)) => class)
  press = Half { source, covers }
  @is_too_soon = game.is_recovering
  @is_second_half = expect_second_half.running
    and @first is some(first)
    and has_changed(first.covers, press.covers)
    and is_alike(first.source, press.source)
  if not @is_second_half {
    @first = press
    expect_second_half()
  }

  filter(event)
}

fn end(take source: Source) {
  if @is_second_half { return }
  if edit @first is some(first) { first.source = source }
  expect_second_half()
}

action expect_second_half() {
  restart if running

  await sleep(double_time)
}

// A second Escape can't throw or choose anything, so it's let through.
fn is_alike(one: Source, other: Source) -> Bool {
  match (one, other) {
    (:pointer(from), :pointer(to)) => {
      (to.client_x - from.client_x).hypot(to.client_y - from.client_y) <= double_reach
    }
    (:key(key), :key(other_key)) => key == other_key and key != "Escape"
    else => false
  }
}

// Whether something has closed between two presses, or the results have opened.
fn has_changed(before: [Text], now: [Text]) -> Bool {
  before.any(cover => not now.has(cover)) or (now.has("results") and not before.has("results"))
}

fn filter(event: Event) {
  if not @is_dropped { return }
  event.prevent_default()
  event.stop_immediate_propagation()
}
