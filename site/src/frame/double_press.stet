// Tells when a press is the second half of a double press, and the page has changed since the first
// half: a dialog or a list has closed, or the results have opened.
import browser
import ./closing

// A second half begins this soon after the first is let go, and within this many pixels of it.
const double_time = 400ms
const double_reach = 30.0

// A pointer's place is read only when it matters, since a test that reads it needs Chromium.
pub type Source = key(Text) | pointer(MouseEvent)

// One press, and what was open as it began. Dialogs and lists are told apart by their classes.
data Press { source: Source, popups: List<Text>, results_were_open: Bool }

// The latest press that wasn't the second half of another.
var first_half: Press? = none

// This is about the very latest press.
pub var is_second_half = false

pub fn note_press(take source: Source) {
  popups = Window.find("dialog, [role=listbox]", "class").map(((class, _)) => class)
  press = Press { source, popups, results_were_open: closing.are_results_open() }
  @is_second_half = expect_second_half.running
    and @first_half is some(first)
    and has_page_changed(first, press)
    and is_alike(first.source, press.source)
  if not @is_second_half {
    @first_half = press
    expect_second_half()
  }
}

pub fn note_release(take source: Source) {
  if @is_second_half { return }
  if edit @first_half is some(first) { first.source = source }
  expect_second_half()
}

pub fn note_key_up(key: Str) {
  if @first_half?.source is some(:key(held)) and held == key { note_release(:key(key)) }
}

// Enter, Tab and Enter again are no double press.
pub fn note_other_key() {
  if @first_half?.source is some(:key(_)) { @first_half = none }
}

action expect_second_half() {
  restart if running

  await sleep(double_time)
}

// A second Escape can't throw or choose anything, so it's let through.
fn is_alike(one: Source, other: Source) -> Bool {
  match (one, other) {
    (:pointer(from), :pointer(to)) => {
      (to.client_x - from.client_x).hypot(to.client_y - from.client_y) <= double_reach
    }
    (:key(key), :key(other_key)) => key == other_key and key != "Escape"
    else => false
  }
}

fn has_page_changed(first: Press, second: Press) -> Bool {
  first.popups.any(popup => not second.popups.has(popup))
    or (second.results_were_open and not first.results_were_open)
}
