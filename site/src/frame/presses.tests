import test_tabs { BrowserTab, css, open_tab, wait }
import ../playing {
  bowl, day_shown, go_to, is_guide_shown, let_go, open_day, open_stall, reopen_after, settle,
  strip_count, strips, take_aim, takings,
}
import ./keys { commands }

with test_tabs

const stage = css("#stage")

// Presses and lets go wherever the mouse is.
fn click_here(tab: BrowserTab) {
  tab.pointer_down()
  tab.pointer_up()
}

// A press that comes too soon after a throw.

test "the second press of a double click throws nothing" {
  tab = open_stall()
  take_aim(tab, 0, 715, 0)
  tab.double_click("Bowl")
  settle(tab)
  expect strips(tab, "width") == ["600", "600", "180"]
}

type Means = button | floor | up_key

fn press_to_bowl(tab: BrowserTab, means: Means) {
  match means {
    :button => tab.click("Bowl")
    :floor => tab.tap(css("#stage"))
    :up_key => tab.press_in(css("#stage"), "up")
  }
}

test "a second press bowls just if it comes after 0.4 seconds, and isn't saved up" {
  set_time_limit(120s)
  means = each(Means.all)
  (gap, thrown) = each((200ms, 1), (390ms, 1), (410ms, 2))
  tab = open_day("Friday", is_touch_screen: means == :floor)
  playing.take_aim(tab, 1, 60, 0)
  press_to_bowl(tab, means)
  wait(gap)
  expect tab.is_disabled("Bowl") == (thrown == 1)
  press_to_bowl(tab, means)
  settle(tab)
  expect tab.count(css("[aria-label='Next up'] li")) == 8 - thrown and strip_count(tab) == thrown
}

test "the 0.4 seconds outlast a throw that's over sooner, and a refused press adds none" {
  tab = open_day("Thursday")
  let_go(tab, 0, 390, 0)
  wait(380ms)
  expect tab.has_text(css(".commentary"), "A basket stopped")
  tab.click("Bowl")
  expect strip_count(tab) == 1
  wait(30ms)
  tab.click("Bowl")
  expect strip_count(tab) == 2
}

test "taking back a throw ends its 0.4 seconds" {
  tab = open_day("Friday")
  let_go(tab, 1, 60, 0)
  for key in ["z", "up"] {
    wait(100ms)
    tab.press(key)
  }

  settle(tab)
  expect strips(tab, "width") == ["1400"]
}

test "a press on the floor that begins within 0.4 seconds bowls if it's let go after them" {
  tab = open_day("Friday")
  let_go(tab, 1, 60, 0)
  wait(200ms)
  tab.finger_down(stage, 300.0, 300.0)
  wait(600ms)
  expect strips(tab, "width").size == 1
  tab.finger_up()
  expect strips(tab, "width") == ["1400", "0"] and not is_guide_shown(tab)
}

test "a double press on the day's last bolt leaves the results up, and the throws to take back" {
  set_time_limit(120s)
  tab = open_day("Saturday")
  tab.set_frame_rate(20)
  for _ in 0..15 {
    let_go(tab, 0, 700, 0)
    wait(410ms)
  }

  take_aim(tab, 0, 700, 0)
  if each(true, false) {
    tab.press_in("Bowl", "enter")
    wait(350ms)
    tab.press("enter")
  } else {
    tab.point_at(stage, 700.0, 510.0)
    click_here(tab)
    wait(350ms)
    click_here(tab)
  }

  wait(2s)
  expect tab.is_visible("You served 0 of 9 customers")
  tab.click("Take back a throw")
  expect tab.count(css(".strip")) == 15 and tab.count(css(".bolt")) == 1
}

// A key, or a mouse or a finger at a point of the window, whatever is there.
type Press = key(Text) | mouse(F64, F64) | finger(F64, F64)

// A step has to name what's on top, and a dialog's backdrop counts as the dialog.
fn on_top(tab: BrowserTab, x: F64, y: F64) -> (Text, F64, F64) {
  top = css(if tab.count(css("dialog")) > 0 { "dialog" } else { "html" })
  corner = tab.bounding_box(top)
  (top, x - corner.x, y - corner.y)
}

fn move_mouse(tab: BrowserTab, x: F64, y: F64) {
  (top, across, down) = on_top(tab, x, y)
  tab.point_at(top, across, down)
}

fn hold(tab: BrowserTab, press: Press, time: Duration) {
  match press {
    :key(key) => tab.key_down(key)
    :mouse(x, y) => {
      move_mouse(tab, x, y)
      tab.pointer_down()
    }
    :finger(x, y) => {
      (top, across, down) = on_top(tab, x, y)
      tab.finger_down(top, across, down)
    }
  }

  wait(time)
  match press {
    :key(key) => tab.key_up(key)
    :mouse(_, _) => tab.pointer_up()
    :finger(_, _) => tab.finger_up()
  }
}

fn middle_of(tab: BrowserTab, target: Str) -> (F64, F64) {
  box = tab.bounding_box(target)
  (box.x + box.width / 2.0, box.y + box.height / 2.0)
}

fn has_results(tab: BrowserTab) -> Bool { tab.count(css(".closing")) == 1 }

// Saturday with one bolt left, which a basket is about to stop within 0.35 seconds.
fn load_last_bolt(tab: BrowserTab) {
  reopen_after(tab, :saturday, [(0, 700, 0); 15])
  tab.set_frame_rate(20)
}

// Every way to choose something in the results that are up, or to close them.
fn ways_out_of_results(tab: BrowserTab) -> List<Press> {
  var presses: List<Press> = [:key("enter"), :key("space"), :key("escape")]
  choices = ["Take back a throw", "Play again", "On to Night market"]
  for (x, y) in choices.map(choice => middle_of(tab, choice)) + [(20.0, 400.0)] {
    presses += [Press.mouse(x, y), Press.finger(x, y)]
  }

  presses
}

test "the results take no press that begins in the throw's first 0.4 seconds, and any that's later" {
  set_time_limit(5m)
  tab = open_stall()
  load_last_bolt(tab)
  tab.click("Bowl")
  wait(1s)
  press = ways_out_of_results(tab)[each(0..11)]

  // These come before the results open and last until afterward, or come once they're open.
  for (start, length) in [(250ms, 200ms), (350ms, 0ms), (390ms, 100ms), (410ms, 0ms)] {
    tab.click("Take back a throw")
    wait(1s)
    tab.press_in(stage, "up")
    wait(start)
    expect has_results(tab) == (start > 250ms)
    hold(tab, press, length)
    wait(1s)
    expect has_results(tab) == (start < 400ms)
  }
}

// The second half of a double press.

fn press_twice(tab: BrowserTab, press: Press) {
  hold(tab, press, 0ms)
  wait(120ms)
  hold(tab, press, 0ms)
}

test "a double click on Keep playing throws nothing, and a click there a second later does" {
  set_time_limit(120s)
  tab = open_stall()
  for _ in 0..6 { bowl(tab, 0, 715, 0) }

  before = day_shown(tab)
  tab.click("Start the day over")
  (x, y) = middle_of(tab, "Keep playing")
  press_twice(tab, :mouse(x, y))
  wait(1s)
  expect tab.count(css("dialog")) == 0 and tab.texts(css(".bolt")) == ["5 m"]
  expect day_shown(tab) == before and day_shown(open_tab("/")) == before
  click_here(tab)
  expect tab.count(css(".bolt")) == 0
}

test "a double click on a day in the list opens it untouched, and spares another tab's kept day" {
  set_time_limit(120s)
  (tab, other) = (open_stall(), open_stall())
  go_to(other, "Friday")
  for _ in 0..3 { bowl(other, 0, 350, 48) }

  tab.click(css(".day-picker"))
  (x, y) = middle_of(tab, css("[role=option] .title", text: "Tuesday"))
  press_twice(tab, :mouse(x, y))
  settle(tab)
  expect tab.texts(css(".day-picker")) == ["Tuesday"] and tab.count(css(".strip")) == 0
  expect tab.is_disabled("Take back the throw") and day_shown(open_tab("/")) == day_shown(other)
}

test "a double tap on Start over leaves nothing to take back" {
  set_time_limit(120s)
  tab = open_stall(is_touch_screen: true)
  tab.resize(390, 800)
  bowl(tab, 0, 715, 0)
  tab.tap("Start the day over")
  wait(1s)
  (x, y) = middle_of(tab, "Start over")
  press_twice(tab, :finger(x, y))
  settle(tab)
  expect tab.count(css("dialog")) == 0 and tab.is_disabled("Take back the throw")
}

type Popup = question | list | help | results

// Leaves one bolt at hand, or none under the results. Bowl had the focus, and will get it back.
fn put_up(tab: BrowserTab, popup: Popup) {
  wait(1s)
  tab.focus("Bowl")
  match popup {
    :question => tab.click("Start the day over")
    :list => tab.click(css(".day-picker"))
    :help => tab.press("?")
    :results => tab.press("up")
  }

  wait(1s)
}

// Each way to close something by pressing it, or by pressing a control that it's keeping her from.
const closers: List<(Popup, Text)> = [
  (:question, "Keep playing"),
  (:question, "Start over"),
  (:list, css("[role=option] .title", text: "Saturday")),
  (:list, css("[role=option] .title", text: "Friday")),
  (:list, css(".controls button")),
  (:list, css(".slot .offer")),
  (:help, "Back to the stall"),
  (:help, css(".controls button")),
  (:help, css(".controls label:first-child input")),
  (:help, css("[aria-label='Take back the throw']")),
  (:results, "Take back a throw"),
  (:results, "Play again"),
  (:results, "On to Night market"),
  (:results, css("[aria-label='Start the day over']")),
]

// All but the tooltips, which come and go with the pointer.
fn state_of(tab: BrowserTab) -> List<Text> {
  tab.texts(css("header, main, dialog, [role=listbox]")) + [tab.value("Walk"), tab.value("Aim")]
}

test "whatever a click or a tap closes, a second one changes nothing" {
  set_time_limit(5m)
  (popup, target) = each(closers)
  tab = open_stall()
  for is_finger in [false, true] {
    load_last_bolt(tab)
    put_up(tab, popup)

    // It has to be scrolled to.
    if target == "Back to the stall" { tab.focus(target) }
    (x, y) = middle_of(tab, target)
    press: Press = if is_finger { :finger(x, y) } else { :mouse(x, y) }
    while_open = state_of(tab)
    hold(tab, press, 80ms)

    // A mouse that rests on the floor aims, whether or not it's pressed.
    if not is_finger { move_mouse(tab, x, y + 1.0) }
    wait(380ms)
    once_closed = state_of(tab)
    expect once_closed != while_open
    hold(tab, if is_finger { :finger(x, y + 1.0) } else { :mouse(x, y + 1.0) }, 200ms)
    wait(1s)
    expect state_of(tab) == once_closed
  }
}

test "a press bowls at once if it's a key, or over 30 pixels or 0.4 seconds from the closing click" {
  set_time_limit(120s)
  tab = open_stall()
  seconds: List<(Duration, Press, Bool)> = [
    (390ms, :mouse(150.0, 300.0), false),
    (410ms, :mouse(150.0, 300.0), true),
    (0ms, :mouse(170.0, 321.0), false),
    (0ms, :mouse(172.0, 322.0), true),
    (0ms, :key("up"), true),
    (0ms, :key("enter"), true),
  ]
  for (gap, second, is_thrown) in seconds {
    put_up(tab, :help)
    hold(tab, :mouse(150.0, 300.0), 100ms)
    wait(gap)
    hold(tab, second, 100ms)
    expect tab.is_enabled("Take back the throw") == is_thrown
    tab.press("z")
  }
}

test "a key that's pressed twice doesn't go on to the control that gets the focus" {
  set_time_limit(5m)
  (popup, target) = each(
    (Popup.help, "Back to the stall"),
    (Popup.results, "Take back a throw"),
    (Popup.results, "Play again"),
    (Popup.results, "See the results"),
  )
  tab = open_stall()
  for key in ["enter", "space"] {
    load_last_bolt(tab)
    put_up(tab, popup)
    if target == "See the results" { tab.press("escape") }
    tab.press_in(target, key)
    wait(390ms)
    once = tab.screen()
    tab.press(key)
    wait(20ms)
    expect tab.screen() == once
    tab.press(key)
    expect tab.screen() != once
  }
}

test "a key between two presses makes the second count if it's a key's, but not a click's" {
  set_time_limit(120s)
  tab = open_stall()
  put_up(tab, :help)
  hold(tab, :mouse(150.0, 300.0), 0ms)
  tab.press("left")
  click_here(tab)
  expect tab.is_disabled("Take back the throw")
  put_up(tab, :help)
  tab.press_in("Back to the stall", "enter")
  tab.press("left")
  tab.press("enter")
  expect tab.is_enabled("Take back the throw")
}

test "a second Enter on Start the day over closes the question, and keeps the day" {
  tab = open_stall()
  bowl(tab, 0, 400, 0)
  tab.press_in("Start the day over", "enter")
  wait(150ms)
  expect tab.is_visible("Pack up the stall?")
  tab.press("enter")
  wait(1s)
  expect tab.count(css("dialog")) == 0 and takings(tab) == "12,000 F"
}

// A key that's held down.

test "holding the key down bowls only once" {
  tab = open_stall()
  tab.key_down("up")
  settle(tab)
  tab.key_repeat("up")
  expect tab.count(css("[aria-label='Next up'] li")) == 3
}

test "a key that's held for three seconds throws one bolt" {
  set_time_limit(120s)
  tab = open_day("Friday")
  playing.take_aim(tab, 1, 60, 0)
  tab.set_frame_rate(10)
  tab.focus("Bowl")
  key = each("up", "enter", "space")
  tab.key_down(key)
  for _ in 0..10 {
    wait(300ms)
    tab.key_repeat(key)
  }

  tab.key_up(key)
  settle(tab)
  expect strips(tab, "width") == ["1400"]
}

test "holding Z takes back only one throw" {
  tab = open_stall()
  for _ in 0..3 { bowl(tab, 0, 715, 0) }

  tab.key_down("z")
  for _ in 0..2 { tab.key_repeat("z") }

  expect tab.count(css(".strip")) == 4
}

fn bolts_left(tab: BrowserTab) -> Int { tab.count(css(".bolt, [aria-label='Next up'] li")) }

test "no key makes or takes back a second throw by being held down" {
  set_time_limit(120s)
  tab = open_stall()
  for _ in 0..2 { bowl(tab, 0, 715, 0) }

  for command in commands {
    tab.focus(css("#stage"))
    tab.key_down(command.keys)
    settle(tab)
    after_one_press = bolts_left(tab)
    tab.key_repeat(command.keys)
    expect bolts_left(tab) == after_one_press
    tab.key_up(command.keys)
    tab.press("escape")
  }
}

test "an Enter that's held from the day's last throw chooses nothing in the results" {
  set_time_limit(120s)
  tab = open_stall()
  load_last_bolt(tab)
  take_aim(tab, 0, 700, 0)
  tab.focus("Bowl")
  tab.key_down("enter")
  for _ in 0..4 {
    wait(500ms)
    expect has_results(tab)
    tab.key_repeat("enter")
  }

  tab.key_up("enter")
  wait(1s)
  expect tab.is_visible("You served 0 of 9 customers")
}
