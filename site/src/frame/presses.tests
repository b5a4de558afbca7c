import test_tabs { BrowserTab, css, open_tab, wait }
import ../playing { bowl, day_shown, go_to, let_go, open_stall, settle, take_aim }

with test_tabs

const stage = css("#stage")

// Presses and lets go wherever the mouse is.
fn click_here(tab: BrowserTab) {
  tab.pointer_down()
  tab.pointer_up()
}

test "a double press on the day's last bolt leaves the results up, and the throws to take back" {
  set_time_limit(120s)
  tab = open_stall()
  go_to(tab, "Saturday")
  tab.set_frame_rate(20)
  for _ in 0..15 {
    let_go(tab, 0, 700, 0)
    wait(410ms)
  }

  take_aim(tab, 0, 700, 0)
  if each(true, false) {
    tab.press_in("Bowl", "enter")
    wait(350ms)
    tab.press("enter")
  } else {
    tab.point_at(stage, 700.0, 510.0)
    click_here(tab)
    wait(350ms)
    click_here(tab)
  }

  wait(2s)
  expect tab.is_visible("You served 0 of 9 customers")
  tab.click("Take back a throw")
  expect tab.count(css(".strip")) == 15 and tab.count(css(".bolt")) == 1
}

// A key, or a mouse or a finger at a point of the window, whatever is there.
type Press = key(Text) | mouse(F64, F64) | finger(F64, F64)

fn hold(tab: BrowserTab, press: Press, time: Duration) {
  // A step has to name what's on top, and a dialog's backdrop counts as the dialog.
  top = css(if tab.count(css("dialog")) > 0 { "dialog" } else { "html" })
  corner = tab.bounding_box(top)
  match press {
    :key(key) => tab.key_down(key)
    :mouse(x, y) => {
      tab.point_at(top, x - corner.x, y - corner.y)
      tab.pointer_down()
    }
    :finger(x, y) => tab.finger_down(top, x - corner.x, y - corner.y)
  }

  wait(time)
  match press {
    :key(key) => tab.key_up(key)
    :mouse(_, _) => tab.pointer_up()
    :finger(_, _) => tab.finger_up()
  }
}

fn middle_of(tab: BrowserTab, target: Str) -> (F64, F64) {
  box = tab.bounding_box(target)
  (box.x + box.width / 2.0, box.y + box.height / 2.0)
}

fn has_results(tab: BrowserTab) -> Bool { tab.count(css(".closing")) == 1 }

// Saturday with one bolt left, which a basket is about to stop within 0.35 seconds.
fn open_on_last_bolt() -> BrowserTab {
  tab = open_stall()
  throws = List.filled(15, `{"slot":0,"stand":700,"angle":0}`).join(",")
  tab.store(:local, "wax-prints.day", `{"day":"saturday","seed":1,"throws":[` + throws + "]}")
  tab.reload()
  tab.set_frame_rate(20)
  tab
}

// Every way to choose something in the results that are up, or to close them.
fn ways_out_of_results(tab: BrowserTab) -> List<Press> {
  var presses: List<Press> = [:key("enter"), :key("space"), :key("escape")]
  choices = ["Take back a throw", "Play again", "On to Night market"]
  for (x, y) in choices.map(choice => middle_of(tab, choice)) + [(20.0, 400.0)] {
    presses += [Press.mouse(x, y), Press.finger(x, y)]
  }

  presses
}

test "the results take no press that begins in the throw's first 0.4 seconds, and any that's later" {
  set_time_limit(5m)
  tab = open_on_last_bolt()
  tab.click("Bowl")
  wait(1s)
  press = ways_out_of_results(tab)[each(0..11)]

  // These come before the results open and last until afterward, or come once they're open.
  for (start, length) in [(250ms, 200ms), (350ms, 0ms), (390ms, 100ms), (410ms, 0ms)] {
    tab.click("Take back a throw")
    wait(1s)
    tab.press_in(stage, "up")
    wait(start)
    expect has_results(tab) == (start > 250ms)
    hold(tab, press, length)
    wait(1s)
    expect has_results(tab) == (start < 400ms)
  }
}

fn press_twice(tab: BrowserTab, press: Press) {
  hold(tab, press, 0ms)
  wait(120ms)
  hold(tab, press, 0ms)
}

test "a double click on Keep playing throws nothing, and a click there a second later does" {
  set_time_limit(120s)
  tab = open_stall()
  for _ in 0..6 { bowl(tab, 0, 715, 0) }

  before = day_shown(tab)
  tab.click("Start the day over")
  (x, y) = middle_of(tab, "Keep playing")
  press_twice(tab, :mouse(x, y))
  wait(1s)
  expect tab.count(css("dialog")) == 0 and tab.texts(css(".bolt")) == ["5 m"]
  expect day_shown(tab) == before and day_shown(open_tab("/")) == before
  click_here(tab)
  expect tab.count(css(".bolt")) == 0
}

test "a double click on a day in the list opens it untouched, and spares another tab's kept day" {
  set_time_limit(120s)
  (tab, other) = (open_stall(), open_stall())
  go_to(other, "Friday")
  for _ in 0..3 { bowl(other, 0, 350, 48) }

  tab.click(css(".day-picker"))
  (x, y) = middle_of(tab, css("[role=option] .title", text: "Tuesday"))
  press_twice(tab, :mouse(x, y))
  settle(tab)
  expect tab.texts(css(".day-picker")) == ["Tuesday"] and tab.count(css(".strip")) == 0
  expect tab.is_disabled("Take back the throw") and day_shown(open_tab("/")) == day_shown(other)
}

test "a double tap on Start over leaves nothing to take back" {
  set_time_limit(120s)
  tab = open_stall(is_touch_screen: true)
  tab.resize(390, 800)
  bowl(tab, 0, 715, 0)
  tab.tap("Start the day over")
  wait(1s)
  (x, y) = middle_of(tab, "Start over")
  press_twice(tab, :finger(x, y))
  settle(tab)
  expect tab.count(css("dialog")) == 0 and tab.is_disabled("Take back the throw")
}
