import test_tabs { BrowserTab, css, wait }
import ../playing { go_to, let_go, open_stall, take_aim }

with test_tabs

const stage = css("#stage")

// Presses and lets go wherever the mouse is.
fn click_here(tab: BrowserTab) {
  tab.pointer_down()
  tab.pointer_up()
}

test "a double press on the day's last bolt leaves the results up, and the throws to take back" {
  set_time_limit(120s)
  tab = open_stall()
  go_to(tab, "Saturday")
  for _ in 0..15 {
    let_go(tab, 0, 700, 0)
    wait(410ms)
  }

  take_aim(tab, 0, 700, 0)
  if each(true, false) {
    tab.press_in("Bowl", "enter")
    wait(350ms)
    tab.press("enter")
  } else {
    tab.point_at(stage, 700.0, 510.0)
    click_here(tab)
    wait(350ms)
    click_here(tab)
  }

  wait(2s)
  expect tab.is_visible("You served 0 of 9 customers")
  tab.click("Take back a throw")
  expect tab.count(css(".strip")) == 15 and tab.count(css(".bolt")) == 1
}
