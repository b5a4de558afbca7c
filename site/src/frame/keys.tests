import test_tabs { becomes_true, css }
import ../playing { open_day, open_stall, strips }

with test_tabs

test "a throw can be made and taken back with keys alone, straight after choosing a day" {
  tab = open_day("Tuesday")
  for key in ["3", "left", "left", "left", "right", "d", "d", "a", "up"] { tab.press(key) }

  expect tab.value("Aim") == "-3" and tab.value("Walk") == "415"
  expect strips(tab, "fill") == ["url(#face-2)"]
  tab.press("z")
  expect strips(tab, "fill") == []
}

test "Escape calls off a press" {
  tab = open_stall()
  tab.point_at(css("#stage"), 300.0, 300.0)
  tab.pointer_down()
  tab.press("escape")
  tab.pointer_up()
  expect tab.count(css(".strip")) == 2
}

test "keys don't reach the game while the help is open" {
  tab = open_stall()
  tab.press("?")
  tab.press("up")
  tab.click("Back to the stall")
  expect tab.count(css(".strip")) == 2
}

test "the arrow keys move a slider that has the focus, and don't bowl" {
  tab = open_stall()
  tab.press_in("Walk", "right")
  tab.press("up")
  expect (tab.value("Walk"), tab.value("Aim"), tab.count(css(".strip"))) == ("402", "0", 2)
}

test "the arrow keys scroll to the bolts that don't fit in their row" {
  tab = open_day("Saturday")
  last_bolt = css("[aria-label='Next up'] li:last-child")
  before = tab.bounding_box(last_bolt).x
  tab.press_in(css(".slot:last-child .offer"), "tab")
  tab.press("right")
  expect becomes_true(2s, () => tab.bounding_box(last_bolt).x < before)
}

test "wherever Tab stops, an arrow key aims unless that control has a use for it" {
  set_time_limit(120s)

  // One of these has too many bolts for their row, and the other too many customers.
  tab = open_day(each("Saturday", "Night market"))
  tab.focus(css(".day-picker"))
  var sliders_and_rows = 0
  while not tab.is_focused("Bowl") {
    tab.press("tab")
    is_slider = tab.count(css("[type=range]:focus")) == 1
    has_use = is_slider or tab.overflows_horizontally(css(":focus"))
    if has_use { sliders_and_rows += 1 }
    turn = if tab.is_focused("Aim") { "0.5" } else if has_use { "0" } else { "1.5" }
    stand = if tab.is_focused("Walk") { "401" } else { "400" }
    for (there, back) in [("right", "left"), ("up", "down")] {
      if there == "up" and not is_slider { continue }
      tab.press(there)
      expect tab.value("Aim") == turn and tab.value("Walk") == stand
      tab.press(back)
      expect tab.value("Aim") == "0" and tab.value("Walk") == "400"
    }
  }

  expect sliders_and_rows == 3 and tab.count(css(".strip")) == 0
}
