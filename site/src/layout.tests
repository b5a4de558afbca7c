// That the controls keep still, and stay in the window.
import test_tabs { BoundingBox, BrowserTab, becomes_true, css, wait }
import ./playing { go_to, let_go, open_pile, open_stall, pile_shown, settle, take_aim }

with test_tabs

// Where the floor, the row of bolts at hand and Bowl are.
fn places(tab: BrowserTab) -> List<BoundingBox> {
  tab.bounding_boxes(css("#stage, .at-hand, .controls button"))
}

fn takings(tab: BrowserTab) -> Text { tab.texts(css(".takings b")).join("") }

fn open_wednesday(width: Int, height: Int, is_touch_screen: Bool = false) -> BrowserTab {
  tab = open_stall(is_touch_screen: is_touch_screen)
  tab.resize(width, height)
  tab.set_frame_rate(10)
  go_to(tab, "Wednesday")
  tab
}

const reported_windows = [(900, 800), (390, 800), (320, 568)]

test "a chain of sales and its news move no control" {
  set_time_limit(120s)
  (width, height) = each(reported_windows)
  tab = open_wednesday(width, height)
  take_aim(tab, 1, 450, -42)
  tab.focus("Bowl")
  before = places(tab)
  tab.click("Bowl")
  take_aim(tab, 2, 50, 60)
  for sum in ["14,000 F", "33,000 F", "57,000 F"] {
    expect becomes_true(5s, () => takings(tab) == sum)
    expect places(tab) == before
  }

  settle(tab)
  expect tab.has_text(css(".commentary"), "Ama bought") and places(tab) == before
}

test "a press on Bowl that's held while a sale is paid throws the bolt" {
  set_time_limit(120s)
  (width, height) = each(reported_windows)
  tab = open_wednesday(width, height)
  let_go(tab, 1, 450, -42)
  take_aim(tab, 2, 50, 60)
  expect becomes_true(5s, () => tab.count(css(".buying")) == 1)
  tab.hover("Bowl")
  tab.pointer_down()
  expect becomes_true(5s, () => takings(tab) == "14,000 F")
  tab.pointer_up()
  settle(tab)
  open_pile(tab)
  expect takings(tab) == "57,000 F"
  expect pile_shown(tab).map(row => "{row.cut_text(" long").0}")
    == ["Lagoon Eyes 8 m", "Violet Records 6 m", "Indigo Swallows 7 m"]
}
