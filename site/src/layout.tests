// That the controls keep still, and stay in the window.
import test_tabs { BoundingBox, BrowserTab, becomes_true, css, wait }
import ./playing {
  let_go, open_day, open_pile, open_stall, out_of_sight, pile_shown, reopen_on_nights_last_bolt,
  settle, show_long_figures, take_aim, takings, toggle_bolt,
}

with test_tabs

// Where the floor, the row of bolts at hand and Bowl are.
fn places(tab: BrowserTab) -> List<BoundingBox> {
  tab.bounding_boxes(css("#stage, .at-hand, .controls button"))
}

const reported_windows = [(900, 800), (390, 800), (320, 568)]

test "a chain of sales and its news move no control" {
  set_time_limit(120s)
  tab = open_day("Wednesday", window: each(reported_windows))
  tab.set_frame_rate(10)
  take_aim(tab, 1, 450, -42)
  tab.focus("Bowl")
  before = places(tab)
  tab.click("Bowl")
  take_aim(tab, 2, 50, 60)
  for sum in ["14,000 F", "33,000 F", "57,000 F"] {
    expect becomes_true(5s, () => takings(tab) == sum)
    expect places(tab) == before
  }

  settle(tab)
  expect tab.has_text(css(".commentary"), "Ama bought") and places(tab) == before
}

test "a press on Bowl that's held while a sale is paid throws the bolt" {
  set_time_limit(120s)
  tab = open_day("Wednesday", window: each(reported_windows))
  tab.set_frame_rate(10)
  let_go(tab, 1, 450, -42)
  take_aim(tab, 2, 50, 60)
  expect becomes_true(5s, () => tab.count(css(".buying")) == 1)
  tab.hover("Bowl")
  tab.pointer_down()
  expect becomes_true(5s, () => takings(tab) == "14,000 F")
  tab.pointer_up()
  settle(tab)
  open_pile(tab)
  expect takings(tab) == "57,000 F"
  expect pile_shown(tab).map(row => "{row.cut_text(" long").0}")
    == ["Lagoon Eyes 8 m", "Violet Records 6 m", "Indigo Swallows 7 m"]
}

// These are on both sides of each change of layout, and where the header is tightest.
fn places_in_every_window(tab: BrowserTab) -> List<(Int, Int, List<BoundingBox>)> {
  windows = [320, 360, 430, 559, 560, 660, 832, 833, 900, 960, 1280].flat_map(
    width => [400, 600, 800].map(height => (width, height))
  )
  windows.map(((width, height)) => {
    tab.resize(width, height)
    tab.scroll_by(css("header"), 0.0, -5000.0)
    (width, height, places(tab))
  })
}

test "the controls have one place in each window, whatever the takings, the news and the bolts" {
  set_time_limit(10m)
  tab = open_stall(is_touch_screen: each(true, false))
  at_first = places_in_every_window(tab)

  // The longest takings, with the longest total under them.
  show_long_figures(tab)
  toggle_bolt(tab, 1)
  expect places_in_every_window(tab) == at_first

  // No bolt at hand, no plan and no news.
  reopen_on_nights_last_bolt(tab)
  let_go(tab, 0, 150, 50)
  expect tab.count(css(".bolt")) == 0 and places_in_every_window(tab) == at_first
}

// A page that got shorter would scroll back by itself, and a browser may also scroll to follow a
// customer's card. It's played by keys, since a test's click scrolls to its target.
test "nothing moves the controls all day, though the pile is open and the page is scrolled down" {
  set_time_limit(10m)
  window = each((320, 568), (390, 800), (568, 320), (844, 390), (900, 520), (1280, 800))
  tab = open_day("Wednesday", window: window)
  tab.set_frame_rate(4)
  take_aim(tab, 1, 450, -42)
  open_pile(tab)
  tab.scroll_by(css(".pile .opener"), 0.0, 5000.0)
  wait(1s)
  at_first = places(tab)
  while tab.count(css(".closing")) == 0 {
    expect places(tab) == at_first
    tab.press("up")
    tab.press("left")
    while tab.count(css(".closing, .commentary:not(:empty)")) == 0 {
      expect places(tab) == at_first
      wait(1s)
    }

    if tab.count(css(".closing")) == 0 {
      expect places(tab) == at_first
      tab.press("h")
      wait(1s)
    }
  }

  expect takings(tab) != "57,000 F"
}

test "a short upright phone shows all that a throw needs, before a chain and after it" {
  set_time_limit(5m)
  (width, height) = each((360, 550), (375, 553), (360, 640), (390, 664))
  tab = open_day("Wednesday", window: (width, height), is_touch_screen: true)
  tab.set_frame_rate(10)
  take_aim(tab, 1, 450, -42)
  tab.scroll_by(css(".at-hand"), 0.0, -5000.0)
  wait(1s)
  expect out_of_sight(tab, width, height) == [] and tab.count(css(".figures, .bolt, .offer")) == 9
  expect tab.texts(css(".rise")) == ["This throw +57,000 F"]
  tab.tap("Bowl")
  settle(tab)
  take_aim(tab, 2, 400, 20)
  expect out_of_sight(tab, width, height) == [] and tab.count(css(".figures, .bolt, .offer")) == 9
  expect tab.texts(css(".rise"))[0].starts_with("This throw ")
  expect tab.texts(css(".commentary"))[0].ends_with("with a chain bonus of 10,000 F.")
}

// The least room between the icon of a bolt's Offer button and that button's edges.
fn room_round_icons(tab: BrowserTab) -> F64 {
  buttons = tab.bounding_boxes(css(".slot .offer"))
  var gaps = List<F64>()
  for slot, icon in tab.bounding_boxes(css(".slot .offer svg")) {
    button = buttons[slot]
    gaps += [icon.x - button.x, button.x + button.width - icon.x - icon.width, icon.y - button.y]
  }

  gaps.min() else panic("there are bolts at hand")
}

test "the icon of a bolt's Offer button is clear of its edges on a sideways phone" {
  tab = open_day("Wednesday", window: (844, 390), is_touch_screen: true)
  expect room_round_icons(tab) >= 4.0
}

test "a bolt's Offer icon has room at any width, whether or not the bolt is on offer" {
  set_time_limit(5m)
  tab = open_stall(is_touch_screen: true)
  toggle_bolt(tab, 0)
  for width in 320..=1000 by 20 {
    for height in [390, 1000] {
      tab.resize(width, height)
      expect room_round_icons(tab) >= 4.0
    }
  }
}
