// How the page fits each window: what's in sight, what keeps still, and what has room.
import test_tabs { BoundingBox, BrowserTab, becomes_true, css, wait }
import ./playing {
  bowl, bowl_all, go_to, let_go, on_offer, open_day, open_pile, open_stall, pile_row, pile_shown,
  reopen_after, reopen_on_nights_last_bolt, settle, take_aim, takings, ticked, toggle_bolt,
  toggle_strip,
}
import ./rules/days { Day }
import ./rules/solutions { mondays_win, solution }

with test_tabs

// Each window gets its layout.

type Layout = wide | stacked | short_upright | sideways

// Tells the layouts apart by where things are.
fn layout_of(tab: BrowserTab) -> Layout {
  floor = tab.bounding_box(css("#stage"))
  bowl = tab.bounding_box("Bowl")
  if tab.bounding_box(css(".at-stall")).x >= floor.x + floor.width {
    if tab.is_visible(css(".rise")) { :sideways } else { :wide }
  } else {
    expect tab.is_visible(css(".rise"))
    if tab.bounding_box(css(".commentary")).y > bowl.y { :short_upright } else { :stacked }
  }
}

test "a window on either side of each limit gets the layout that layouts.css gives it" {
  set_time_limit(120s)
  windows: List<(Int, Int, Layout)> = [
    (833, 513, :wide), (832, 513, :stacked), (833, 512, :sideways), (560, 512, :sideways),
    (559, 512, :stacked), (833, 1000, :wide), (832, 1000, :stacked), (390, 753, :stacked),
    (390, 752, :short_upright), (600, 600, :short_upright), (601, 600, :stacked),
  ]
  tab = open_stall()
  for (width, height, layout) in windows {
    tab.resize(width, height)
    expect layout_of(tab) == layout
  }
}

// All that a throw needs is in sight.

// The parts that a player needs for a throw, of which any isn't wholly in the window.
fn out_of_sight(tab: BrowserTab, width: Int, height: Int) -> List<Text> {
  // The wide layout has the plan's total under the floor, and not under the takings.
  total = if tab.is_visible(css(".rise")) { ".rise" } else { ".plan .total" }
  parts: List<Text> = [
    "#stage",
    ".seller",
    ".customer",
    ".figures",
    ".bolt",
    ".offer",
    total,
    ".controls button",
  ]
  parts.filter(part => {
    tab.count(css(part)) != tab.bounding_boxes(css(part)).count(box => {
      0.0 <= box.x
        and box.x + box.width <= F64(width)
        and 0.0 <= box.y
        and box.y + box.height <= F64(height)
    })
  })
}

// Brings the takings to six digits, and gives a customer figures as long as they can be.
fn show_long_figures(tab: BrowserTab) {
  go_to(tab, "Friday")
  bowl_all(tab, solution(:friday)[..7])
  take_aim(tab, 0, 250, 48)
  expect tab.texts(css(".takings b, .figures"))[..2] == ["136,000 F", "11.8 of 14 m² → 14.2 ✓"]
}

test "it fits a phone, a tablet and a laptop" {
  (width, height) = each((360, 740), (820, 1180), (1366, 680))
  tab = open_day("Saturday", window: (width, height))
  expect not tab.overflows_horizontally(css("html"))

  // The pointer is only read correctly while the drawing fills its element.
  stage = tab.bounding_box(css("#stage"))
  expect (stage.height - stage.width * 702.0 / 836.0).abs() < 1.0
  bolt = tab.bounding_box(css(".slot:first-child .bolt"))
  expect max(stage.y + stage.height, bolt.y + bolt.height) <= F64(height)
}

fn spilling(tab: BrowserTab) -> List<Text> {
  boxes: List<Text> = [
    "html", "header", "main", ".at-stall", ".at-hand", ".queue", ".controls", ".pile", ".customer",
    ".figures", ".commentary", ".slot", ".offer", ".plan",
  ]
  boxes.filter(box => tab.overflows_horizontally(css(box)))
}

test "the longest figures push nothing out of its box, at any width from 320 pixels up" {
  set_time_limit(5m)
  tab = open_stall()
  show_long_figures(tab)

  // The layout changes between 832 and 833.
  for width in [320, 340, 360, 390, 430, 832, 833, 1366] {
    tab.resize(width, 740)
    expect spilling(tab) == []
  }
}

// Two common phones, a small and a large one, and two whose browser's bars take some of the height.
const sideways_phones = [(844, 390), (667, 375), (568, 320), (932, 430), (667, 331), (915, 320)]

test "any phone held sideways shows all that a throw needs, and aims where it's pressed" {
  set_time_limit(5m)
  tab = open_day(each("Saturday", "Night market"), is_touch_screen: each(true, false))
  for (width, height) in sideways_phones {
    tab.resize(width, height)
    settle(tab)
    expect out_of_sight(tab, width, height) == []
    expect tab.texts(css(".figures")).size == 3 and tab.texts(css(".bolt")).size == 3
    expect tab.bounding_box(css("#stage")).width >= 300.0

    // She stands at (400, 550), so these are 45° to her left and to her right.
    tab.finger_down(css("#stage"), 100.0, 250.0)
    expect tab.value("Aim") == "-45"
    tab.finger_move(css("#stage"), 750.0, 200.0)
    expect tab.value("Aim") == "45"
    tab.finger_up()
    settle(tab)
    expect out_of_sight(tab, width, height) == [] and tab.is_enabled("Take back the throw")
    expect tab.texts(css(".figures")).size == 3 and tab.texts(css(".bolt")).size == 3
    tab.press("z")
  }
}

// A card cuts off whatever falls below it.
fn expect_whole_figures(tab: BrowserTab) {
  cards = tab.bounding_boxes(css(".customer"))
  for place, figures in tab.bounding_boxes(css(".figures")) {
    expect figures.y + figures.height <= cards[place].y + cards[place].height
  }
}

test "the longest figures and their tick fit any phone held sideways" {
  set_time_limit(5m)
  tab = open_stall(is_touch_screen: true)
  show_long_figures(tab)
  for (width, height) in sideways_phones {
    tab.resize(width, height)
    expect spilling(tab) == [] and out_of_sight(tab, width, height) == []
    expect_whole_figures(tab)
  }
}

// These are on both sides of each change of layout, and as near to square as can be.
fn upright_windows() -> List<(Int, Int)> {
  [360, 375, 390, 430, 550, 600, 752, 832, 833, 1024].flat_map(width => {
    [550, 600, 664, 752, 753, 834, 1024]
      .filter(height => height >= width)
      .map(height => (width, height))
  })
}

test "any upright window from 360 by 550 up shows all that a throw needs, and a wide enough floor" {
  set_time_limit(5m)
  tab = open_stall(is_touch_screen: each(true, false))
  show_long_figures(tab)
  settle(tab)
  for (width, height) in upright_windows() {
    tab.resize(width, height)
    tab.scroll_by(css("header"), 0.0, -5000.0)
    expect out_of_sight(tab, width, height) == [] and spilling(tab) == []
    expect tab.bounding_box(css("#stage")).width >= 280.0
    expect_whole_figures(tab)
  }
}

test "a short upright phone shows all that a throw needs, before a chain and after it" {
  set_time_limit(5m)
  (width, height) = each((360, 550), (375, 553), (360, 640), (390, 664))
  tab = open_day("Wednesday", window: (width, height), is_touch_screen: true)
  tab.set_frame_rate(10)
  take_aim(tab, 1, 450, -42)
  tab.scroll_by(css(".at-hand"), 0.0, -5000.0)
  wait(1s)
  expect out_of_sight(tab, width, height) == [] and tab.count(css(".figures, .bolt, .offer")) == 9
  expect tab.texts(css(".rise")) == ["This throw +57,000 F"]
  tab.tap("Bowl")
  settle(tab)
  take_aim(tab, 2, 400, 20)
  expect out_of_sight(tab, width, height) == [] and tab.count(css(".figures, .bolt, .offer")) == 9
  expect tab.texts(css(".rise"))[0].starts_with("This throw ")
  expect tab.texts(css(".commentary"))[0].ends_with("with a chain bonus of 10,000 F.")
}

test "a phone held either way shows the plan's total with all that a throw needs" {
  set_time_limit(5m)
  tab = open_day("Wednesday", window: (390, 800), is_touch_screen: true)
  take_aim(tab, 1, 450, -42)
  settle(tab)
  for (width, height) in sideways_phones[..] + [(390, 800)] {
    tab.resize(width, height)
    expect out_of_sight(tab, width, height) == [] and spilling(tab) == []
    expect tab.texts(css(".rise")) == ["This throw +57,000 F"]
    expect ticked(tab) == ["Mawusi", "Essi", "Ama"] and tab.texts(css(".bolt")).size == 3
  }

  take_aim(tab, 0, 400, 0)
  expect tab.texts(css(".rise")) == ["This throw sells nothing"]

  // The news of three sales takes several lines, which are above Bowl.
  bowl(tab, 1, 450, -42)
  take_aim(tab, 0, 400, 0)
  expect out_of_sight(tab, 390, 800) == []
}

test "a finger can open the pile and make offers, with the floor in view and nothing thrown" {
  set_time_limit(5m)
  (width, height) = each((844, 390), (667, 375), (390, 800))
  tab = open_day("Wednesday", window: (width, height), is_touch_screen: true)
  take_aim(tab, 1, 450, -42)
  settle(tab)
  tab.tap(css(".slot:nth-child(2) .offer"))
  expect tab.texts(css(".rise")) == ["This throw +9,600 F"]
  tab.tap("The pile")
  tab.tap(css("{pile_row(3)} .offer"))
  expect not out_of_sight(tab, width, height).has("#stage") and spilling(tab) == []
  expect on_offer(tab) == ["6 m bolt of Violet Records", "7 m strip of Scarlet Hibiscus"]
  expect tab.is_disabled("Take back the throw") and tab.value("Aim") == "-42"
}

test "a laptop shows the whole of a chain's plan under the floor" {
  tab = open_day("Wednesday", window: (1366, 680))
  take_aim(tab, 1, 450, -42)
  settle(tab)
  plan = tab.bounding_box(css(".plan"))
  expect plan.y + plan.height <= 680.0 and tab.texts(css(".plan li")).size == 3
}

// The controls keep still.

// Where the floor, the row of bolts at hand and Bowl are.
fn places(tab: BrowserTab) -> List<BoundingBox> {
  tab.bounding_boxes(css("#stage, .at-hand, .controls button"))
}

const reported_windows = [(900, 800), (390, 800), (320, 568)]

test "a chain of sales and its news move no control" {
  set_time_limit(120s)
  tab = open_day("Wednesday", window: each(reported_windows))
  tab.set_frame_rate(10)
  take_aim(tab, 1, 450, -42)
  tab.focus("Bowl")
  before = places(tab)
  tab.click("Bowl")
  take_aim(tab, 2, 50, 60)
  for sum in ["14,000 F", "33,000 F", "57,000 F"] {
    expect becomes_true(5s, () => takings(tab) == sum)
    expect places(tab) == before
  }

  settle(tab)
  expect tab.has_text(css(".commentary"), "Ama bought") and places(tab) == before
}

test "a press on Bowl that's held while a sale is paid throws the bolt" {
  set_time_limit(120s)
  tab = open_day("Wednesday", window: each(reported_windows))
  tab.set_frame_rate(10)
  let_go(tab, 1, 450, -42)
  take_aim(tab, 2, 50, 60)
  expect becomes_true(5s, () => tab.count(css(".buying")) == 1)
  tab.hover("Bowl")
  tab.pointer_down()
  expect becomes_true(5s, () => takings(tab) == "14,000 F")
  tab.pointer_up()
  settle(tab)
  open_pile(tab)
  expect takings(tab) == "57,000 F"
  expect pile_shown(tab).map(row => "{row.cut_text(" long").0}")
    == ["Lagoon Eyes 8 m", "Violet Records 6 m", "Indigo Swallows 7 m"]
}

// These are on both sides of each change of layout, and where the header is tightest.
fn places_in_every_window(tab: BrowserTab) -> List<(Int, Int, List<BoundingBox>)> {
  windows = [320, 360, 430, 559, 560, 660, 832, 833, 900, 960, 1280].flat_map(
    width => [400, 600, 800].map(height => (width, height))
  )
  windows.map(((width, height)) => {
    tab.resize(width, height)
    tab.scroll_by(css("header"), 0.0, -5000.0)
    (width, height, places(tab))
  })
}

test "the controls have one place in each window, whatever the takings, the news and the bolts" {
  set_time_limit(10m)
  tab = open_stall(is_touch_screen: each(true, false))
  at_first = places_in_every_window(tab)

  // The longest takings, with the longest total under them.
  show_long_figures(tab)
  toggle_bolt(tab, 1)
  expect places_in_every_window(tab) == at_first

  // No bolt at hand, no plan and no news.
  reopen_on_nights_last_bolt(tab)
  let_go(tab, 0, 150, 50)
  expect tab.count(css(".bolt")) == 0 and places_in_every_window(tab) == at_first
}

// A page that got shorter would scroll back by itself, and a browser may also scroll to follow a
// customer's card. It's played by keys, since a test's click scrolls to its target.
test "nothing moves the controls all day, though the pile is open and the page is scrolled down" {
  set_time_limit(10m)
  window = each((320, 568), (390, 800), (568, 320), (844, 390), (900, 520), (1280, 800))
  tab = open_day("Wednesday", window: window)
  tab.set_frame_rate(4)
  take_aim(tab, 1, 450, -42)
  open_pile(tab)
  tab.scroll_by(css(".pile .opener"), 0.0, 5000.0)
  wait(1s)
  at_first = places(tab)
  while tab.count(css(".closing")) == 0 {
    expect places(tab) == at_first
    tab.press("up")
    tab.press("left")
    while tab.count(css(".closing, .commentary:not(:empty)")) == 0 {
      expect places(tab) == at_first
      wait(1s)
    }

    if tab.count(css(".closing")) == 0 {
      expect places(tab) == at_first
      tab.press("h")
      wait(1s)
    }
  }

  expect takings(tab) != "57,000 F"
}

// The results open at their top.

fn is_within(part: BoundingBox, whole: BoundingBox) -> Bool {
  whole.y <= part.y and part.y + part.height <= whole.y + whole.height
}

test "on a phone held sideways, the results open with the stars, the heading and the choices in view" {
  set_time_limit(5m)
  tab = open_stall(is_touch_screen: true)
  bowl_all(tab, mondays_win)
  for (width, height) in [(844, 390), (667, 375), (568, 320)] {
    tab.resize(width, height)
    tab.click("Take back a throw")
    bowl(tab, 0, 350, 12)
    for _ in 0..2 {
      window = tab.bounding_box(css("dialog"))
      expect 0.0 <= window.y and window.y + window.height <= F64(height)
      for part in [css(".rating"), css("#closing-title"), css(".choices")] {
        expect is_within(tab.bounding_box(part), window)
      }

      expect tab.is_focused("On to Tuesday")
      tab.press("escape")
      tab.click("See the results")
      wait(1s)
    }
  }
}

test "results that are too long for the window open at their top too" {
  set_time_limit(120s)
  tab = open_stall(is_touch_screen: true)
  tab.resize(568, 320)
  reopen_after(tab, :saturday, solution(:saturday)[..12])
  bowl_all(tab, solution(:saturday)[12..])
  expect tab.bounding_box(css(".closing")).height > tab.bounding_box(css("dialog")).height
  expect is_within(tab.bounding_box(css(".rating")), tab.bounding_box(css("dialog")))
}

// The day's name fits its picker.

// The picker's arrow is drawn in this many pixels at its right.
const arrow_room = 21.0

fn expect_days_name_to_fit(tab: BrowserTab) {
  windows = [
    (320, 568), (360, 550), (360, 640), (375, 800), (559, 400), (560, 320), (833, 600), (993, 800),
  ]
  for (width, height) in windows {
    tab.resize(width, height)
    picker = tab.bounding_box(css(".day-picker"))
    name = tab.bounding_box(css(".day-picker .chosen"))
    expect picker.x < name.x and name.x + name.width < picker.x + picker.width - arrow_room
    expect picker.x + picker.width <= tab.bounding_box(css(".money")).x
    expect not tab.overflows_horizontally(css("header, .day-picker"))
    if width >= 360 {
      expect not tab.overflows_horizontally(css(".day-picker .chosen"))
    }
  }
}

test "each day's name is clear of the picker's arrow, and whole from 360 pixels wide up" {
  set_time_limit(5m)
  tab = open_stall(is_touch_screen: each(true, false))
  for day in Day.all {
    go_to(tab, day.title)
    expect tab.texts(css(".day-picker .chosen")) == [day.title]
    expect_days_name_to_fit(tab)
  }
}

test "a day's name fits beside the longest takings too" {
  set_time_limit(5m)
  (day, sum) = each((Day.friday, "136,000 F"), (Day.wednesday, "122,000 F"))
  tab = open_stall(is_touch_screen: true)
  reopen_after(tab, day, solution(day)[..6])
  bowl_all(tab, solution(day)[6..7])
  expect takings(tab) == sum
  expect_days_name_to_fit(tab)
}

// Icons have room.

// The least room between the icon of a bolt's Offer button and that button's edges.
fn room_round_icons(tab: BrowserTab) -> F64 {
  buttons = tab.bounding_boxes(css(".slot .offer"))
  var gaps = List<F64>()
  for slot, icon in tab.bounding_boxes(css(".slot .offer svg")) {
    button = buttons[slot]
    gaps += [icon.x - button.x, button.x + button.width - icon.x - icon.width, icon.y - button.y]
  }

  gaps.min() else panic("there are bolts at hand")
}

test "the icon of a bolt's Offer button is clear of its edges on a sideways phone" {
  tab = open_day("Wednesday", window: (844, 390), is_touch_screen: true)
  expect room_round_icons(tab) >= 4.0
}

test "a bolt's Offer icon has room at any width, whether or not the bolt is on offer" {
  set_time_limit(5m)
  tab = open_stall(is_touch_screen: true)
  toggle_bolt(tab, 0)
  for width in 320..=1000 by 20 {
    for height in [390, 1000] {
      tab.resize(width, height)
      expect room_round_icons(tab) >= 4.0
    }
  }
}

test "the icon of a row's button is clear of its edges, whether or not the strip is on offer" {
  set_time_limit(120s)
  tab = open_day("Wednesday")
  open_pile(tab)
  toggle_strip(tab, 1)
  for (width, height) in [(1366, 680), (390, 800), (360, 740), (320, 740), (667, 375), (568, 320)] {
    tab.resize(width, height)
    for row in [1, 2] {
      button = tab.bounding_box(css("{pile_row(row)} .offer"))
      icon = tab.bounding_box(css("{pile_row(row)} .offer svg"))
      expect icon.x - button.x >= 5.0 and icon.y - button.y >= 4.0
    }
  }
}
