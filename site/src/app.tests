import test_tabs { BrowserTab, css, open_tab }
import ./playing {
  bowl, on_offer, open_day, open_stall, out_of_sight, pile_row, settle, show_long_figures, take_aim,
  ticked,
}

with test_tabs

test "the page opens on Monday's floor" {
  tab = open_tab("/")
  expect tab.title() == "Unroll the Wax Prints"
  expect tab.count(css(".strip")) == 2 and tab.count(css(".basket")) == 2
}

test "it fits a phone, a tablet and a laptop" {
  (width, height) = each((360, 740), (820, 1180), (1366, 680))
  tab = open_day("Saturday", window: (width, height))
  expect not tab.overflows_horizontally(css("html"))

  // The pointer is only read correctly while the drawing fills its element.
  stage = tab.bounding_box(css("#stage"))
  expect (stage.height - stage.width * 702.0 / 836.0).abs() < 1.0
  bolt = tab.bounding_box(css(".slot:first-child .bolt"))
  expect max(stage.y + stage.height, bolt.y + bolt.height) <= F64(height)
}

fn spilling(tab: BrowserTab) -> List<Text> {
  boxes: List<Text> = [
    "html", "header", "main", ".at-stall", ".at-hand", ".queue", ".controls", ".pile", ".customer",
    ".figures", ".commentary", ".slot", ".offer", ".plan",
  ]
  boxes.filter(box => tab.overflows_horizontally(css(box)))
}

test "the longest figures push nothing out of its box, at any width from 320 pixels up" {
  set_time_limit(5m)
  tab = open_stall()
  show_long_figures(tab)

  // The layout changes between 832 and 833.
  for width in [320, 340, 360, 390, 430, 832, 833, 1366] {
    tab.resize(width, 740)
    expect spilling(tab) == []
  }
}

// Two common phones, a small and a large one, and two whose browser's bars take some of the height.
const sideways_phones = [(844, 390), (667, 375), (568, 320), (932, 430), (667, 331), (915, 320)]

test "any phone held sideways shows all that a throw needs, and aims where it's pressed" {
  set_time_limit(5m)
  tab = open_day(each("Saturday", "Night market"), is_touch_screen: each(true, false))
  for (width, height) in sideways_phones {
    tab.resize(width, height)
    settle(tab)
    expect out_of_sight(tab, width, height) == []
    expect tab.texts(css(".figures")).size == 3 and tab.texts(css(".bolt")).size == 3
    expect tab.bounding_box(css("#stage")).width >= 300.0

    // She stands at (400, 550), so these are 45° to her left and to her right.
    tab.finger_down(css("#stage"), 100.0, 250.0)
    expect tab.value("Aim") == "-45"
    tab.finger_move(css("#stage"), 750.0, 200.0)
    expect tab.value("Aim") == "45"
    tab.finger_up()
    settle(tab)
    expect out_of_sight(tab, width, height) == [] and tab.is_enabled("Take back the throw")
    expect tab.texts(css(".figures")).size == 3 and tab.texts(css(".bolt")).size == 3
    tab.press("z")
  }
}

// A card cuts off whatever falls below it.
fn expect_whole_figures(tab: BrowserTab) {
  cards = tab.bounding_boxes(css(".customer"))
  for place, figures in tab.bounding_boxes(css(".figures")) {
    expect figures.y + figures.height <= cards[place].y + cards[place].height
  }
}

test "the longest figures and their tick fit any phone held sideways" {
  set_time_limit(5m)
  tab = open_stall(is_touch_screen: true)
  show_long_figures(tab)
  for (width, height) in sideways_phones {
    tab.resize(width, height)
    expect spilling(tab) == [] and out_of_sight(tab, width, height) == []
    expect_whole_figures(tab)
  }
}

// These are on both sides of each change of layout, and as near to square as can be.
fn upright_windows() -> List<(Int, Int)> {
  [360, 375, 390, 430, 550, 600, 752, 832, 833, 1024].flat_map(width => {
    [550, 600, 664, 752, 753, 834, 1024]
      .filter(height => height >= width)
      .map(height => (width, height))
  })
}

test "any upright window from 360 by 550 up shows all that a throw needs, and a wide enough floor" {
  set_time_limit(5m)
  tab = open_stall(is_touch_screen: each(true, false))
  show_long_figures(tab)
  settle(tab)
  for (width, height) in upright_windows() {
    tab.resize(width, height)
    tab.scroll_by(css("header"), 0.0, -5000.0)
    expect out_of_sight(tab, width, height) == [] and spilling(tab) == []
    expect tab.bounding_box(css("#stage")).width >= 280.0
    expect_whole_figures(tab)
  }
}

test "a phone held either way shows the plan's total with all that a throw needs" {
  set_time_limit(5m)
  tab = open_day("Wednesday", window: (390, 800), is_touch_screen: true)
  take_aim(tab, 1, 450, -42)
  settle(tab)
  for (width, height) in sideways_phones[..] + [(390, 800)] {
    tab.resize(width, height)
    expect out_of_sight(tab, width, height) == [] and spilling(tab) == []
    expect tab.texts(css(".rise")) == ["This throw +57,000 F"]
    expect ticked(tab) == ["Mawusi", "Essi", "Ama"] and tab.texts(css(".bolt")).size == 3
  }

  take_aim(tab, 0, 400, 0)
  expect tab.texts(css(".rise")) == ["This throw sells nothing"]

  // The news of three sales takes several lines, which are above Bowl.
  bowl(tab, 1, 450, -42)
  take_aim(tab, 0, 400, 0)
  expect out_of_sight(tab, 390, 800) == []
}

test "a finger can open the pile and make offers, with the floor in view and nothing thrown" {
  set_time_limit(5m)
  (width, height) = each((844, 390), (667, 375), (390, 800))
  tab = open_day("Wednesday", window: (width, height), is_touch_screen: true)
  take_aim(tab, 1, 450, -42)
  settle(tab)
  tab.tap(css(".slot:nth-child(2) .offer"))
  expect tab.texts(css(".rise")) == ["This throw +9,600 F"]
  tab.tap("The pile")
  tab.tap(css("{pile_row(3)} .offer"))
  expect not out_of_sight(tab, width, height).has("#stage") and spilling(tab) == []
  expect on_offer(tab) == ["6 m bolt of Violet Records", "7 m strip of Scarlet Hibiscus"]
  expect tab.is_disabled("Take back the throw") and tab.value("Aim") == "-42"
}

test "a laptop shows the whole of a chain's plan under the floor" {
  tab = open_day("Wednesday", window: (1366, 680))
  take_aim(tab, 1, 450, -42)
  settle(tab)
  plan = tab.bounding_box(css(".plan"))
  expect plan.y + plan.height <= 680.0 and tab.texts(css(".plan li")).size == 3
}

test "nothing that's pressed at random breaks it" {
  set_time_limit(120s)
  tab = open_stall()
  tab.set_frame_rate(4)
  tab.run_random_steps(80)
}
