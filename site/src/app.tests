import test_tabs { BrowserTab, css, open_tab }
import ./playing { bowl, go_to, open_stall, take_aim }

with test_tabs

test "the page opens on Monday's floor" {
  tab = open_tab("/")
  expect tab.title() == "Unroll the Wax Prints"
  expect tab.count(css(".strip")) == 2 and tab.count(css(".basket")) == 2
}

test "it fits a phone, a tablet and a laptop" {
  (width, height) = each((360, 740), (820, 1180), (1366, 680))
  tab = open_stall()
  tab.resize(width, height)
  go_to(tab, "Saturday")
  expect not tab.overflows_horizontally(css("html"))

  // The pointer is only read correctly while the drawing fills its element.
  stage = tab.bounding_box(css("#stage"))
  expect (stage.height - stage.width * 702.0 / 836.0).abs() < 1.0
  bolt = tab.bounding_box(css(".bolt:first-child"))
  expect max(stage.y + stage.height, bolt.y + bolt.height) <= F64(height)
}

// Brings the takings to six digits, and gives a customer figures as long as they can be.
fn show_long_figures(tab: BrowserTab) {
  go_to(tab, "Friday")
  throws = [
    (0, 350, 48), (1, 350, 48), (2, 350, -42), (0, 250, -30), (2, 150, 42), (2, 350, -42),
    (2, 350, 48),
  ]
  for (slot, stand, angle) in throws { bowl(tab, slot, stand, angle) }

  take_aim(tab, 0, 250, 48)
  expect tab.texts(css(".takings b, .figures"))[..2] == ["136,000 F", "11.8 of 14 m² → 14.2 ✓"]
}

test "the longest figures push nothing out of its box, at any width from 320 pixels up" {
  set_time_limit(5m)
  tab = open_stall()
  show_long_figures(tab)

  // The layout changes between 832 and 833.
  for width in [320, 340, 360, 390, 430, 832, 833, 1366] {
    tab.resize(width, 740)
    boxes = ["html", "header", "main", "section", ".customer", ".figures", ".commentary"]
    expect boxes.filter(box => tab.overflows_horizontally(css(box))) == []
  }
}

test "nothing that's pressed at random breaks it" {
  set_time_limit(120s)
  tab = open_stall()
  tab.set_frame_rate(4)
  tab.run_random_steps(80)
}

test "on a phone held sideways, the floor and Bowl show together" {
  (width, height) = each((844, 390), (667, 375))
  tab = open_stall()
  tab.resize(width, height)
  (stage, button) = (tab.bounding_box(css("#stage")), tab.bounding_box("Bowl"))
  expect max(stage.y + stage.height, button.y + button.height) <= F64(height)
}
