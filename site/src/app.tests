import test_tabs { css, open_tab }
import ./playing { go_to, open_stall }

with test_tabs

test "the page opens on Monday's floor" {
  tab = open_tab("/")
  expect tab.title() == "Unroll the Wax Prints"
  expect tab.count(css(".strip")) == 2 and tab.count(css(".basket")) == 2
}

test "it fits a phone, a tablet and a laptop" {
  (width, height) = each((360, 740), (820, 1180), (1366, 680))
  tab = open_stall()
  tab.resize(width, height)
  go_to(tab, "Saturday")
  expect not tab.overflows_horizontally(css("html"))

  // The pointer is only read correctly while the drawing fills its element.
  stage = tab.bounding_box(css("#stage"))
  expect (stage.height - stage.width * 702.0 / 836.0).abs() < 1.0
  bolt = tab.bounding_box(css(".bolt:first-child"))
  expect max(stage.y + stage.height, bolt.y + bolt.height) <= F64(height)
}

test "nothing that's pressed at random breaks it" {
  set_time_limit(120s)
  tab = open_stall()
  tab.set_frame_rate(4)
  tab.run_random_steps(80)
}
