import test_tabs { css, open_tab }
import ./playing { open_stall }

with test_tabs

test "the page opens on Monday's floor" {
  tab = open_tab("/")
  expect tab.title() == "Unroll the Wax Prints"
  expect tab.count(css(".strip")) == 2 and tab.count(css(".basket")) == 2
}

test "nothing that's pressed at random breaks it" {
  set_time_limit(120s)
  tab = open_stall()
  tab.set_frame_rate(4)
  tab.run_random_steps(80)
}
