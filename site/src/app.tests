import test_tabs { css, open_tab }
import ./playing { open_stall, settle, takings }

with test_tabs

test "the page opens on Monday's floor" {
  tab = open_tab("/")
  expect tab.title() == "Unroll the Wax Prints"
  expect tab.count(css(".strip")) == 2 and tab.count(css(".basket")) == 2
}

test "the first throw goes as README.md shows it" {
  tab = open_stall()
  expect tab.texts(css(".customer:first-child :is(h3, .seen)"))
    == ["Ama Saffron Diamonds", "0 of 4 m²"]
  expect tab.name_of(css(".bolt[aria-pressed=true]")) == "Saffron Diamonds, 6 m"
  tab.click("Bowl")
  settle(tab)
  expect takings(tab) == "12,000 F"
  expect tab.texts(css(".commentary")) == ["Ama bought 6 m for 12,000 F."]
}

test "nothing that's pressed at random breaks it" {
  set_time_limit(120s)
  tab = open_stall()
  tab.set_frame_rate(4)
  tab.run_random_steps(80)
}
