import test_tabs { css, wait }
import ../playing { bowl, bowl_all, go_to, let_go, open_day, open_stall, settle, takings }
import ../rules/solutions { mondays_win }

with test_tabs

test "another day brings its own floor, prints and target" {
  tab = open_day("Thursday")
  expect tab.count(css(".basket")) == 6 and tab.count(css(".strip")) == 0
  expect tab.texts(css(".customer small")) == ["Emerald Swallows", "Violet Fish", "Scarlet Cowries"]
  expect tab.texts(css(".takings")) == ["Takings 0 F of 100,000 F"]
}

test "a day that's under way isn't lost by accident" {
  tab = open_stall()
  bowl(tab, 0, 400, 0)
  go_to(tab, "Monday")
  go_to(tab, "Tuesday")
  tab.click("Keep playing")
  expect tab.texts(css(".takings")) == ["Takings 12,000 F of 60,000 F"]
}

test "a throw doesn't follow the player into another day" {
  tab = open_stall()
  tab.click("Bowl")
  go_to(tab, "Tuesday")
  tab.click("Go to Tuesday")
  settle(tab)
  expect tab.count(css(".strip")) == 0 and takings(tab) == "0 F"
}

test "the night market is dealt afresh on each visit" {
  tab = open_day("Night market")
  first_night = tab.screen()
  go_to(tab, "Monday")
  go_to(tab, "Night market")
  expect tab.screen() != first_night and tab.texts(css(".takings")) == ["Takings 0 F"]
}

test "the browser asks before a reload loses a day that couldn't be saved" {
  tab = open_stall()
  bowl(tab, 0, 400, 0)
  tab.set_storage_full(true)
  bowl(tab, 0, 715, 0)
  tab.reload()
  expect tab.browser_messages() == ["Leave site?"]

  // It doesn't reopen after the first throw, which would give back the second bolt.
  expect takings(tab) == "0 F" and tab.is_disabled("Take back the throw")
}

test "once there's room again, the next throw saves the whole day, and the browser doesn't ask" {
  tab = open_stall()
  tab.set_storage_full(true)
  bowl(tab, 0, 400, 0)
  tab.set_storage_full(false)
  bowl(tab, 0, 715, 0)
  left = tab.screen()
  tab.reload()
  expect tab.browser_messages() == [] and tab.screen() == left
}

type Progress = untouched | rolling | under_way | taken_back | closed
type WayOut = another_day | start_over | reload | reload_unsaved

test "every way out of a day asks first, just when there are throws or a result to lose" {
  set_time_limit(5m)
  progress = each(Progress.all)
  way_out = each(WayOut.all)
  tab = open_stall()
  tab.set_storage_full(way_out == :reload_unsaved)
  match progress {
    :untouched => {}
    :rolling => tab.click("Bowl")
    :under_way | :taken_back => bowl(tab, 0, 715, 0)
    :closed => for _ in 0..7 { bowl(tab, 0, 715, 0) }
  }

  if progress == :taken_back { tab.press("z") }
  if progress == :closed { tab.press("escape") }
  match way_out {
    :another_day => go_to(tab, "Tuesday")
    :start_over => if tab.is_enabled("Start the day over") { tab.click("Start the day over") }
    :reload | :reload_unsaved => tab.reload()
  }

  was_asked = tab.is_visible("Pack up the stall?") or tab.browser_messages() == ["Leave site?"]
  has_throws_to_lose = way_out != :reload and progress is :rolling | :under_way
  has_result_to_lose = way_out == :reload_unsaved and progress == :closed
  expect was_asked == (has_throws_to_lose or has_result_to_lose)
}

test "the question outlasts the day that it's about, and Keep playing leaves the stall closed" {
  set_time_limit(120s)
  tab = open_stall()
  bowl_all(tab, mondays_win[..4])
  let_go(tab, 0, 350, 12)
  wait(600ms)
  tab.click("Start the day over")
  settle(tab)
  expect tab.is_visible("You served 4 of 4 customers")
  tab.press("escape")
  expect tab.count(css(".closing")) == 0 and tab.is_visible("Pack up the stall?")
  tab.click("Keep playing")
  expect tab.count(css("dialog")) == 0 and tab.is_visible("See the results")
  expect takings(tab) == "65,000 F"
}
