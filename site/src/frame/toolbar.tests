import test_tabs { css, wait }
import ../playing { bowl, day_shown, open_day, open_stall, settle, strips, take_aim, takings }
import ../rules/days { Day }
import ../rules/solutions { mondays_win }

with test_tabs

test "a throw can be taken back while it rolls, while it's being sold, or afterward" {
  tab = open_stall()
  take_aim(tab, 1, 250, 0)
  before = tab.screen()
  tab.click("Bowl")
  wait(each(300ms, 1s, 1900ms, 4s))
  tab.click("Take back the throw")
  tab.click(css("h1"))
  settle(tab)
  expect tab.screen() == before and strips(tab, "width") == ["600", "600"]
  expect tab.is_disabled("Take back the throw")
}

test "every throw of a day can be taken back, from the last to the first" {
  tab = open_stall()
  var screens = List<Text>()
  for (slot, stand, angle) in mondays_win[..3] {
    take_aim(tab, slot, stand, angle)
    screens.push(tab.texts(css(".takings, main")).join("\n"))
    bowl(tab, slot, stand, angle)
  }

  for screen in reverse screens {
    tab.click("Take back the throw")
    expect tab.texts(css(".takings, main")).join("\n") == screen
  }
}

test "starting over brings back the morning's floor, and the day can be played again" {
  tab = open_stall()
  bowl(tab, 0, 400, 0)
  bowl(tab, 0, 715, 0)
  tab.click("Start the day over")
  tab.click("Start over")
  expect takings(tab) == "0 F" and strips(tab, "width") == ["600", "600"]
  expect tab.is_disabled("Take back the throw")
  bowl(tab, 0, 400, 0)
  expect takings(tab) == "12,000 F"
}

test "starting any day over brings back what it began with, and so a night keeps its deal" {
  set_time_limit(120s)
  tab = open_day(each(Day.all).title)
  morning = day_shown(tab)
  bowl(tab, 1, 300, 20)
  expect day_shown(tab) != morning
  tab.click("Start the day over")
  tab.click("Start over")
  expect day_shown(tab) == morning
}
