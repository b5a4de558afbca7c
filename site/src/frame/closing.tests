import test_tabs { BrowserTab, css, wait }
import ../playing { bowl, bowl_all, go_to, open_day, open_stall, settle, take_aim }
import ../rules/solutions { mondays_win, solution }

with test_tabs

// Makes one sale, and then wastes the other six bolts on a basket.
fn lose_monday(tab: BrowserTab) {
  bowl(tab, 0, 400, 0)
  for _ in 0..6 { bowl(tab, 0, 715, 0) }
}

test "a day that's won is added up, and leads on to the next" {
  tab = open_stall()
  bowl_all(tab, mondays_win)

  // Strips of 6, 6, 7 and 6 m were sold, two of them on one throw, and two bolts are left.
  expect tab.texts(css(".closing dd"))
    == ["50,000 F", "5,000 F", "10,000 F", "65,000 F", "65,000 F"]
  expect tab.name_of(css(".rating .stars")) == "3 of 3 stars"
  expect tab.is_visible("You served 4 of 4 customers") and tab.count(css(".buyers svg")) == 4
  tab.click("On to Tuesday")
  expect tab.texts(css(".takings")) == ["Takings 0 F of 108,000 F"]
}

test "a day ends when the bolts run out, and its last throw can be taken back" {
  tab = open_stall()
  lose_monday(tab)
  expect tab.is_visible("You served 1 of 4 customers")
  expect tab.name_of(css(".rating .stars")) == "0 of 3 stars"
  tab.press("escape")
  expect tab.count(css(".closing")) == 0 and tab.is_disabled("Bowl")
  tab.click("See the results")
  tab.click("Take back a throw")
  expect tab.texts(css(".bolt")) == ["5 m"] and tab.is_enabled("Bowl")
}

test "the best result outlasts a reload and a worse day" {
  tab = open_stall()
  bowl_all(tab, mondays_win)
  tab.reload()
  expect tab.texts(css(".day-picker")) == ["Tuesday"]
  go_to(tab, "Monday")
  lose_monday(tab)
  expect tab.texts(css(".closing dd")) == ["12,000 F", "0 F", "0 F", "12,000 F", "65,000 F"]
  tab.click("Play again")
  tab.click(css(".day-picker"))
  expect tab.name_of(css("[role=option]:nth-child(1) .stars")) == "3 of 3 stars"
  expect tab.count(css("[role=option] .earned")) == 3
}

test "a better result replaces the one that's saved, and leaves the other days' alone" {
  tab = open_stall()
  by_day = `{"monday":{"stars":1,"takings":24000},"friday":{"stars":2,"takings":1}}`
  tab.store(:local, "wax-prints.records", `{"by_day":` + by_day + `}`)
  bowl_all(tab, mondays_win)
  expect tab.texts(css(".closing dd.muted")) == ["65,000 F"]
  tab.click("Play again")
  tab.click(css(".day-picker"))
  expect tab.count(css("[role=option] .earned")) == 3 + 2
}

test "a spare bolt can't be thrown once everybody is served" {
  tab = open_stall()
  bowl_all(tab, mondays_win)
  tab.press("escape")
  tab.press_in(css("#stage"), "up")
  expect tab.texts(css(".bolt")) == ["6 m", "5 m"]
}

test "a win is kept though the player looks at another tab while the last bolt rolls" {
  tab = open_stall()
  bowl_all(tab, mondays_win[..4])
  take_aim(tab, 0, 350, 12)
  tab.click("Bowl")
  tab.hide()
  wait(10m)
  tab.reload()
  expect tab.texts(css(".day-picker")) == ["Tuesday"]
}

test "the result that's saved is for the bolt that was thrown, though it wasn't the first at hand" {
  set_time_limit(120s)
  tab = open_day("Wednesday")
  bowl_all(tab, solution(:wednesday)[..6])
  take_aim(tab, 1, 750, -54)
  tab.click("Bowl")
  wait(300ms)
  tab.reload()
  expect tab.texts(css(".day-picker")) == ["Monday"]
  expect tab.stored(:local, "wax-prints.records")
    == `{"by_day":{"wednesday":{"stars":3,"takings":122000}}}`
}

test "however a day ends, its result is saved as the last bolt is thrown, and no sooner" {
  set_time_limit(120s)

  // These throws win Monday, and run out of bolts on the other two.
  tab = open_day(each("Monday", "Wednesday", "Night market"))
  var throws = 0
  while tab.count(css(".closing")) == 0 {
    expect tab.stored(:local, "wax-prints.records") is none
    (slot, stand, angle) = mondays_win[throws % 5]
    take_aim(tab, min(slot, tab.count(css(".bolt")) - 1), stand, angle)
    tab.click("Bowl")
    saved_at_once = tab.stored(:local, "wax-prints.records")
    settle(tab)
    expect tab.stored(:local, "wax-prints.records") == saved_at_once
    throws += 1
  }

  [_, _, _, total, best] = tab.texts(css(".closing dd")) else panic("there's a best result")
  expect best == total
}

test "the page opens on the first day that has fewer than two stars" {
  tab = open_stall()
  by_day = `{"monday":{"stars":2,"takings":1},"tuesday":{"stars":1,"takings":1}}`
  tab.store(:local, "wax-prints.records", `{"by_day":` + by_day + `}`)
  tab.reload()
  expect tab.texts(css(".day-picker")) == ["Tuesday"]
}

test "records that can't be read are ignored" {
  tab = open_stall()
  tab.store(:local, "wax-prints.records", "[nonsense")
  tab.reload()
  expect tab.texts(css(".day-picker")) == ["Monday"]
}
