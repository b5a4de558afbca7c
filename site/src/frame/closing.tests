import test_tabs { css }
import ../playing { bowl, bowl_all, lose_monday, open_stall, reopen_on_nights_last_bolt }
import ../rules/solutions { mondays_win }

with test_tabs

test "a day that's won is added up, and leads on to the next" {
  tab = open_stall()
  bowl_all(tab, mondays_win)

  // Strips of 6, 6, 7 and 6 m were sold, two of them on one throw, and two bolts are left.
  expect tab.texts(css(".closing dd"))
    == ["50,000 F", "5,000 F", "10,000 F", "65,000 F", "65,000 F"]
  expect tab.name_of(css(".rating .stars")) == "3 of 3 stars"
  expect tab.is_visible("You served 4 of 4 customers") and tab.count(css(".buyers svg")) == 4
  tab.click("On to Tuesday")
  expect tab.texts(css(".takings")) == ["Takings 0 F of 108,000 F"]
}

test "a day ends when the bolts run out, and its last throw can be taken back" {
  tab = open_stall()
  lose_monday(tab)
  expect tab.is_visible("You served 1 of 4 customers")
  expect tab.name_of(css(".rating .stars")) == "0 of 3 stars"
  tab.press("escape")
  expect tab.count(css(".closing")) == 0 and tab.is_disabled("Bowl")
  tab.click("See the results")
  tab.click("Take back a throw")
  expect tab.texts(css(".bolt")) == ["5 m"] and tab.is_enabled("Bowl")
}

test "a spare bolt can't be thrown once everybody is served" {
  tab = open_stall()
  bowl_all(tab, mondays_win)
  tab.press("escape")
  tab.press_in(css("#stage"), "up")
  expect tab.texts(css(".bolt")) == ["6 m", "5 m"]
}

test "one star comes with how to earn the second, and the focus on Play again" {
  set_time_limit(120s)
  tab = open_stall()
  bowl_all(tab, mondays_win[..2] + [(0, 715, 0); 5])
  expect tab.name_of(css(".rating .stars")) == "1 of 3 stars"
  expect tab.texts(css(".remark, .closing dd.total"))
    == ["Serve them all to earn a second star.", "29,000 F"]
  expect tab.is_focused("Play again")
}

test "two stars come with the target for the third, and the focus on the next day" {
  set_time_limit(120s)
  tab = open_stall()
  bowl_all(tab, mondays_win[..4] + [(1, 715, 0), (1, 715, 0), (0, 350, 12)])
  expect tab.name_of(css(".rating .stars")) == "2 of 3 stars"
  expect tab.texts(css(".remark, .closing dd.total"))
    == ["Take 60,000 F to earn the third star.", "55,000 F"]
  expect tab.is_focused("On to Tuesday")
}

test "a night has no stars and no next day, and the list of days shows its takings" {
  set_time_limit(120s)
  tab = open_stall()
  reopen_on_nights_last_bolt(tab)
  bowl(tab, 0, 150, 50)
  expect tab.has_text(css(".commentary"), "bought 7.1 m")
  bowl_all(tab, [(0, 50, -80); 2])
  expect tab.texts(css(".closing :is(h2, dd.total)"))
    == ["You served 1 customer tonight", "14,200 F"]
  expect tab.count(css(".closing .stars")) == 0
  expect tab.texts(css(".choices button")) == ["Take back a throw", "Play again"]
  tab.press("escape")
  tab.click(css(".day-picker"))
  expect tab.texts(css("[role=option]:last-child :is(.title, small)"))
    == ["Night market", "14,200 F"]
}
