import test_tabs { css }
import ../playing { bowl_all, lose_monday, open_stall }
import ../rules/solutions { mondays_win }

with test_tabs

test "a day that's won is added up, and leads on to the next" {
  tab = open_stall()
  bowl_all(tab, mondays_win)

  // Strips of 6, 6, 7 and 6 m were sold, two of them on one throw, and two bolts are left.
  expect tab.texts(css(".closing dd"))
    == ["50,000 F", "5,000 F", "10,000 F", "65,000 F", "65,000 F"]
  expect tab.name_of(css(".rating .stars")) == "3 of 3 stars"
  expect tab.is_visible("You served 4 of 4 customers") and tab.count(css(".buyers svg")) == 4
  tab.click("On to Tuesday")
  expect tab.texts(css(".takings")) == ["Takings 0 F of 108,000 F"]
}

test "a day ends when the bolts run out, and its last throw can be taken back" {
  tab = open_stall()
  lose_monday(tab)
  expect tab.is_visible("You served 1 of 4 customers")
  expect tab.name_of(css(".rating .stars")) == "0 of 3 stars"
  tab.press("escape")
  expect tab.count(css(".closing")) == 0 and tab.is_disabled("Bowl")
  tab.click("See the results")
  tab.click("Take back a throw")
  expect tab.texts(css(".bolt")) == ["5 m"] and tab.is_enabled("Bowl")
}

test "a spare bolt can't be thrown once everybody is served" {
  tab = open_stall()
  bowl_all(tab, mondays_win)
  tab.press("escape")
  tab.press_in(css("#stage"), "up")
  expect tab.texts(css(".bolt")) == ["6 m", "5 m"]
}
