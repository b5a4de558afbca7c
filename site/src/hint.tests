import test_tabs { css, wait }
import ./playing { on_offer, open_day, open_stall, plan_shown, settle, toggle_bolt }

with test_tabs

test "following Nana Benz serves everybody on Monday" {
  set_time_limit(120s)
  tab = open_stall()
  while tab.count(css(".closing")) == 0 {
    tab.click("Ask Nana Benz")
    wait(1s)
    expect tab.count(css(".suggestion")) == 1
    tab.click("Bowl")
    expect tab.count(css(".suggestion")) == 0
    settle(tab)
  }

  expect tab.is_visible("You served 4 of 4 customers")
}

test "advice that would arrive after a throw is dropped" {
  tab = open_stall()
  tab.click("Ask Nana Benz")
  tab.click("Bowl")
  settle(tab)
  expect tab.count(css(".suggestion")) == 0 and tab.value("Walk") == "400"
}

test "a pointer that's near her arrow takes her exact aim" {
  tab = open_stall()
  tab.click("Ask Nana Benz")
  wait(1s)
  angle = tab.value("Aim")
  suggested = Aim(tab.value("Walk").to_float() else 0.0, angle.to_float() else 0.0)
  for (error, is_attracted) in [(10.0, false), (3.0, true)] {
    target = suggested.start() + Aim(suggested.stand, suggested.angle + error).heading() * 150.0
    tab.point_at(css("#stage"), target.x, target.y)
    expect (tab.value("Aim") == angle) == is_attracted
  }
}

test "advice is dropped when an offer changes, even if it's still on its way" {
  tab = open_stall()
  tab.click("Ask Nana Benz")
  if each(true, false) { wait(1s) }
  toggle_bolt(tab, 0)
  wait(1s)
  expect tab.count(css(".suggestion")) == 0 and not tab.has_text(css(".commentary"), "Nana Benz")
}

test "she advises for the offers as they stand, and leaves them alone" {
  set_time_limit(120s)
  tab = open_day("Wednesday")
  tab.click("Ask Nana Benz")
  wait(1s)
  expect plan_shown(tab).last() == "Total 57,000 F"
  first_advice = (tab.value("Walk"), tab.value("Aim"), tab.texts(css(".commentary")))

  // With this bolt on offer, that throw would sell only its own strip.
  toggle_bolt(tab, 1)
  expect plan_shown(tab).last() == "Total 9,600 F"
  tab.click("Ask Nana Benz")
  wait(1s)
  expect (tab.value("Walk"), tab.value("Aim"), tab.texts(css(".commentary"))) != first_advice
  expect plan_shown(tab) == ["1 Essi 7 m for 14,000 F", "Total 14,000 F"]
  expect on_offer(tab) == ["6 m bolt of Violet Records"]
}
