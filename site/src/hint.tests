import test_tabs { css, wait }
import ./playing { open_stall, settle }

with test_tabs

test "following Nana Benz serves everybody on Monday" {
  set_time_limit(120s)
  tab = open_stall()
  while tab.count(css(".closing")) == 0 {
    tab.click("Ask Nana Benz")
    wait(1s)
    expect tab.count(css(".suggestion")) == 1
    tab.click("Bowl")
    expect tab.count(css(".suggestion")) == 0
    settle(tab)
  }

  expect tab.is_visible("You served 4 of 4 customers")
}

test "advice that would arrive after a throw is dropped" {
  tab = open_stall()
  tab.click("Ask Nana Benz")
  tab.click("Bowl")
  settle(tab)
  expect tab.count(css(".suggestion")) == 0 and tab.value("Walk") == "400"
}

test "a pointer that's near her arrow takes her exact aim" {
  tab = open_stall()
  tab.click("Ask Nana Benz")
  wait(1s)
  angle = tab.value("Aim")
  suggested = Aim(tab.value("Walk").to_float() else 0.0, angle.to_float() else 0.0)
  for (error, is_attracted) in [(10.0, false), (3.0, true)] {
    target = suggested.start() + Aim(suggested.stand, suggested.angle + error).heading() * 150.0
    tab.point_at(css("#stage"), target.x, target.y)
    expect (tab.value("Aim") == angle) == is_attracted
  }
}
