import test_tabs { BrowserTab, css, open_tab, wait }
import ./playing { bowl, settle, strips, take_aim }

with test_tabs

fn width_of(tab: BrowserTab, selector: Str) -> F64 {
  tab.attribute(css(selector), "width")?.to_float() else panic("{selector} has no width")
}

test "a rolling bolt thins, and its customer counts only what has unrolled so far" {
  tab = open_tab("/")
  take_aim(tab, 1, 400, 0)
  tab.click("Bowl")
  wait(200ms)
  thickness = width_of(tab, ".strip .roll rect")
  expect 70.0 < width_of(tab, ".strip:nth-child(3) .cloth") < 100.0
  expect tab.texts(css(".seen b"))[1].starts_with("5.")
  wait(300ms)
  expect width_of(tab, ".strip .roll rect") < thickness
}

test "a roll is left at a basket, but not where the cloth ran out" {
  tab = open_tab("/")
  expect tab.count(css(".strip .roll")) == 0
  bowl(tab, 0, 715, 0)
  expect tab.count(css(".strip .roll")) == 1
}

test "a second press while the bolt rolls throws nothing" {
  tab = open_tab("/")
  take_aim(tab, 0, 715, 0)
  tab.double_click("Bowl")
  settle(tab)
  expect strips(tab, "width") == ["600", "600", "180"]
}
