import test_tabs { BrowserTab, becomes_true, css, wait }
import ./playing { bowl, open_stall, settle, strips, take_aim, takings }

with test_tabs

fn width_of(tab: BrowserTab, selector: Str) -> F64 {
  tab.attribute(css(selector), "width")?.to_float() else panic("{selector} has no width")
}

test "a rolling bolt thins, and its customer counts only what has unrolled so far" {
  tab = open_stall()
  take_aim(tab, 1, 400, 0)
  tab.click("Bowl")
  wait(200ms)
  thickness = width_of(tab, ".strip .roll rect")
  expect 70.0 < width_of(tab, ".strip:nth-child(3) .cloth") < 100.0
  expect tab.texts(css(".seen b"))[1].starts_with("5.")
  wait(300ms)
  expect width_of(tab, ".strip .roll rect") < thickness
}

test "a roll is left at a basket, but not where the cloth ran out" {
  tab = open_stall()
  expect tab.count(css(".strip .roll")) == 0
  bowl(tab, 0, 715, 0)
  expect tab.count(css(".strip .roll")) == 1
}

test "a sold strip is rolled up from under later cloth, and is paid for once it's gone" {
  tab = open_stall()
  take_aim(tab, 1, 250, 0)
  tab.click("Bowl")
  expect becomes_true(2s, () => tab.texts(css(".price-tag text")) == ["+12,000 F"])
  expect tab.texts(css(".buying h3")) == ["Ayélé Scarlet Fish"]
  wait(1100ms)
  expect 0.0 < width_of(tab, ".strip:first-child > :first-child .cloth") < 600.0
  expect strips(tab, "width")[1..] == ["600", "500"] and takings(tab) == "0 F"
  settle(tab)
  expect strips(tab, "width") == ["600", "500"] and tab.count(css(".buying, .price-tag")) == 0
  expect takings(tab) == "12,000 F"
}
