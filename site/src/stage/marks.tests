import test_tabs { BrowserTab, css }
import ../playing { open_day, open_stall, settle, take_aim, toggle_bolt, toggle_strip }
import ../rules/model { Lie }
import ./drawing { is_label_on, is_outline_of }

with test_tabs

fn expect_planned(tab: BrowserTab, strips: [Lie]) {
  expect tab.count(css(".would-sell > *")) == strips.size
  expect tab.count(css(".sale-number")) == strips.size
  for place, lie in strips {
    outline = ".would-sell > :nth-child({place + 1})"
    expect is_outline_of(tab, outline, lie)
    expect is_label_on(tab, css(".sale-number", text: "{place + 1}"), lie)
    expect tab.attribute(css(outline), "stroke")
      == tab.attribute(css(":nth-child({place + 1} of .sale-number) circle"), "fill")
  }
}

test "each strip that would go is outlined whole, with its sale's number" {
  tab = open_day("Wednesday")
  expect_planned(tab, [])
  take_aim(tab, 1, 450, -42)
  records = Lie { stand: 205.0, angle: 43.0, length: 700.0 }
  hibiscus = Lie { stand: 160.0, angle: 44.0, length: 700.0 }
  eyes = Lie { stand: 110.0, angle: 46.0, length: 700.0 }
  expect_planned(tab, [records, hibiscus, eyes])
  tab.click("Bowl")
  expect_planned(tab, [])
}

test "the strip that's about to be thrown is outlined if it would go, folds and all" {
  tab = open_day("Friday")
  take_aim(tab, 0, 350, 48)
  expect_planned(tab, [Lie { stand: 350.0, angle: 48.0, length: 1600.0 }])
}

test "an offered bolt's own strip is outlined in place of the old one" {
  tab = open_day("Wednesday")
  toggle_bolt(tab, 1)
  take_aim(tab, 1, 450, -42)
  expect_planned(tab, [Lie { stand: 450.0, angle: -42.0, length: 600.0 }])
}

test "a strip that's on offer has a tag once it has landed, until it's withdrawn" {
  tab = open_stall()
  toggle_bolt(tab, 1)
  take_aim(tab, 1, 350, -60)
  tab.click("Bowl")
  expect tab.count(css(".offer-tag")) == 0
  settle(tab)
  expect is_label_on(tab, css(".offer-tag"), Lie { stand: 350.0, angle: -60.0, length: 500.0 })
  expect tab.attribute(css(".offer-tag .swatch"), "fill") == "url(#face-1)"
  take_aim(tab, 1, 450, 30)
  indigo = Lie { stand: 640.0, angle: -40.0, length: 600.0 }
  expect_planned(tab, [indigo, Lie { stand: 350.0, angle: -60.0, length: 500.0 }])
  toggle_strip(tab, 1)
  expect tab.count(css(".offer-tag")) == 0
}
