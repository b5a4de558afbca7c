import test_tabs { BrowserTab, css }
import ../playing { go_to, open_stall, take_aim }
import ../rules/model { Lie }
import ./drawing { is_label_on, is_outline_of }

with test_tabs

fn expect_planned(tab: BrowserTab, strips: [Lie]) {
  expect tab.count(css(".would-sell > *")) == strips.size
  expect tab.count(css(".sale-number")) == strips.size
  for place, lie in strips {
    outline = ".would-sell > :nth-child({place + 1})"
    expect is_outline_of(tab, outline, lie)
    expect is_label_on(tab, css(".sale-number", text: "{place + 1}"), lie)
    expect tab.attribute(css(outline), "stroke")
      == tab.attribute(css(":nth-child({place + 1} of .sale-number) circle"), "fill")
  }
}

test "each strip that would go is outlined whole, with its sale's number" {
  tab = open_stall()
  go_to(tab, "Wednesday")
  expect_planned(tab, [])
  take_aim(tab, 1, 450, -42)
  records = Lie { stand: 205.0, angle: 43.0, length: 700.0 }
  hibiscus = Lie { stand: 160.0, angle: 44.0, length: 700.0 }
  eyes = Lie { stand: 110.0, angle: 46.0, length: 700.0 }
  expect_planned(tab, [records, hibiscus, eyes])
  tab.click("Bowl")
  expect_planned(tab, [])
}

test "the strip that's about to be thrown is outlined if it would go, folds and all" {
  tab = open_stall()
  go_to(tab, "Friday")
  take_aim(tab, 0, 350, 48)
  expect_planned(tab, [Lie { stand: 350.0, angle: 48.0, length: 1600.0 }])
}
