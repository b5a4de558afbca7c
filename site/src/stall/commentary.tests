import test_tabs { css }
import ../playing { bowl, bowl_all, open_stall }
import ../rules/solutions { mondays_win }

test "it gives the day's lesson, and then says how each throw ended" with test_tabs {
  tab = open_stall()
  expect tab.has_text(css(".commentary"), "Show each customer enough of her print")
  bowl(tab, 1, 715, 0)
  expect tab.texts(css(".commentary")) == ["A basket stopped the Scarlet Fish after 1.8 m."]
  bowl(tab, 0, 400, 0)
  expect tab.texts(css(".commentary")) == ["Ama bought 6 m for 12,000 F."]
  bowl(tab, 1, 400, 0)
  expect tab.texts(css(".commentary")) == ["All 5 m of Saffron Diamonds unrolled."]
}

test "it reports every sale of a chain" with test_tabs {
  tab = open_stall()
  bowl_all(tab, mondays_win[..2])
  expect tab.texts(css(".commentary")) == [
    "Akou bought 6 m for 12,000 F. Ayélé bought 6 m for 12,000 F, with a chain bonus of 5,000 F.",
  ]
}
