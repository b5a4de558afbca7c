import test_tabs { css }
import ./playing { go_to, open_stall }

test "the page follows a chain of three sales to its end" with test_tabs {
  tab = open_stall()
  go_to(tab, "Wednesday")
  playing.bowl(tab, 1, 450, -42)

  // Three strips of 7 m fetch 42,000 F, and the second and third earn 5,000 and 10,000 F more.
  expect tab.texts(css(".takings b")) == ["57,000 F"] and tab.count(css(".strip")) == 2
}
