import test_tabs { css }
import ../playing { open_stall }

test "the help explains the plan, the pile and offers, with both prices" with test_tabs {
  tab = open_stall()
  tab.click("How to play")
  for words in [
    "Read the plan.", "the pile.", "Make an offer.", "2,000 F a meter", "1,600 F a meter",
  ] {
    expect tab.has_text(css(".help"), words)
  }
}

test "the help says that she can bowl again without waiting" with test_tabs {
  tab = open_stall()
  tab.click("How to play")
  expect tab.has_text(css(".help"), "You needn't wait")
}
