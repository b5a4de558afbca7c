import test_tabs { open_tab }
import ./playing { bowl, takings }

test "sound that's turned off stays off" with test_tabs {
  tab = open_tab("/")
  tab.click("Turn the sound off")
  tab.reload()
  tab.click("Turn the sound on")
  expect tab.is_visible("Turn the sound off")
}

test "a thud and a sale both play out with the sound on" with test_tabs {
  tab = open_tab("/")
  bowl(tab, 1, 715, 0)
  bowl(tab, 0, 400, 0)
  expect takings(tab) == "12,000 F"
}
