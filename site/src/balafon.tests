import test_tabs { open_tab }

test "sound that's turned off stays off" with test_tabs {
  tab = open_tab("/")
  tab.click("Turn the sound off")
  tab.reload()
  tab.click("Turn the sound on")
  expect tab.is_visible("Turn the sound off")
}
