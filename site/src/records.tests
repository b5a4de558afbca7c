import test_tabs { BrowserTab, css, open_tab }
import ./playing { bowl, go_to, open_stall }

with test_tabs

const key = "wax-prints.records"

// After these, (0, 350, 12) wins three stars and 65,000 F.
fn come_close_to_winning(tab: BrowserTab) {
  for (slot, stand, angle) in [(1, 350, -60), (1, 450, 30), (2, 50, 18), (0, 350, 30)] {
    bowl(tab, slot, stand, angle)
  }
}

// Chromium lets a site keep this many characters, in its keys and their values together.
const quota = 5 * 1024 * 1024

fn fill_storage(tab: BrowserTab) {
  used = tab.stored_keys(:local).sum(name => name.size + (tab.stored(:local, name)?.size else 0))
  tab.store(:local, "x", "x".repeat(quota - used - 1))
}

fn mondays_stars(tab: BrowserTab) -> Text {
  tab.click(css(".day-picker"))
  tab.name_of(css("[role=option]:nth-child(1) .stars"))
}

test "a result is kept in the room that its ended day leaves" {
  set_time_limit(120s)
  tab = open_stall()

  // This needs Chromium, and only its storage has a size.
  _ = tab.bounding_box(css("#stage"))
  come_close_to_winning(tab)
  fill_storage(tab)
  bowl(tab, 0, 350, 12)
  tab.reload()
  expect tab.browser_messages() == [] and tab.texts(css(".day-picker")) == ["Tuesday"]
  expect mondays_stars(tab) == "3 of 3 stars"
}

test "if a result can't be saved, the results say so, and the browser asks before a reload" {
  set_time_limit(120s)
  tab = open_stall()
  come_close_to_winning(tab)
  tab.set_storage_full(true)
  bowl(tab, 0, 350, 12)
  expect tab.texts(css(".closing dd.total")) == ["65,000 F"]
  expect tab.name_of(css(".rating .stars")) == "3 of 3 stars"
  expect tab.has_text(css(".closing"), "This result couldn't be saved")
  tab.reload()
  expect tab.browser_messages() == ["Leave site?"]
}
