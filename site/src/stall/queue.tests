import test_tabs { BrowserTab, becomes_true, css, wait }
import ../playing { go_to, open_stall }

with test_tabs

const line = "[aria-label='In line']"

// The number of swatches that either end of the row cuts through.
fn chopped(tab: BrowserTab) -> Int {
  row = tab.bounding_box(css(line))
  tab.bounding_boxes(css("{line} li")).count(box => {
    [row.x, row.x + row.width].any(end => box.x + 1.0 < end < box.x + box.width - 1.0)
  })
}

fn shows_more(tab: BrowserTab) -> Bool { tab.bounding_box(css("{line} + .more")).width > 10.0 }

test "the night's line ends in a whole swatch, and shows that there's more until its end" {
  set_time_limit(120s)
  tab = open_stall()
  expect chopped(tab) == 0 and not shows_more(tab)
  go_to(tab, "Night market")
  for (width, height) in [(320, 740), (390, 800), (568, 320), (844, 390), (1366, 768)] {
    tab.resize(width, height)
    wait(100ms)
    expect chopped(tab) == 0 and shows_more(tab)
  }

  tab.scroll_by(css(line), 100.0, 0.0)
  expect becomes_true(2s, () => chopped(tab) == 0) and shows_more(tab)
  tab.scroll_by(css(line), 5000.0, 0.0)
  expect becomes_true(2s, () => chopped(tab) == 0 and not shows_more(tab))
}
