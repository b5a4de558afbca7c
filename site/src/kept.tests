import test_tabs { BrowserTab, css, open_tab, wait }
import ./playing { bowl, day_shown, go_to, open_stall, settle, strips, take_aim }

with test_tabs

fn day_and_takings(tab: BrowserTab) -> List<Text> { tab.texts(css(".day-picker, .takings b")) }
fn take_back(tab: BrowserTab) { tab.click("Take back the throw") }

test "the page reopens on a kept day, whose throws can be taken back one by one" {
  set_time_limit(120s)
  tab = open_stall()
  go_to(tab, "Friday")
  for (slot, stand, angle) in [(0, 350, 48), (1, 350, 48), (2, 350, -42)] {
    bowl(tab, slot, stand, angle)
  }

  left = tab.screen()
  tab.reload()
  expect tab.screen() == left and day_and_takings(tab) == ["Friday", "32,000 F"]
  expect tab.browser_messages() == [] and strips(tab, "width") == ["1800", "1700"]
  expect tab.texts(css(".bolt")) == ["14 m", "15 m", "14 m"]
  expect tab.texts(css(".customer .seen", showing: "11.2")) == ["11.2 of 13 m²"]
  expect tab.has_text(css(".customer", showing: "11.2"), "Ama")

  take_aim(tab, 0, 250, -30)
  tab.click("Bowl")
  wait(300ms)
  tab.reload()
  expect day_and_takings(tab) == ["Friday", "66,000 F"] and strips(tab, "width") == ["1800", "882"]
  expect not tab.has_text(css(".customer"), "Ama")

  take_back(tab)
  expect day_and_takings(tab) == ["Friday", "32,000 F"] and tab.has_text(css(".customer"), "Ama")
  expect (tab.value("Walk"), tab.value("Aim")) == ("250", "-30")
  for _ in 0..3 { take_back(tab) }

  tab.reload()
  expect day_and_takings(tab) == ["Monday", "0 F"] and tab.stored(:local, storage_key) is none
}

test "a throw that's left at any point of a chain comes back finished, with each sale made once" {
  set_time_limit(120s)
  (time, takings_so_far) = each((0s, "0 F"), (2s, "0 F"), (4s, "14,000 F"), (6s, "33,000 F"))
  tab = open_stall()
  go_to(tab, "Wednesday")
  take_aim(tab, 1, 450, -42)
  tab.set_frame_rate(4)
  tab.click("Bowl")
  wait(time)
  expect day_and_takings(tab) == ["Wednesday", takings_so_far]
  for _ in 0..2 {
    tab.reload()
    expect day_and_takings(tab) == ["Wednesday", "57,000 F"] and tab.count(css(".strip")) == 2
    settle(tab)
    expect day_and_takings(tab) == ["Wednesday", "57,000 F"]
  }
}

test "a night keeps its deal, until it's packed up" {
  tab = open_stall()
  go_to(tab, "Night market")
  dusk = day_shown(tab)
  bowl(tab, 1, 300, 20)
  bowl(tab, 2, 600, -35)
  left = day_shown(tab)
  tab.reload()
  expect day_shown(tab) == left
  if each(true, false) {
    go_to(tab, "Tuesday")
    tab.click("Go to Tuesday")
  } else {
    tab.click("Start the day over")
    tab.click("Start over")
    expect day_shown(tab) == dusk
  }

  tab.reload()
  expect day_and_takings(tab) == ["Monday", "0 F"]
}

test "a day that has ended isn't kept, until its last throw is taken back" {
  tab = open_stall()
  for _ in 0..7 { bowl(tab, 0, 715, 0) }

  expect tab.stored(:local, storage_key) is none
  tab.click("Take back a throw")
  tab.reload()
  expect tab.texts(css(".bolt")) == ["5 m"]
}

test "the last tab to throw decides what's kept, and no open tab's game changes" {
  (first, second) = (open_stall(), open_stall())
  go_to(first, "Friday")
  bowl(first, 0, 350, 48)
  go_to(second, "Tuesday")
  bowl(second, 0, 50, -12)
  expect day_and_takings(first) == ["Friday", "32,000 F"]
  expect day_and_takings(open_tab("/")) == ["Tuesday", "22,000 F"]
  bowl(first, 1, 350, 48)
  fourth = open_tab("/")
  expect day_and_takings(fourth) == ["Friday", "32,000 F"] and strips(fourth, "width") == ["1800"]
  expect day_and_takings(second) == ["Tuesday", "22,000 F"]
}

// This is how the page has always written a day, so every later version has to read it.
const kept_friday = `{"day":"friday","seed":8,"throws":[{"slot":0,"stand":350,"angle":48}]}`

test "a damaged day is ignored whole, and the best results survive it" {
  tab = open_stall()
  tab.store(:local, "wax-prints.records", `{"by_day":{"monday":{"stars":3,"takings":65000}}}`)
  tab.store(:local, storage_key, kept_friday)
  tab.reload()
  expect day_and_takings(tab) == ["Friday", "32,000 F"]

  (sound, damaged) = each(
    (`{"day"`, "[nonsense"),
    ("}]}", "}"),
    ("friday", "sunday"),
    (`"seed":8,`, ""),
    (`"seed":8`, `"seed":9`),
    (`"friday","seed":8`, `"night","seed":9223372036854775807`),
    ("350", "1e999"),
    ("}]", `},{"slot":3,"stand":350,"angle":48}]`),
  )
  tab.store(:local, storage_key, kept_friday.replace(sound, damaged))
  tab.reload()
  expect day_and_takings(tab) == ["Tuesday", "0 F"] and tab.count(css(".strip")) == 0
  expect tab.is_disabled("Take back the throw")
  tab.click(css(".day-picker"))
  expect tab.name_of(css("[role=option]:nth-child(1) .stars")) == "3 of 3 stars"
}
