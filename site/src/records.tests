import test_tabs { BrowserTab, css, wait }
import ./playing { bowl, bowl_all, open_stall }
import ./rules/solutions { mondays_win }

with test_tabs

// Chromium lets a site keep this many characters, in its keys and their values together.
const quota = 5 * 1024 * 1024

fn fill_storage(tab: BrowserTab) {
  used = tab.stored_keys(:local).sum(name => name.size + (tab.stored(:local, name)?.size else 0))
  tab.store(:local, "x", "x".repeat(quota - used - 1))
}

fn mondays_stars(tab: BrowserTab) -> Text {
  tab.click(css(".day-picker"))
  tab.name_of(css("[role=option]:nth-child(1) .stars"))
}

test "a result is kept in the room that its ended day leaves" {
  set_time_limit(120s)
  tab = open_stall()

  // This needs Chromium, and only its storage has a size.
  _ = tab.bounding_box(css("#stage"))
  bowl_all(tab, mondays_win[..4])
  fill_storage(tab)
  bowl_all(tab, mondays_win[4..])
  tab.reload()
  expect tab.browser_messages() == [] and tab.texts(css(".day-picker")) == ["Tuesday"]
  expect mondays_stars(tab) == "3 of 3 stars"
}

test "if a result can't be saved, the results say so, and the browser asks before a reload" {
  set_time_limit(120s)
  tab = open_stall()
  bowl_all(tab, mondays_win[..4])
  tab.set_storage_full(true)
  bowl_all(tab, mondays_win[4..])
  expect tab.texts(css(".closing dd.total")) == ["65,000 F"]
  expect tab.name_of(css(".rating .stars")) == "3 of 3 stars"
  expect tab.has_text(css(".closing"), "This result couldn't be saved")
  tab.reload()
  expect tab.browser_messages() == ["Leave site?"]
}

const fridays = `"friday":{"stars":2,"takings":1}`
const mondays = `"monday":{"stars":3,"takings":65000}`

fn store_results(tab: BrowserTab, results: [Text]) {
  tab.store(:local, storage_key, `{"by_day":{` + results.join(",") + "}}")
}

fn is_stored(tab: BrowserTab, result: Str) -> Bool {
  (tab.stored(:local, storage_key) else "").contains(result)
}

fn lose_the_day(tab: BrowserTab) {
  while tab.count(css(".closing")) == 0 { bowl(tab, 0, 715, 0) }
}

type Sequel = nothing | take_back | win_it_again | lose_it_again | start_tuesday | end_tuesday

test "whatever follows a result that wasn't saved, the browser asks just while it's not kept" {
  set_time_limit(10m)
  (sequel, has_room, other_tab_saves) = (each(Sequel.all), each(true, false), each(true, false))
  tab = open_stall()
  store_results(tab, [fridays])
  bowl_all(tab, mondays_win[..4])
  tab.set_storage_full(true)
  bowl_all(tab, mondays_win[4..])
  tab.set_storage_full(false)
  if other_tab_saves {
    store_results(tab, [fridays, `"saturday":{"stars":1,"takings":2}`])
  }

  tab.set_storage_full(not has_room)
  expect tab.texts(css(".closing dd.muted")) == ["65,000 F"]
  match sequel {
    :nothing => {}
    :take_back | :win_it_again => tab.click("Take back a throw")
    :lose_it_again => tab.click("Play again")
    :start_tuesday | :end_tuesday => tab.click("On to Tuesday")
  }

  wait(1s)
  if sequel == :win_it_again { bowl_all(tab, mondays_win[4..]) }
  if sequel == :start_tuesday { bowl(tab, 0, 715, 0) }
  if sequel is :lose_it_again | :end_tuesday { lose_the_day(tab) }
  is_kept = has_room and sequel is :win_it_again | :lose_it_again | :end_tuesday
  expect is_stored(tab, mondays) == is_kept
  expect is_stored(tab, fridays) and is_stored(tab, "saturday") == other_tab_saves
  if tab.count(css(".closing")) == 1 {
    expect tab.has_text(css(".closing"), "couldn't be saved") == not is_kept
  }

  tab.reload()
  expect tab.browser_messages().has("Leave site?") == not is_kept
}

test "full storage brings no warning if a better result is kept already" {
  tab = open_stall()
  store_results(tab, [mondays])
  tab.set_storage_full(true)
  lose_the_day(tab)
  expect not tab.has_text(css("body"), "couldn't be saved")
  tab.reload()
  expect tab.browser_messages() == [] and is_stored(tab, mondays)
}
