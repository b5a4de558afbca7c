import test_tabs { BrowserTab, css, wait }
import ./playing {
  bowl, bowl_all, go_to, lose_monday, open_day, open_stall, reopen_after, settle, take_aim,
}
import ./rules/solutions { mondays_win, solution }

with test_tabs

test "the best result outlasts a reload and a worse day" {
  set_time_limit(120s)
  tab = open_stall()
  bowl_all(tab, mondays_win)
  tab.reload()
  expect tab.texts(css(".day-picker")) == ["Tuesday"]
  go_to(tab, "Monday")
  lose_monday(tab)
  expect tab.texts(css(".closing dd")) == ["12,000 F", "0 F", "0 F", "12,000 F", "65,000 F"]
  tab.click("Play again")
  tab.click(css(".day-picker"))
  expect tab.name_of(css("[role=option]:nth-child(1) .stars")) == "3 of 3 stars"
  expect tab.count(css("[role=option] .earned")) == 3
}

test "a better result replaces the one that's saved, and leaves the other days' alone" {
  tab = open_stall()
  by_day = `{"monday":{"stars":1,"takings":24000},"friday":{"stars":2,"takings":1}}`
  tab.store(:local, "wax-prints.records", `{"by_day":` + by_day + `}`)
  bowl_all(tab, mondays_win)
  expect tab.texts(css(".closing dd.muted")) == ["65,000 F"]
  tab.click("Play again")
  tab.click(css(".day-picker"))
  expect tab.count(css("[role=option] .earned")) == 3 + 2
}

test "a win is kept though the player looks at another tab while the last bolt rolls" {
  tab = open_stall()
  bowl_all(tab, mondays_win[..4])
  take_aim(tab, 0, 350, 12)
  tab.click("Bowl")
  tab.hide()
  wait(10m)
  tab.reload()
  expect tab.texts(css(".day-picker")) == ["Tuesday"]
}

test "the result that's saved is for the bolt that was thrown, though it wasn't the first at hand" {
  set_time_limit(120s)
  tab = open_day("Wednesday")
  bowl_all(tab, solution(:wednesday)[..6])
  take_aim(tab, 1, 750, -54)
  tab.click("Bowl")
  wait(300ms)
  tab.reload()
  expect tab.texts(css(".day-picker")) == ["Monday"]
  expect tab.stored(:local, "wax-prints.records")
    == `{"by_day":{"wednesday":{"stars":3,"takings":122000}}}`
}

test "however a day ends, its result is saved as the last bolt is thrown, and no sooner" {
  set_time_limit(120s)

  // These throws win Monday, and run out of bolts on the other two.
  tab = open_day(each("Monday", "Wednesday", "Night market"))
  var throws = 0
  while tab.count(css(".closing")) == 0 {
    expect tab.stored(:local, "wax-prints.records") is none
    (slot, stand, angle) = mondays_win[throws % 5]
    take_aim(tab, min(slot, tab.count(css(".bolt")) - 1), stand, angle)
    tab.click("Bowl")
    saved_at_once = tab.stored(:local, "wax-prints.records")
    settle(tab)
    expect tab.stored(:local, "wax-prints.records") == saved_at_once
    throws += 1
  }

  [_, _, _, total, best] = tab.texts(css(".closing dd")) else panic("there's a best result")
  expect best == total
}

test "the page opens on the first day that has fewer than two stars" {
  tab = open_stall()
  by_day = `{"monday":{"stars":2,"takings":1},"tuesday":{"stars":1,"takings":1}}`
  tab.store(:local, "wax-prints.records", `{"by_day":` + by_day + `}`)
  tab.reload()
  expect tab.texts(css(".day-picker")) == ["Tuesday"]
}

test "records that can't be read are ignored" {
  tab = open_stall()
  tab.store(:local, "wax-prints.records", "[nonsense")
  tab.reload()
  expect tab.texts(css(".day-picker")) == ["Monday"]
}

// Chromium lets a site keep this many characters, in its keys and their values together.
const quota = 5 * 1024 * 1024

fn fill_storage(tab: BrowserTab) {
  used = tab.stored_keys(:local).sum(name => name.size + (tab.stored(:local, name)?.size else 0))
  tab.store(:local, "x", "x".repeat(quota - used - 1))
}

fn mondays_stars(tab: BrowserTab) -> Text {
  tab.click(css(".day-picker"))
  tab.name_of(css("[role=option]:nth-child(1) .stars"))
}

test "a result is kept in the room that its ended day leaves" {
  set_time_limit(120s)
  tab = open_stall()

  // This needs Chromium, and only its storage has a size.
  _ = tab.bounding_box(css("#stage"))
  bowl_all(tab, mondays_win[..4])
  fill_storage(tab)
  bowl_all(tab, mondays_win[4..])
  tab.reload()
  expect tab.browser_messages() == [] and tab.texts(css(".day-picker")) == ["Tuesday"]
  expect mondays_stars(tab) == "3 of 3 stars"
}

test "if a result can't be saved, the results say so, and the browser asks before a reload" {
  set_time_limit(120s)
  tab = open_stall()
  bowl_all(tab, mondays_win[..4])
  tab.set_storage_full(true)
  bowl_all(tab, mondays_win[4..])
  expect tab.texts(css(".closing dd.total")) == ["65,000 F"]
  expect tab.name_of(css(".rating .stars")) == "3 of 3 stars"
  expect tab.has_text(css(".closing"), "This result couldn't be saved")
  tab.reload()
  expect tab.browser_messages() == ["Leave site?"]
}

const fridays = `"friday":{"stars":2,"takings":1}`
const mondays = `"monday":{"stars":3,"takings":65000}`

fn store_results(tab: BrowserTab, results: [Text]) {
  tab.store(:local, storage_key, `{"by_day":{` + results.join(",") + "}}")
}

fn is_stored(tab: BrowserTab, result: Str) -> Bool {
  (tab.stored(:local, storage_key) else "").contains(result)
}

fn lose_the_day(tab: BrowserTab) {
  while tab.count(css(".closing")) == 0 { bowl(tab, 0, 715, 0) }
}

type Sequel = nothing | take_back | win_it_again | lose_it_again | start_tuesday | end_tuesday

test "whatever follows a result that wasn't saved, the browser asks just while it's not kept" {
  set_time_limit(10m)
  (sequel, has_room, other_tab_saves) = (each(Sequel.all), each(true, false), each(true, false))
  tab = open_stall()
  store_results(tab, [fridays])
  bowl_all(tab, mondays_win[..4])
  tab.set_storage_full(true)
  bowl_all(tab, mondays_win[4..])
  tab.set_storage_full(false)
  if other_tab_saves {
    store_results(tab, [fridays, `"saturday":{"stars":1,"takings":2}`])
  }

  tab.set_storage_full(not has_room)
  expect tab.texts(css(".closing dd.muted")) == ["65,000 F"]
  match sequel {
    :nothing => {}
    :take_back | :win_it_again => tab.click("Take back a throw")
    :lose_it_again => tab.click("Play again")
    :start_tuesday | :end_tuesday => tab.click("On to Tuesday")
  }

  wait(1s)
  if sequel == :win_it_again { bowl_all(tab, mondays_win[4..]) }
  if sequel == :start_tuesday { bowl(tab, 0, 715, 0) }
  if sequel is :lose_it_again | :end_tuesday { lose_the_day(tab) }
  is_kept = has_room and sequel is :win_it_again | :lose_it_again | :end_tuesday
  expect is_stored(tab, mondays) == is_kept
  expect is_stored(tab, fridays) and is_stored(tab, "saturday") == other_tab_saves
  if tab.count(css(".closing")) == 1 {
    expect tab.has_text(css(".closing"), "couldn't be saved") == not is_kept
  }

  tab.reload()
  expect tab.browser_messages().has("Leave site?") == not is_kept
}

test "full storage brings no warning if a better result is kept already" {
  tab = open_stall()
  store_results(tab, [mondays])
  tab.set_storage_full(true)
  lose_the_day(tab)
  expect not tab.has_text(css("body"), "couldn't be saved")
  tab.reload()
  expect tab.browser_messages() == [] and is_stored(tab, mondays)
}

test "a result is saved beside one that this tab hasn't heard of" {
  set_time_limit(120s)
  tab = open_stall()
  reopen_after(tab, :monday, mondays_win[..4])
  tab.store(:local, storage_key, `{"by_day":{` + fridays + "}}", is_heard: false)
  bowl_all(tab, mondays_win[4..])
  expect is_stored(tab, fridays) and is_stored(tab, mondays)
  expect not tab.has_text(css(".closing"), "couldn't be saved")
}

test "records that can't be read are set aside when a result replaces them" {
  set_time_limit(120s)
  tab = open_stall()
  tab.store(:local, storage_key, "[nonsense")
  reopen_after(tab, :monday, mondays_win[..4])
  bowl_all(tab, mondays_win[4..])
  expect is_stored(tab, mondays) and tab.stored(:local, "{storage_key}.unread") == "[nonsense"
}
