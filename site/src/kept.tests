import test_tabs { BrowserTab, css, open_tab, wait }
import ./playing {
  bowl, bowl_all, day_shown, go_to, on_offer, open_day, open_stall, settle, strips, take_aim,
  takings, toggle_bolt, toggle_strip,
}
import ./rules/solutions { mondays_win, solution }

with test_tabs

fn day_and_takings(tab: BrowserTab) -> List<Text> { tab.texts(css(".day-picker, .takings b")) }
fn take_back(tab: BrowserTab) { tab.click("Take back the throw") }

test "the page reopens on a kept day, whose throws can be taken back one by one" {
  set_time_limit(120s)
  tab = open_day("Friday")
  bowl_all(tab, solution(:friday)[..3])
  left = tab.screen()
  tab.reload()
  expect tab.screen() == left and day_and_takings(tab) == ["Friday", "32,000 F"]
  expect tab.browser_messages() == [] and strips(tab, "width") == ["1800", "1700"]
  expect tab.texts(css(".bolt")) == ["14 m", "15 m", "14 m"]
  expect tab.texts(css(".customer .seen", showing: "11.2")) == ["11.2 of 13 m²"]
  expect tab.has_text(css(".customer", showing: "11.2"), "Ama")

  take_aim(tab, 0, 250, -30)
  tab.click("Bowl")
  wait(300ms)
  tab.reload()
  expect day_and_takings(tab) == ["Friday", "66,000 F"] and strips(tab, "width") == ["1800", "882"]
  expect not tab.has_text(css(".customer"), "Ama")

  take_back(tab)
  expect day_and_takings(tab) == ["Friday", "32,000 F"] and tab.has_text(css(".customer"), "Ama")
  expect (tab.value("Walk"), tab.value("Aim")) == ("250", "-30")
  for _ in 0..3 { take_back(tab) }

  tab.reload()
  expect day_and_takings(tab) == ["Monday", "0 F"] and tab.stored(:local, storage_key) is none
}

test "a throw that's left at any point of a chain comes back finished, with each sale made once" {
  set_time_limit(120s)
  (time, takings_so_far) = each((0s, "0 F"), (2s, "0 F"), (4s, "14,000 F"), (6s, "33,000 F"))
  tab = open_day("Wednesday")
  take_aim(tab, 1, 450, -42)
  tab.set_frame_rate(4)
  tab.click("Bowl")
  wait(time)
  expect day_and_takings(tab) == ["Wednesday", takings_so_far]
  for _ in 0..2 {
    tab.reload()
    expect day_and_takings(tab) == ["Wednesday", "57,000 F"] and tab.count(css(".strip")) == 2
    settle(tab)
    expect day_and_takings(tab) == ["Wednesday", "57,000 F"]
  }
}

test "a night keeps its deal, until it's packed up" {
  set_time_limit(120s)
  tab = open_day("Night market")
  dusk = day_shown(tab)
  bowl(tab, 1, 300, 20)
  bowl(tab, 2, 600, -35)
  left = day_shown(tab)
  tab.reload()
  expect day_shown(tab) == left
  if each(true, false) {
    go_to(tab, "Tuesday")
    tab.click("Go to Tuesday")
  } else {
    tab.click("Start the day over")
    tab.click("Start over")
    expect day_shown(tab) == dusk
  }

  tab.reload()
  expect day_and_takings(tab) == ["Monday", "0 F"]
}

test "a day that has ended isn't kept, until its last throw is taken back" {
  tab = open_stall()
  for _ in 0..7 { bowl(tab, 0, 715, 0) }

  expect tab.stored(:local, storage_key) is none
  tab.click("Take back a throw")
  tab.reload()
  expect tab.texts(css(".bolt")) == ["5 m"]
}

test "the last tab to throw decides what's kept, and no open tab's game changes" {
  (first, second) = (open_stall(), open_stall())
  go_to(first, "Friday")
  bowl(first, 0, 350, 48)
  go_to(second, "Tuesday")
  bowl(second, 0, 50, -12)
  expect day_and_takings(first) == ["Friday", "32,000 F"]
  expect day_and_takings(open_tab("/")) == ["Tuesday", "22,000 F"]
  bowl(first, 1, 350, 48)
  fourth = open_tab("/")
  expect day_and_takings(fourth) == ["Friday", "32,000 F"] and strips(fourth, "width") == ["1800"]
  expect day_and_takings(second) == ["Tuesday", "22,000 F"]
}

// Friday after one throw, as the page wrote it before there were offers.
const kept_friday = `{"day":"friday","seed":8,"throws":[{"slot":0,"stand":350,"angle":48}]}`

test "a damaged day is ignored whole, and the best results survive it" {
  set_time_limit(120s)
  tab = open_stall()
  tab.store(:local, "wax-prints.records", `{"by_day":{"monday":{"stars":3,"takings":65000}}}`)
  tab.store(:local, storage_key, kept_friday)
  tab.reload()
  expect day_and_takings(tab) == ["Friday", "32,000 F"] and on_offer(tab) == []

  (sound, damaged) = each(
    (`{"day"`, "[nonsense"),
    ("}]}", "}"),
    ("friday", "sunday"),
    (`"seed":8,`, ""),
    (`"seed":8`, `"seed":9`),
    (`"friday","seed":8`, `"night","seed":9223372036854775807`),
    ("350", "1e999"),
    ("}]", `},{"slot":3,"stand":350,"angle":48}]`),
    ("}]", `}],"offers":[{"strip":0},null,null,null,null,null]`),
    ("48", `48,"offers":[null,null,null,{"bolt":3},null,null]`),
    ("}]", `}],"offers":[null,{"bolt":0}]`),
  )
  tab.store(:local, storage_key, kept_friday.replace(sound, damaged))
  tab.reload()
  expect day_and_takings(tab) == ["Tuesday", "0 F"] and tab.count(css(".strip")) == 0
  expect tab.is_disabled("Take back the throw")
  tab.click(css(".day-picker"))
  expect tab.name_of(css("[role=option]:nth-child(1) .stars")) == "3 of 3 stars"
}

// The damaged offers above are written like these, so they aren't ignored just for their spelling.
test "a kept day reopens with its offers, and each throw's come back as it's taken back" {
  tab = open_stall()
  before = `48,"offers":[{"bolt":0},null,null,null,null,null]`
  after = `}],"offers":[null,null,null,{"bolt":2},null,null]`
  tab.store(:local, storage_key, kept_friday.replace("48", before).replace("}]", after))
  tab.reload()
  expect day_and_takings(tab) == ["Friday", "32,000 F"]
  expect on_offer(tab).map(offer => offer.first_bytes(9)) == ["15 m bolt"]
  take_back(tab)
  expect on_offer(tab).map(offer => offer.first_bytes(9)) == ["16 m bolt"]
}

test "what's kept has the offers as they stand, while a bolt rolls and once it's taken back" {
  tab = open_stall()
  bowl(tab, 0, 715, 0)
  toggle_bolt(tab, 1)
  take_aim(tab, 1, 715, 0)
  tab.click("Bowl")
  expect on_offer(open_tab("/")) == ["1.8 m strip of Indigo Swallows"]
  settle(tab)
  toggle_strip(tab, 1)
  expect on_offer(open_tab("/")) == []
  take_back(tab)
  expect on_offer(open_tab("/")) == ["6 m bolt of Indigo Swallows"]
}

test "the last tab to change an offer decides what's kept, and the other's offers stay as they are" {
  first = open_stall()
  bowl(first, 0, 715, 0)
  second = open_tab("/")
  bowl(second, 0, 715, 0)
  toggle_bolt(second, 0)
  toggle_bolt(first, 0)
  third = open_tab("/")
  expect day_shown(third) == day_shown(first) and on_offer(third) == ["5 m bolt of Scarlet Fish"]
  expect on_offer(second) == ["6 m bolt of Indigo Swallows"]
}

test "an offer that can't be saved removes the older copy, and the next one that can keeps it all" {
  tab = open_stall()
  bowl(tab, 0, 715, 0)
  tab.set_storage_full(true)
  toggle_bolt(tab, 0)
  expect tab.stored(:local, storage_key) is none
  tab.set_storage_full(false)
  toggle_bolt(tab, 1)
  tab.reload()
  expect tab.browser_messages() == [] and on_offer(tab).size == 2
}

type Stage = untouched | one_throw | two_throws | closed
type Deed = aim | reload | throw | offer | take_back | start_over | another_day | keep_playing
type Kept = theirs | ours | nothing

// What's kept after a deed in this tab, if another tab saved last. It's from the owner's rules.
table kept_after(stage: Stage, deed: Deed) -> Kept {
  _           | :aim or :reload or :keep_playing => :theirs
  :untouched  | :throw                           => :ours
  :untouched  | _                                => :theirs
  :closed     | :take_back                       => :ours
  :closed     | _                                => :theirs
  _           | :throw or :offer                 => :ours
  :two_throws | :take_back                       => :ours
  _           | _                                => :nothing
}

table throws_to_reach(stage: Stage) -> Int {
  :untouched  => 0
  :one_throw  => 1
  :two_throws => 2
  :closed     => 7
}

fn carry_out(tab: BrowserTab, deed: Deed) {
  match deed {
    :aim => for key in ["2", "left", "d"] { tab.press_in(css("#stage"), key) }
    :reload => tab.reload()
    :throw => tab.press_in(css("#stage"), "up")
    :offer => tab.press_in(css("#stage"), "o")
    :take_back => tab.press_in(css("#stage"), "z")
    :start_over => if tab.is_enabled("Start the day over") { tab.click("Start the day over") }
    :another_day | :keep_playing => go_to(tab, "Tuesday")
  }

  if tab.is_visible("Pack up the stall?") {
    tab.click(match deed {
      :start_over => "Start over"
      :another_day => "Go to Tuesday"
      else => "Keep playing"
    })
  }

  settle(tab)
}

test "only a throw, taking one back, or an offer on or packing up a begun day changes what's kept" {
  set_time_limit(10m)
  (stage, deed) = (each(Stage.all), each(Deed.all))
  tab = open_stall()
  for _ in 0..throws_to_reach(stage) { bowl(tab, 0, 715, 0) }

  if stage == :closed { tab.press("escape") }
  before = day_shown(tab)
  tab.store(:local, storage_key, kept_friday)
  expect day_shown(tab) == before
  carry_out(tab, deed)
  match kept_after(stage, deed) {
    :theirs => expect tab.stored(:local, storage_key) == kept_friday
    :ours => expect day_shown(open_tab("/")) == day_shown(tab)
    :nothing => expect tab.stored(:local, storage_key) is none
  }
}

test "a day that's reloaded after every throw plays to its end as one that never was" {
  set_time_limit(5m)
  tab = open_day(each("Wednesday", "Night market"))
  aims = [(1, 450, -42), (2, 50, 60), (2, 250, 42), (0, 750, -48), (1, 550, 30)]
  var played = List<(Int, Int, Int, Text)>()
  while tab.count(css(".closing")) == 0 {
    (wanted, stand, angle) = aims[played.size % aims.size]
    slot = min(wanted, tab.count(css(".bolt")) - 1)
    bowl(tab, slot, stand, angle)
    played.push((slot, stand, angle, tab.screen()))
  }

  expect takings(tab) != "0 F"
  tab.press("escape")
  tab.click("Start the day over")
  for (slot, stand, angle, screen) in played {
    bowl(tab, slot, stand, angle)
    if tab.count(css(".closing")) == 0 { tab.reload() }
    expect tab.screen() == screen
  }
}

test "two tabs that end one kept day at once are each paid once, and the better result stands" {
  set_time_limit(120s)
  winner = open_stall()
  bowl_all(winner, mondays_win[..4])
  loser = open_tab("/")
  for _ in 0..2 { bowl(loser, 0, 715, 0) }

  take_aim(winner, 0, 350, 12)
  (first, second) = each((winner, loser), (loser, winner))
  first.click("Bowl")
  second.click("Bowl")
  settle(winner)

  // Both had sold 6, 6 and 7 m, with one chain bonus. The winner sells 6 m more, and spares two.
  expect day_and_takings(winner) == ["Monday", "65,000 F"]
  expect day_and_takings(loser) == ["Monday", "43,000 F"] and loser.count(css(".closing")) == 1
  expect winner.stored(:local, "wax-prints.records")
    == `{"by_day":{"monday":{"stars":3,"takings":65000}}}`
  expect day_and_takings(open_tab("/")) == ["Tuesday", "0 F"]
}
