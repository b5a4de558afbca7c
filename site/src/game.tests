import test_tabs { BrowserTab, becomes_true, css, wait }
import ./playing {
  day_shown, let_go, on_offer, open_day, open_pile, open_stall, pile_shown, plan_shown,
  reopen_on_nights_last_bolt, settle, strip_count, strips, take_aim, takings, toggle_bolt,
  top_strip_length,
}
import ./rules/solutions { mondays_win }

with test_tabs

test "the page follows a chain of three sales to its end" {
  tab = open_day("Wednesday")
  playing.bowl(tab, 1, 450, -42)

  // Three strips of 7 m fetch 42,000 F, and the second and third earn 5,000 and 10,000 F more.
  expect takings(tab) == "57,000 F" and tab.count(css(".strip")) == 2
}

// The print and length of each strip, top first.
fn listed(tab: BrowserTab) -> List<Text> {
  open_pile(tab)
  pile_shown(tab).map(row => "{row.cut_text(" long").0}")
}

test "throws that don't wait each start at once, and are kept and taken back one by one" {
  set_time_limit(120s)
  tab = open_day("Friday")
  throws: List<(Int, List<Text>)> = [
    (60, ["0"]),
    (740, ["1400", "0"]),
    (400, ["1400", "1800", "0"]),
  ]
  for (stand, widths) in throws {
    let_go(tab, 1, stand, 0)
    expect strips(tab, "width") == widths
    wait(600ms)
    expect 200 < top_strip_length(tab) < 300
  }

  settle(tab)
  expect listed(tab) == ["Lagoon Fans 15 m", "Indigo Suns 18 m", "Saffron Fish 14 m"]
  expect tab.texts(css(".bolt")) == ["16 m", "17 m", "14 m"] and takings(tab) == "0 F"
  tab.click("Take back the throw")
  expect listed(tab) == ["Indigo Suns 18 m", "Saffron Fish 14 m"]
  expect tab.name_of(css(".slot:nth-child(2) .bolt")) == "Lagoon Fans, 15 m"
  tab.reload()
  expect listed(tab) == ["Indigo Suns 18 m", "Saffron Fish 14 m"]
  for left in [1, 0] {
    tab.click("Take back the throw")
    expect strip_count(tab) == left
  }
}

test "a throw's sale is made once, whether the next comes as it rolls or as it's being sold" {
  set_time_limit(120s)
  tab = open_stall()
  let_go(tab, 0, 400, 0)
  wait(each(600ms, 1500ms, 2200ms))
  expect takings(tab) == "0 F"
  let_go(tab, 0, 715, 0)
  expect takings(tab) == "12,000 F" and strips(tab, "width") == ["600", "600", "0"]
  expect tab.count(css(".buying, .price-tag, .outline")) == 0
  settle(tab)
  expect takings(tab) == "12,000 F" and strips(tab, "width") == ["600", "600", "180"]
  tab.click("Take back the throw")
  expect takings(tab) == "12,000 F" and strips(tab, "width") == ["600", "600"]
}

test "nothing bowls after the last bolt, and the day closes once that has stopped" {
  set_time_limit(120s)
  tab = open_stall()
  for _ in 0..6 {
    let_go(tab, 0, 715, 0)
    wait(410ms)
  }

  let_go(tab, 0, 50, -45)
  wait(600ms)
  expect tab.is_disabled("Bowl") and tab.count(css(".closing")) == 0
  tab.press_in("Bowl", "up")
  settle(tab)
  expect strip_count(tab) == 2 + 7 and tab.is_visible("You served 0 of 4 customers")
}

test "a spare bolt can't be thrown while the winning throw plays out" {
  set_time_limit(120s)
  tab = open_stall()
  for (slot, stand, angle) in mondays_win {
    let_go(tab, slot, stand, angle)
    wait(600ms)
  }

  take_aim(tab, 1, 400, 0)
  expect tab.is_disabled("Bowl") and tab.count(css(".guide, .closing")) == 0
  tab.press_in("Bowl", "up")
  settle(tab)
  expect takings(tab) == "65,000 F" and tab.texts(css(".bolt")) == ["6 m", "5 m"]
}

test "offers and Nana Benz wait until the last of several throws has played out" {
  set_time_limit(120s)
  tab = open_day("Friday")
  for stand in [60, 740] {
    let_go(tab, 1, stand, 0)
    wait(600ms)
    for key in ["3", "o", "h"] { tab.press(key) }
    expect tab.is_disabled("Ask Nana Benz") and tab.is_disabled(css(".slot:first-child .offer"))
  }

  settle(tab)
  expect on_offer(tab) == [] and tab.count(css(".suggestion")) == 0
  tab.press("o")
  expect on_offer(tab).size == 1 and tab.is_enabled("Ask Nana Benz")
}

// All that a throw changes as it plays out.
fn action_shown(tab: BrowserTab) -> List<Text> {
  strips(tab, "width") + tab.texts(css(".takings, .seen, .buying, .price-tag, .commentary"))
}

test "aiming all through a chain of sales neither hurries it nor stops it" {
  set_time_limit(120s)
  (waiting, eager) = (open_day("Wednesday"), open_day("Wednesday"))
  for tab in [waiting, eager] {
    tab.set_frame_rate(4)
    let_go(tab, 1, 450, -42)
  }

  for key in ["3", "left", "d"].flat_map(key => List.filled(12, key)) {
    wait(250ms)
    eager.press(key)
    expect eager.count(css(".guide")) == 1 and waiting.count(css(".guide")) == 0
    expect action_shown(eager) == action_shown(waiting)
  }

  expect takings(eager) == "57,000 F" and eager.count(css(".bolt[aria-pressed=true]")) == 1
  expect eager.attribute(css(".slot:nth-child(3) .bolt"), "aria-pressed") == "true"
}

fn plan_and_ticks(tab: BrowserTab) -> List<Text> {
  plan_shown(tab) + tab.texts(css(".tick, .sale-number"))
}

test "a day that's hurried has the plans, the end and the take-backs of one that's waited for" {
  set_time_limit(5m)
  tab = open_day(each("Wednesday", "Night market"))
  aims = [(1, 450, -42), (2, 50, 60), (2, 250, 42), (0, 750, -48), (1, 550, 30)]
  var played = List<(Int, Int, Int, List<Text>, List<Text>)>()
  toggle_bolt(tab, 2)
  while tab.count(css(".closing")) == 0 {
    (wanted, stand, angle) = aims[played.size % aims.size]
    place = min(wanted, tab.count(css(".bolt")) - 1)
    take_aim(tab, place, stand, angle)
    played.push((place, stand, angle, plan_and_ticks(tab), day_shown(tab)))
    tab.click("Bowl")
    settle(tab)
  }

  ending = day_shown(tab)
  expect takings(tab) != "0 F"
  tab.press("escape")
  tab.click("Start the day over")
  toggle_bolt(tab, 2)

  // These catch a throw as it rolls, as a sale is announced, and as its strip is rolled up.
  pauses = each([410ms, 410ms, 410ms], [2600ms, 1800ms, 3400ms])
  for i, (place, stand, angle, planned_then, _) in played {
    expect becomes_true(10s, () => tab.count(css(".bolt")) > place)
    take_aim(tab, place, stand, angle)
    expect plan_and_ticks(tab) == planned_then
    tab.click("Bowl")
    wait(pauses[i % pauses.size])
  }

  settle(tab)
  expect day_shown(tab) == ending
  tab.press("escape")
  for (_, _, _, _, shown_then) in reverse played {
    tab.click("Take back the throw")
    expect day_shown(tab) == shown_then
  }
}

test "at night, she can bowl again after her last bolt once its sale has brought more" {
  set_time_limit(120s)
  tab = open_stall()
  reopen_on_nights_last_bolt(tab)
  expect tab.count(css(".bolt")) == 1
  let_go(tab, 0, 150, 50)
  wait(600ms)
  tab.press("left")
  expect tab.is_disabled("Bowl") and tab.count(css(".guide, .bolt")) == 0
  expect becomes_true(10s, () => tab.count(css(".bolt")) == 2)
  expect tab.is_enabled("Bowl")
    and tab.count(css(".guide")) == 1
    and tab.count(css(".closing")) == 0
}
