import test_tabs { becomes_true, css, wait }
import ../playing {
  bowl, bowl_all, go_to, on_offer, open_day, open_pile, open_stall, pile_row, pile_shown,
  plan_shown, settle, strips, take_aim, takings, ticked, toggle_bolt, toggle_strip,
}
import ../rules/solutions { mondays_win }

with test_tabs

test "an offered bolt is sold in place of the old strip, and is on offer again once it's taken back" {
  tab = open_day("Wednesday")
  open_pile(tab)
  morning = pile_shown(tab)
  toggle_bolt(tab, 1)
  take_aim(tab, 1, 450, -42)
  expect plan_shown(tab) == ["1 Mawusi 6 m for 9,600 F at a discount", "Total 9,600 F"]
  expect ticked(tab) == ["Mawusi"]
  bowl(tab, 1, 450, -42)
  expect takings(tab) == "9,600 F" and pile_shown(tab) == morning and on_offer(tab) == []
  expect tab.texts(css(".commentary")) == ["Mawusi bought 6 m for 9,600 F at a discount."]
  tab.click("Take back the throw")
  expect on_offer(tab) == ["6 m bolt of Violet Records"]
  toggle_bolt(tab, 1)
  expect plan_shown(tab).last() == "Total 57,000 F" and ticked(tab) == ["Mawusi", "Essi", "Ama"]
}

test "a strip's offer outlasts a reload, replaces its print's other, and costs only if it sways her" {
  tab = open_stall()
  bowl(tab, 1, 350, -60)
  toggle_strip(tab, 1)
  tab.reload()
  expect on_offer(tab) == ["5 m strip of Scarlet Fish"]
  take_aim(tab, 1, 450, 30)
  expect plan_shown(tab) == [
    "1 Akou 6 m for 12,000 F",
    "2 Ayélé 5 m for 8,000 F at a discount + 5,000 F bonus",
    "Total 25,000 F",
  ]
  toggle_strip(tab, 3)
  expect on_offer(tab) == ["6 m strip of Scarlet Fish"]
  expect plan_shown(tab)[1..] == ["2 Ayélé 6 m for 12,000 F + 5,000 F bonus", "Total 29,000 F"]
  toggle_strip(tab, 1)
  tab.click("Bowl")
  wait(300ms)
  tab.reload()
  expect takings(tab) == "25,000 F"
    and strips(tab, "width") == ["600", "600"]
    and on_offer(tab) == []
  expect tab.has_text(
    css(".commentary"),
    "Ayélé bought 5 m for 8,000 F at a discount, with a chain bonus of 5,000 F.",
  )
}

test "a buried offer is passed over and stays, until the day is started over" {
  tab = open_day("Tuesday")
  toggle_bolt(tab, 0)
  for _ in 0..2 {
    take_aim(tab, 0, 400, 0)
    expect plan_shown(tab) == ["Nobody would buy on this throw.", "Total 0 F"]
    bowl(tab, 0, 400, 0)
  }

  buried = on_offer(tab)
  expect buried.size == 1 and buried[0].starts_with("2.1 m strip")
  expect pile_shown(tab)[1].ends_with("2.1 m long, 0 m² in view")
  bowl(tab, 2, 350, 40)
  expect tab.texts(css(".commentary")) == ["Dédé bought 8 m for 16,000 F."]
    and on_offer(tab) == buried
  tab.click("Start the day over")
  tab.click("Start over")
  expect on_offer(tab) == []
}

test "a day can be won at a discount, and nothing can be offered once it has closed" {
  tab = open_stall()
  bowl_all(tab, mondays_win[..4])
  take_aim(tab, 0, 350, 12)
  toggle_bolt(tab, 0)
  expect plan_shown(tab)
    == ["1 Elom 5 m for 8,000 F at a discount", "2 spare bolts 10,000 F", "Total 18,000 F"]
  bowl(tab, 0, 350, 12)
  expect takings(tab) == "61,000 F" and tab.name_of(css(".rating .stars")) == "3 of 3 stars"
  tab.press("escape")
  tab.press_in(css("#stage"), "o")
  expect on_offer(tab) == [] and tab.is_disabled(css("{pile_row(1)} .offer"))
}

test "no offer changes while a bolt rolls or a sale is made" {
  tab = open_stall()
  toggle_bolt(tab, 1)
  take_aim(tab, 0, 400, 0)
  tab.click("Bowl")
  if each(true, false) {
    expect becomes_true(3s, () => tab.count(css(".buying")) == 1)
  }

  tab.press("o")
  expect tab.is_disabled(css(".slot:first-child .offer"))
  expect on_offer(tab) == ["5 m bolt of Scarlet Fish"]
  settle(tab)
  expect on_offer(tab) == ["5 m bolt of Scarlet Fish"]
}

test "an offer changes no figure, picks up no bolt, and makes no sale" {
  tab = open_stall()
  bowl(tab, 1, 350, -60)
  if each(true, false) { take_aim(tab, 0, 715, 0) }
  figures = css(".takings, .figures, .commentary, .bolt[aria-pressed=true]")
  before = tab.texts(figures)
  toggle_strip(tab, 1)
  toggle_bolt(tab, 1)
  settle(tab)
  expect on_offer(tab).size == 2 and tab.texts(figures) == before
}

test "offers can be made with keys alone, and a key that's held makes just one" {
  tab = open_stall()
  tab.press("2")
  tab.key_down("o")
  tab.key_repeat("o")
  tab.key_up("o")
  tab.press_in("The pile", "enter")
  for key in ["tab", "enter"] { tab.press(key) }

  expect on_offer(tab) == ["5 m bolt of Scarlet Fish", "6 m strip of Indigo Swallows"]
  expect tab.is_disabled("Take back the throw")
}

test "taking back a throw drops the offers made since, and another day has none" {
  tab = open_stall()
  toggle_strip(tab, 1)
  bowl(tab, 0, 715, 0)
  toggle_strip(tab, 2)
  toggle_bolt(tab, 0)
  expect on_offer(tab) == ["5 m bolt of Scarlet Fish"]
  tab.click("Take back the throw")
  expect on_offer(tab) == ["6 m strip of Indigo Swallows"]
  go_to(tab, "Wednesday")
  expect on_offer(tab) == []
}
