import test_tabs { BrowserTab, css, wait }
import ../playing {
  bowl, bowl_all, open_day, open_stall, plan_shown, settle, strips, take_aim, takings, ticked,
  toggle_bolt, toggle_strip,
}
import ../rules/solutions { mondays_win }

with test_tabs

test "Wednesday's chain is planned in full, with a tick even where the figure falls" {
  tab = open_day("Wednesday")
  take_aim(tab, 1, 450, -42)
  expect plan_shown(tab) == [
    "1 Mawusi 7 m for 14,000 F",
    "2 Essi 7 m for 14,000 F + 5,000 F bonus",
    "3 Ama 7 m for 14,000 F + 10,000 F bonus",
    "Total 57,000 F",
  ]
  expect tab.texts(css(".forecast")) == ["→ 10 ✓", "→ 1.5 ✓", "→ 1.4 ✓"]
  expect tab.count(css(".queue li", showing: "✓")) == 0
  tab.click("Bowl")
  settle(tab)
  expect takings(tab) == "57,000 F"
}

test "somebody whose figure would stay as it is still gets her tick" {
  tab = open_day("Wednesday")
  take_aim(tab, 1, 450, 30)
  expect tab.texts(css(".forecast"))[1..] == ["✓", "✓"]
  bowl(tab, 1, 450, 30)
  expect takings(tab) == "57,000 F"
}

test "somebody in line who would step up and buy has her tick there" {
  tab = open_day("Wednesday")
  bowl_all(tab, [(0, 500, -42), (2, 50, -36), (2, 350, 42)])
  take_aim(tab, 1, 50, 30)
  expect takings(tab) == "0 F"
  expect plan_shown(tab)
    == ["1 Essi 7 m for 14,000 F", "2 Ayélé 7 m for 14,000 F + 5,000 F bonus", "Total 33,000 F"]
  expect ticked(tab) == ["Essi"]
  expect tab.texts(css("[aria-label='In line'] li")) == ["13 m² ✓", "11 m²", "10 m²", "11 m²"]
}

test "the total for a day's last sale has the spare bolts in it" {
  tab = open_stall()
  bowl_all(tab, mondays_win[..4])
  take_aim(tab, 0, 350, 12)
  expect plan_shown(tab) == ["1 Elom 6 m for 12,000 F", "2 spare bolts 10,000 F", "Total 22,000 F"]
}

test "there's a plan just while the guide is drawn, and it says when nobody would buy" {
  tab = open_stall()
  take_aim(tab, 0, 715, 0)
  expect plan_shown(tab) == ["Nobody would buy on this throw.", "Total 0 F"] and ticked(tab) == []
  take_aim(tab, 0, 400, 0)
  expect ticked(tab) == ["Ama"]
  tab.click("Bowl")
  for time in [300ms, 1s, 10s] {
    wait(time)
    expect tab.count(css(".guide")) == 0 and plan_shown(tab) == [] and ticked(tab) == []
  }

  tab.press("left")
  expect tab.count(css(".guide")) == 1 and plan_shown(tab) != []
}

fn amount(tab: BrowserTab, selector: Str) -> Int {
  figure = tab.texts(css(selector)).join("").replace(",", "").replace(" F", "")
  figure.to_int() else panic("{selector} isn't an amount")
}

// Rewords a line of the plan as the news would give it.
fn as_news(line: Str) -> Text {
  [_, name, ..] = line.words().list() else panic("a line has a number and a name")
  terms = line.cut_text("{name} ").1 else panic("a line has terms")
  "{name} bought {terms.replace(" bonus", "").replace(" + ", ", with a chain bonus of ")}."
}

test "through a whole day of offers, the page does just what each plan said" {
  set_time_limit(5m)
  tab = open_day(each("Wednesday", "Night market"))
  aims = [(450, -42), (250, 42), (50, 60), (750, -48), (550, -30), (350, 36)]
  var throws = 0, news = ""
  while tab.count(css(".closing")) == 0 {
    (stand, angle) = aims[throws % aims.size]
    slot = (throws + 1) % tab.count(css(".bolt"))
    if throws % 2 == 1 {
      toggle_bolt(tab, slot)
    } else if throws > 0 and strips(tab, "width") != [] {
      toggle_strip(tab, 1)
    }

    take_aim(tab, slot, stand, angle)
    sales = tab.texts(css(".plan li:not(.spare)"))
    due = amount(tab, ".takings b") + amount(tab, ".plan .total b")
    expect tab.count(css(".tick")) == sales.size and tab.count(css(".sale-number")) == sales.size
    left = tab.count(css(".strip")) + 1 - sales.size
    bowl(tab, slot, stand, angle)
    expect amount(tab, ".takings b") == due and tab.count(css(".strip")) == left
    if sales != [] and tab.count(css(".closing")) == 0 {
      said = sales.map(sale => as_news(sale)).join(" ")
      expect tab.texts(css(".commentary")) == [said]
      news.add(said)
    }

    throws += 1
  }

  expect news.contains("at a discount")
}
