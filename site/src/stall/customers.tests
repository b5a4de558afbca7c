import test_tabs { BrowserTab, css, wait }
import ../playing {
  bowl, bowl_all, faces, fills, first_words, let_go, open_day, open_stall, settle, strips, take_aim,
  takings, ticked,
}
import ../rules/aim { Aim }
import ../rules/days { Day }

with test_tabs

// Monday opens with two strips of 6 × 0.9 = 5.4 m². The indigo one crosses the scarlet one at 82°,
// and so hides 0.9 × 0.9 / sin 82° = 0.82 m² of it.
test "each customer counts only what's uncovered" {
  tab = open_stall()
  expect tab.texts(css(".customer h3"))
    == ["Ama Saffron Diamonds", "Ayélé Scarlet Fish", "Akou Indigo Swallows"]
  expect tab.texts(css(".seen")) == ["0 of 4 m²", "4.5 of 7 m²", "5.4 of 8 m²"]
  expect tab.texts(css("[aria-label='In line'] li")) == ["8 m²"]
}

test "the forecast leaves out cloth that would be folded over" {
  tab = open_stall()

  // Of 6 m, the last 0.5 m comes back from the wall and hides as much again: 5 × 0.9 = 4.5 m².
  take_aim(tab, 0, 400, 0)
  expect tab.texts(css(".forecast:not(.loss)")) == ["→ 4.5 ✓"]
  expect tab.count(css(".forecast.loss")) == 2
}

test "the forecast comes true, in the figure and in the bar" {
  tab = open_stall()
  (steady, changing) =
    (css(".customer:first-child .steady"), css(".customer:first-child .changing"))

  // The basket stops the bolt after 1.8 m, and 1.8 × 0.9 = 1.62 m².
  take_aim(tab, 0, 715, 0)
  expect tab.texts(css(".forecast:not(.loss)")) == ["→ 1.6"]
  expect tab.attribute(steady, "style") == "width: 0%;"
    and tab.attribute(changing, "style") == "width: 40%;"
  bowl(tab, 0, 715, 0)
  expect tab.texts(css(".seen"))[0] == "1.6 of 4 m²"
  expect tab.attribute(steady, "style") == "width: 40%;"
}

test "a tick, a smile and a full bar promise a sale at just enough, and not at one spot less" {
  (angle, spots, is_enough) = each((57, 1600, true), (58, 1599, false))
  monday = Day.monday.open(0)
  expect monday.pile.areas_with(monday.strip_for(0, Aim(280.0, F64(angle))))[0] == spots

  tab = open_stall()
  take_aim(tab, 0, 280, angle)
  ama = ".customer:first-child"
  expect tab.texts(css("{ama} .forecast")) == [if is_enough { "→ 4 ✓" } else { "→ 3.9" }]
  expect (tab.attribute(css("{ama} .changing"), "style") == "width: 100%;") == is_enough
  teeth = css("{ama} .portrait [fill='#fff'][stroke='#3d1a14']")
  expect (tab.count(teeth) == 1) == is_enough
  bowl(tab, 0, 280, angle)
  expect tab.has_text(css(".commentary"), "Ama bought") == is_enough
}

test "every customer's forecast comes true when long bolts fold over each other" {
  tab = open_day("Friday")
  bowl(tab, 0, 350, -42)
  bowl(tab, 0, 400, 0)
  take_aim(tab, 0, 350, 48)
  promised = tab.texts(css(".forecast"))
  expect tab.count(css(".forecast.loss")) == 2
  bowl(tab, 0, 350, 48)
  expect tab.texts(css(".seen b")).map(figure => "→ {figure}") == promised
}

test "a sale takes one strip, pays by the meter, and uncovers what was beneath" {
  tab = open_stall()
  bowl(tab, 0, 400, 0)
  expect strips(tab, "fill") == ["url(#face-1)", "url(#face-2)"]
  expect tab.texts(css(".seen")) == ["4.5 of 7 m²", "5.4 of 8 m²", "0 of 8 m²"]
  expect takings(tab) == "12,000 F"
}

test "a customer who steps up wears her own print" {
  tab = open_stall()
  bowl(tab, 0, 400, 0)
  expect fills(tab, ".customer", "path:first-child") == faces([1, 2, 0])
}

test "of two who want one print, the second gets no tick if the first will leave her too little" {
  tab = open_stall()
  bowl(tab, 1, 530, -33)
  bowl(tab, 2, 50, 6)
  take_aim(tab, 0, 370, 22)
  promised = ticked(tab)
  bowl(tab, 0, 370, 22)
  expect tab.texts(css(".commentary")) == ["Ama bought 4.1 m for 8,200 F."]
  expect promised == ["Ama"]
}

test "a tick is for the bolt that's held" {
  tab = open_stall()
  take_aim(tab, 2, 400, 30)
  expect tab.texts(css(".customer:nth-child(3) .figures span")) == ["5.4 of 8 m²", "→ 9.9 ✓"]
  expect ticked(tab) == ["Akou"]
  take_aim(tab, 1, 450, 30)
  expect tab.texts(css(".customer:nth-child(2) .figures span")) == ["4.5 of 7 m²", "→ 9 ✓"]
  expect ticked(tab) == ["Ayélé"]
}

fn at_stall(tab: BrowserTab) -> List<Text> { first_words(tab.texts(css(".customer"))) }

fn smiling(tab: BrowserTab) -> List<Text> {
  first_words(tab.texts(css(".customer:has([fill='#fff'][stroke='#3d1a14'])")))
}

fn with_full_bar(tab: BrowserTab) -> List<Text> {
  first_words(tab.texts(css(".customer:has(.changing[style='width: 100%;'])")))
}

test "of those who'd see enough, just the ones who go on to buy get a tick and a smile" {
  set_time_limit(120s)

  // This leaves Ama and Elom both within one bolt of enough saffron.
  tab = open_stall()
  bowl_all(tab, [(0, 100, -60), (1, 330, 11), (1, 300, -45), (0, 180, 44)])
  var outcomes = Set<Text>()
  for stand in [220, 370, 600] {
    for angle in -44..=44 by 22 {
      take_aim(tab, 0, stand, angle)
      (hopeful, ticks, smiles) = (with_full_bar(tab), ticked(tab), smiling(tab))
      bowl(tab, 0, stand, angle)
      served = hopeful.filter(name => not at_stall(tab).has(name))
      expect ticks == served and smiles == served
      outcomes.add("{served.size} of {hopeful.size}")
      tab.click("Take back the throw")
    }
  }

  expect ["1 of 1", "1 of 2", "2 of 2"].all(outcome => outcomes.has(outcome))
}

test "a forecast that's made while a bolt rolls leaves out the strip that's about to be sold" {
  tab = open_stall()
  let_go(tab, 0, 400, 0)
  wait(600ms)
  take_aim(tab, 0, 200, 0)
  (ayele, akou) = (".customer:nth-child(2)", ".customer:nth-child(3)")
  expect first_words(tab.texts(css("{ayele}, {akou}"))) == ["Ayélé", "Akou"]

  // They'd be 7.4 and 4 if Ama left that strip lying.
  expect tab.texts(css(":is({ayele}, {akou}) .forecast")) == ["→ 7.9 ✓", "→ 5.3"]
  expect tab.count(css(".strip .roll")) > 0
  settle(tab)
  expect at_stall(tab)[..2] == ["Ayélé", "Akou"]
  expect tab.texts(css(".customer:nth-child(-n + 2) .forecast")) == ["→ 7.9 ✓", "→ 5.3"]
}
