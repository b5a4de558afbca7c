import test_tabs { BrowserTab, css, wait }
import ../playing {
  bowl, faces, fills, let_go, open_day, open_pile, open_stall, pile_row, pile_shown, settle,
  take_aim, top_strip_length,
}
import ../rules/model { Lie }
import ../stage/drawing { is_outline_of }

with test_tabs

const swallows = Lie { stand: 650.0, angle: -44.0, length: 700.0 }
const hibiscus = Lie { stand: 160.0, angle: 44.0, length: 700.0 }

fn is_lit(tab: BrowserTab, lie: Lie) -> Bool { is_outline_of(tab, ".spotlit > g", lie) }
fn is_dark(tab: BrowserTab) -> Bool { tab.count(css(".spotlit")) == 0 }

test "the pile lists the strips top first, and follows the floor" {
  tab = open_day("Wednesday")
  open_pile(tab)

  // The top strip is 6.3 m², but its count of spots is just under that, and is rounded down.
  expect pile_shown(tab) == [
    "Indigo Swallows 7 m long, 6.2 m² in view",
    "Violet Records 7 m long, 5.4 m² in view",
    "Scarlet Hibiscus 7 m long, 1.8 m² in view",
    "Lagoon Eyes 7 m long, 1.6 m² in view",
  ]
  expect fills(tab, ".pile li", "> svg rect") == faces([3, 0, 1, 2])
  bowl(tab, 1, 450, -42)
  expect pile_shown(tab)
    == ["Violet Records 6 m long, 5.4 m² in view", "Indigo Swallows 7 m long, 6.2 m² in view"]
  tab.click("The pile")
  expect pile_shown(tab) == []
}

test "two strips of one print are each listed with their own area" {
  tab = open_stall()
  bowl(tab, 1, 350, -60)
  tab.click("The pile")
  expect pile_shown(tab) == [
    "Scarlet Fish 5 m long, 3.1 m² in view",
    "Indigo Swallows 6 m long, 5.4 m² in view",
    "Scarlet Fish 6 m long, 3.7 m² in view",
  ]
}

test "an empty pile says so, and a strip that met a basket is listed as it lies" {
  tab = open_day("Tuesday")
  tab.click("The pile")
  expect tab.is_visible("There's no cloth on the floor.")
  bowl(tab, 0, 400, 0)
  expect tab.texts(css(".pile .about small")) == ["2.1 m long, 1.9 m² in view"]
}

test "pointing at a row or focusing it outlines its strip, for as long as that lasts" {
  tab = open_day("Wednesday")
  open_pile(tab)

  // Opening the list may have scrolled a row under the mouse.
  tab.hover(css("h1"))
  expect is_dark(tab)
  tab.hover(css(pile_row(3)))
  expect is_lit(tab, hibiscus)
  tab.press("tab")
  expect is_lit(tab, swallows)
  tab.hover(css("h1"))
  expect is_lit(tab, swallows)
  tab.focus("Bowl")
  expect is_dark(tab)
  tab.hover(css(pile_row(3)))
  tab.press_in("The pile", "enter")
  expect is_dark(tab)
}

test "a row that's touched stays outlined once the finger lifts" {
  tab = open_day("Wednesday", is_touch_screen: true)
  open_pile(tab)
  tab.resize(390, 800)
  tab.tap(css("{pile_row(3)} .about"))
  expect is_lit(tab, hibiscus) and tab.is_disabled("Take back the throw")
}

test "a sold strip's outline doesn't come back with it" {
  tab = open_day("Wednesday")
  open_pile(tab)
  take_aim(tab, 1, 450, -42)
  tab.click("Bowl")
  tab.focus(css(pile_row(4)))
  expect is_lit(tab, hibiscus)
  settle(tab)
  tab.press("z")
  expect pile_shown(tab).size == 4 and is_dark(tab)
}

test "the up arrow doesn't bowl from the list" {
  tab = open_day("Wednesday")
  open_pile(tab)
  tab.press_in(css(pile_row(2)), "up")
  expect tab.is_disabled("Take back the throw")
}

test "a strip that's still unrolling is listed as it will lie" {
  tab = open_stall()
  open_pile(tab)
  let_go(tab, 1, 350, -60)
  wait(200ms)
  expect 0 < top_strip_length(tab) < 100
  expect pile_shown(tab)[0] == "Scarlet Fish 5 m long, 3.1 m² in view"
}
