// Steps and questions that the page's tests share.
import json
import test_tabs { BrowserTab, css, open_blank_tab, wait }
import ./rules/days { Day }
import ./rules/diary { Diary, Entry }
import ./rules/solutions { Throw }

// A test that makes a sound has to run in Chromium, which is slower. A touch screen gets
// larger controls.
pub fn open_stall(is_touch_screen: Bool = false) -> BrowserTab {
  tab = open_blank_tab()
  if is_touch_screen { tab.add_touch_screen() }
  tab.store(:local, "wax-prints.muted", "true")
  tab.visit("/")
  tab
}

// The window is a width and a height in pixels.
pub fn open_day(day: Str, window: (Int, Int)? = none, is_touch_screen: Bool = false) -> BrowserTab {
  tab = open_stall(is_touch_screen: is_touch_screen)
  if window is some((width, height)) { tab.resize(width, height) }
  go_to(tab, day)
  tab
}

// Sets a scene without playing it, by reloading on a kept day. A night has the deal of seed 0.
pub fn reopen_after(tab: BrowserTab, day: Day, throws: [Throw]) {
  entries =
    throws.map(((slot, stand, angle)) => Entry { slot, stand: F64(stand), angle: F64(angle) })
  diary = Diary { day, seed: day.seed else 0, throws: entries }
  tab.store(:local, "wax-prints.day", json.encode(diary))
  tab.reload()
}

// Leaves one bolt at hand, which (0, 150, 50) sells.
pub fn reopen_on_nights_last_bolt(tab: BrowserTab) { reopen_after(tab, :night, [(0, 50, -80); 4]) }

pub fn go_to(tab: BrowserTab, day: Str) {
  tab.click(css(".day-picker"))
  tab.click(css("[role=option] .title", text: day))

  // Until then the page has to ask where the next click is, which only Chromium can say.
  wait(410ms)
}

pub fn take_aim(tab: BrowserTab, slot: Int, stand: Int, angle: Int) {
  tab.click(css(".slot:nth-child({slot + 1}) .bolt"))
  tab.type("Walk", "{stand}")
  tab.type("Aim", "{angle}")
}

// Makes a throw, and leaves it rolling.
pub fn let_go(tab: BrowserTab, slot: Int, stand: Int, angle: Int) {
  take_aim(tab, slot, stand, angle)
  tab.click("Bowl")
}

pub fn bowl(tab: BrowserTab, slot: Int, stand: Int, angle: Int) {
  let_go(tab, slot, stand, angle)
  settle(tab)
}

pub fn bowl_all(tab: BrowserTab, throws: [Throw]) {
  for (slot, stand, angle) in throws { bowl(tab, slot, stand, angle) }
}

// Makes one sale, and then wastes the other six bolts on a basket.
pub fn lose_monday(tab: BrowserTab) {
  bowl(tab, 0, 400, 0)
  for _ in 0..6 { bowl(tab, 0, 715, 0) }
}

// Waits for a throw, and for any sales that follow it.
pub fn settle(tab: BrowserTab) {
  tab.set_frame_rate(4)
  wait(20s)
}

pub fn takings(tab: BrowserTab) -> Text { tab.texts(css(".takings b")).join("") }

pub fn strip_count(tab: BrowserTab) -> Int { tab.count(css(".strip")) }

// An attribute of the first panel of each strip, from the floor up.
pub fn strips(tab: BrowserTab, attribute: Str) -> List<Text> {
  List.filled_by(tab.count(css(".strip")), i => {
    tab.attribute(css(".strip:nth-child({i + 1}) > :first-child .cloth"), attribute) else ""
  })
}

pub fn top_strip_length(tab: BrowserTab) -> Int {
  strips(tab, "width").last()?.to_int() else panic("there's a strip on the floor")
}

// The fill of one shape in each item of a row.
pub fn fills(tab: BrowserTab, item: Str, shape: Str) -> List<Text> {
  List.filled_by(tab.count(css(item)), i => {
    tab.attribute(css("{item}:nth-child({i + 1}) {shape}"), "fill") else ""
  })
}

pub fn faces(prints: [Int]) -> List<Text> { prints.map(print => "url(#face-{print})") }

// The day as it's drawn, whatever is being aimed: its prints, baskets, pile, bolts, line and money,
// and the offers that are listed.
pub fn day_shown(tab: BrowserTab) -> List<Text> {
  baskets = List.filled_by(tab.count(css(".basket")), i => {
    tab.attribute(css(":nth-child({i + 1} of .basket)"), "transform") else ""
  })

  tab.texts(css(".day-picker, .takings, .customer h3, .seen, .bolt, .offer, .queue li"))
    + baskets
    + fills(tab, ".slot", ".bolt rect")
    + fills(tab, "[aria-label='Next up'] li", "rect")
    + fills(tab, "[aria-label='In line'] li", "rect")
    + ["fill", "width"].flat_map(attribute => strips(tab, attribute))
}

// Each line of the plan, and then its total.
pub fn plan_shown(tab: BrowserTab) -> List<Text> { tab.texts(css(".plan li, .plan p")) }

// The guide, the plan and the bolt in her hands come and go together.
pub fn is_guide_shown(tab: BrowserTab) -> Bool {
  is_drawn = tab.count(css(".guide")) == 1
  expect (plan_shown(tab) != []) == is_drawn
  expect (tab.count(css("#stage > g > .roll")) == 1) == is_drawn
  is_drawn
}

pub fn first_words(texts: [Text]) -> List<Text> { texts.map(text => "{text.cut(' ').0}") }

// The names of those at the stall who have a tick.
pub fn ticked(tab: BrowserTab) -> List<Text> {
  first_words(tab.texts(css(".customer", showing: "✓")))
}

// A row of the pile's list, counting from 1 at the top.
pub fn pile_row(row: Int) -> Text { ".pile li:nth-child({row})" }

pub fn pile_shown(tab: BrowserTab) -> List<Text> { tab.texts(css(".pile .about")) }

pub fn toggle_bolt(tab: BrowserTab, slot: Int) {
  tab.click(css(".slot:nth-child({slot + 1}) .offer"))
}

pub fn open_pile(tab: BrowserTab) {
  if tab.attribute(css(".pile .opener"), "aria-expanded") == "false" { tab.click("The pile") }
}

pub fn toggle_strip(tab: BrowserTab, row: Int) {
  open_pile(tab)
  tab.click(css("{pile_row(row)} .offer"))
}

// What's marked as on offer: the bolts at hand, and then the strips, top first. It opens the pile.
pub fn on_offer(tab: BrowserTab) -> List<Text> {
  open_pile(tab)
  var found = List<Text>()
  for holder in [".slot", ".pile li"] {
    for place in 1..=tab.count(css(holder)) {
      button = css("{holder}:nth-child({place}) .offer")
      is_marked = tab.texts(button) == ["On offer"]
      expect tab.attribute(button, "aria-pressed") == "{is_marked}"
      if is_marked { found.push(tab.name_of(button).replace("Offer the ", "")) }
    }
  }

  found
}
