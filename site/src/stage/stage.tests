import test_tabs { BrowserTab, becomes_true, css, wait }
import ../playing { bowl, bowl_all, open_day, open_stall, take_aim }
import ../rules/model { Lie }
import ../rules/vector { Vector }
import ./drawing { Patch, drawn_at, due_at, patches, spots }

with test_tabs

fn drawn_cloth(tab: BrowserTab) -> List<Patch> {
  List
    .filled_by(tab.count(css(".strip")), i => ".strip:nth-child({i + 1})")
    .flat_map(strip => patches(tab, strip, ".cloth"))
}

// The square meters of each of these prints that are drawn face up, rounded down to a tenth.
fn areas_drawn(tab: BrowserTab, prints: [Int]) -> List<F64?> {
  cloth = drawn_cloth(tab)
  fills = spots().map(spot => drawn_at(cloth, spot))
  prints.map(print => some(F64(fills.count(fill => fill == "url(#face-{print})") / 40) / 10.0))
}

fn areas_counted(tab: BrowserTab) -> List<F64?> {
  tab.texts(css(".seen b")).map(figure => figure.to_float())
}

// These cross each other and meet all four walls. The first folds four times, and a basket stops
// the last.
const friday_strips = [
  (2, Lie { stand: 350.0, angle: 48.0, length: 1800.0 }),
  (0, Lie { stand: 350.0, angle: -42.0, length: 1600.0 }),
  (1, Lie { stand: 230.0, angle: 0.0, length: 268.0 }),
]

fn lay_friday_strips(tab: BrowserTab) { bowl_all(tab, [(2, 350, 48), (0, 350, -42), (0, 230, 0)]) }

test "the right side of the right strip is drawn at every spot, and that's what customers count" {
  tab = open_day("Friday")
  lay_friday_strips(tab)
  cloth = drawn_cloth(tab)
  for spot in spots() { expect drawn_at(cloth, spot) == due_at(friday_strips, spot) }

  expect areas_counted(tab) == areas_drawn(tab, [0, 1, 2])
}

// Attributes don't show what a clip or a style does, so this asks the browser what's under the
// mouse.
test "the browser puts the cloth there too, and none of it beyond the walls" {
  set_time_limit(120s)
  tab = open_day("Friday")
  lay_friday_strips(tab)

  // No guide gets in the way during a throw, and this one goes nowhere while the test doesn't wait.
  tab.click("Bowl")
  var compared = 0
  for (_, lie) in friday_strips {
    for along in 30..lie.length.to_int_clamped() by 150 {
      for across in [-35.0, 35.0] {
        (x, y) = lie.place_of(F64(along), across)

        // The walls' shade would catch the mouse, and so would the lines along a strip's edge.
        if not (15.0 < x < 785.0 and 15.0 < y < 585.0) { continue }
        found = cloth_under_mouse(tab, x, y)
        if tab.count(css(".shadow:hover, .selvedge:hover")) > 0 { continue }
        expect found == due_at(friday_strips, Vector(x, y))
        compared += 1
      }
    }
  }

  expect compared >= 40
  for x in 0..=800 by 50 { expect cloth_under_mouse(tab, F64(x), 620.0) is none }
}

fn cloth_under_mouse(tab: BrowserTab, x: F64, y: F64) -> Text? {
  tab.point_at(css("#stage"), x, y)
  if tab.count(css(".cloth:hover")) == 0 { return none }
  tab.attribute(css(".cloth:hover"), "fill")
}

test "cloth is cut off exactly at the walls" {
  tab = open_stall()
  expect tab.count(css("[clip-path='url(#within-walls)'] > :is(.strip, .guide)")) == 3
  expect ["x", "y", "width", "height"].map(
    name => tab.attribute(css("#within-walls > *"), name) else "0"
  ) == ["0", "0", "800", "600"]
}

test "a basket is drawn where it stops cloth, and as large" {
  tab = open_stall()
  basket = ".basket[transform='translate(90 90) scale(1.15)']"

  // Its rim reaches 39 + 1 from its center, and 40 × 1.15 = 46 cm.
  expect tab.count(css("{basket} > [r='39'][stroke-width='2']")) == 1
}

test "a back is its print under a pale wash, which a face hasn't got" {
  tab = open_stall()
  wash = "rect:last-child[fill='#f1e8d6'][fill-opacity='0.84']"
  for print in 0..6 {
    expect tab.count(css("#back-{print} > {wash}")) == 1
      and tab.count(css("#face-{print} > {wash}")) == 0
  }
}

test "customers count what's drawn while a bolt rolls" {
  tab = open_day("Friday")
  bowl(tab, 0, 350, -42)
  take_aim(tab, 1, 350, 48)
  tab.set_frame_rate(4)
  tab.click("Bowl")
  for _ in 0..4 {
    wait(600ms)
    expect tab.count(css(".strip:nth-child(2) .roll")) > 0
    expect areas_counted(tab) == areas_drawn(tab, [0, 1, 2])
  }
}

test "a sold strip is outlined where it lies, and customers count what it uncovers as it goes" {
  tab = open_stall()
  take_aim(tab, 0, 400, 0)
  tab.set_frame_rate(10)
  tab.click("Bowl")
  expect becomes_true(3s, () => tab.count(css(".outline")) > 0)
  outline = patches(tab, "#stage > [clip-path]", ".outline")
  sold = Lie { stand: 400.0, angle: 0.0, length: 600.0 }
  for spot in spots() {
    expect (drawn_at(outline, spot) is none) == (sold.walls_met(spot.x, spot.y) is none)
  }

  wait(1400ms)
  expect tab.count(css(".strip .roll")) > 0 and areas_counted(tab) == areas_drawn(tab, [1, 2])
}
