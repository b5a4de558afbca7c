import test_tabs { BrowserTab, css, wait }
import ../playing {
  is_guide_shown, let_go, open_day, open_stall, plan_shown, settle, strips, take_aim, takings,
  ticked,
}
import ../rules/model { Lie }
import ./drawing { drawn_at, patches, spots }

with test_tabs

test "the guide has the print where cloth would lie face up, and is dark where it wouldn't" {
  // These fold four times, three times over themselves, and not at all because of a basket.
  (stand, angle, length) = each((350, 48, 1800.0), (400, 0, 1800.0), (230, 0, 268.0))
  tab = open_day("Friday")
  take_aim(tab, 2, stand, angle)
  guide = patches(tab, ".guide", "rect")
  lie = Lie { stand: F64(stand), angle: F64(angle), length }
  for spot in spots() {
    due = lie.walls_met(spot.x, spot.y)
      .map(walls => if walls % 2 == 0 { "url(#face-2)" } else { "#1c1633" })
    expect drawn_at(guide, spot) == due
  }
}

const stage = css("#stage")

// This bolt rolls for over two seconds, and sells nothing.
fn start_a_long_roll() -> BrowserTab {
  tab = open_day("Friday")
  let_go(tab, 1, 60, 0)
  tab
}

type Move =
  | bolt
  | bolt_key
  | walk_slider
  | aim_slider
  | walk_key
  | aim_key
  | mouse
  | finger
  | seller

test "the guide comes back during a throw as soon as she does anything to aim" {
  set_time_limit(120s)
  tab = start_a_long_roll()
  wait(100ms)
  expect not is_guide_shown(tab)
  match each(Move.all) {
    :bolt => tab.click(css(".slot:first-child .bolt"))
    :bolt_key => tab.press("3")
    :walk_slider => tab.type("Walk", "300")
    :aim_slider => tab.type("Aim", "20")
    :walk_key => tab.press("d")
    :aim_key => tab.press("left")
    :mouse => {
      tab.point_at(stage, 300.0, 300.0)
      tab.pointer_down()
    }
    :finger => tab.finger_down(stage, 300.0, 300.0)
    :seller => tab.finger_down(stage, 300.0, 640.0)
  }

  expect is_guide_shown(tab) and strips(tab, "width").size == 1
}

test "a mouse that passes over the floor brings the guide back only once the throw has played out" {
  set_time_limit(120s)
  tab = start_a_long_roll()
  tab.set_frame_rate(10)
  for x in [100.0, 300.0, 560.0] {
    wait(500ms)
    tab.point_at(stage, x, 50.0)
    expect not is_guide_shown(tab)
  }

  if each(true, false) { tab.press("3") } else { settle(tab) }
  expect is_guide_shown(tab) and tab.value("Aim") == "45"

  // Once it's back, it follows the mouse.
  tab.point_at(stage, 60.0, 50.0)
  expect is_guide_shown(tab) and tab.value("Aim") == "0"
}

test "a throw that's aimed during another makes the sale that its plan gave" {
  tab = open_day("Tuesday")
  let_go(tab, 1, 100, 0)
  wait(600ms)
  take_aim(tab, 0, 450, 36)
  expect is_guide_shown(tab) and plan_shown(tab) == ["1 Dédé 11 m for 22,000 F", "Total 22,000 F"]
  tab.click("Bowl")
  settle(tab)
  expect tab.texts(css(".commentary")) == ["Dédé bought 11 m for 22,000 F."]
  expect takings(tab) == "22,000 F"
  expect strips(tab, "width") == ["900"] and strips(tab, "fill") == ["url(#face-1)"]
}

test "somebody whom the rolling bolt will serve has no forecast, and isn't planned for again" {
  tab = open_stall()
  take_aim(tab, 0, 400, 0)
  expect ticked(tab) == ["Ama"] and tab.count(css(".customer:first-child .forecast")) == 1
  tab.click("Bowl")
  wait(600ms)
  take_aim(tab, 2, 400, 0)
  expect tab.has_text(css(".customer:first-child"), "Ama")
  expect tab.count(css(".customer:first-child .forecast")) == 0 and ticked(tab) == []
  expect plan_shown(tab) == ["Nobody would buy on this throw.", "Total 0 F"]
}
