import test_tabs { css }
import ../playing { bowl, faces, open_stall, settle, strip_count, strips }

with test_tabs

const stage = css("#stage")

test "pointing aims, and a click bowls" {
  tab = open_stall()
  tab.point_at(stage, 600.0, 350.0)
  expect tab.value("Aim") == "45" and tab.count(css(".strip")) == 2
  tab.pointer_down()
  tab.pointer_up()
  expect tab.count(css(".strip")) == 3
}

test "dragging the seller walks her, and never bowls" {
  tab = open_stall()
  tab.point_at(stage, 400.0, 640.0)
  tab.pointer_down()
  tab.point_at(stage, 200.0, 300.0)
  tab.pointer_up()
  expect tab.value("Walk") == "200" and tab.value("Aim") == "0" and tab.count(css(".strip")) == 2
  tab.point_at(stage, 500.0, 640.0)
  expect tab.value("Walk") == "200"
}

test "letting go behind the seller or off the floor calls the throw off" {
  (x, y) = each((300.0, 640.0), (900.0, 300.0))
  tab = open_stall()
  tab.point_at(stage, 300.0, 300.0)
  tab.pointer_down()
  tab.point_at(stage, x, y)
  tab.pointer_up()
  expect tab.count(css(".strip")) == 2
}

test "a touch that's interrupted throws nothing, and the next one works" {
  tab = open_stall()
  tab.finger_down(stage, 300.0, 300.0)
  tab.cancel_touch()
  expect tab.count(css(".strip")) == 2
  tab.finger_down(stage, 300.0, 300.0)
  tab.finger_move(stage, 100.0, 250.0)
  tab.finger_up()
  expect tab.value("Aim") == "-45" and tab.count(css(".strip")) == 3
}

test "a second finger neither aims nor bowls" {
  tab = open_stall()
  tab.finger_down(stage, 100.0, 250.0)
  tab.finger_down(stage, 700.0, 250.0, finger: 2)
  tab.finger_up(finger: 2)
  expect tab.value("Aim") == "-45" and tab.count(css(".strip")) == 2
  tab.finger_up()
  expect tab.count(css(".strip")) == 3
}

test "taking back a throw doesn't call off a press, which then makes that throw again" {
  tab = open_stall()
  bowl(tab, 0, 715, 0)
  tab.point_at(stage, 400.0, 300.0)
  tab.pointer_down()
  tab.press("z")
  expect strip_count(tab) == 2
  tab.pointer_up()
  settle(tab)
  expect strips(tab, "width") == ["600", "600", "180"] and strips(tab, "fill") == faces([1, 2, 0])
}
