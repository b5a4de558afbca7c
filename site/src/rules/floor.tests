// How close a count of spots comes to the true area.
import ./aim { Aim }
import ./course
import ./pile { Pile }
import ./strip { Bolt, unroll }

// The square meters that a customer sees of a strip that's alone on the floor.
fn counted_area(aim: Aim, length: Int) -> F64 {
  F64(Pile().areas_with(unroll(Bolt { print: 0, length }, aim, []))[0]) / 400.0
}

// The most cloth that can unroll before one of its corners meets a wall.
fn longest_flat(aim: Aim) -> Int {
  (sin, cos) = (aim.angle.abs().to_radians().sin(), aim.angle.to_radians().cos())
  room_at_side = if aim.angle < 0.0 { aim.stand } else { 800.0 - aim.stand }
  min((550.0 - 45.0 * sin) / cos, (room_at_side - 45.0 * cos) / sin).to_int_clamped()
}

// The number of spots under each centimeter of a flat strip.
fn spots_along(aim: Aim, length: Int) -> List<Int> {
  [panel, ..] = course.panels(aim, F64(length)) else panic("a strip has a panel")
  var counts = List.filled(length, 0)
  for spot in 0..spot_count {
    place = spot_position(spot)
    if panel.covers(place) {
      counts[(place - panel.origin).dot(panel.along).to_int_clamped()] += 1
    }
  }

  counts
}

test "the spots repeat every 5 cm from left to right" {
  for spot in 0..spot_count {
    if spot % spots_in_row == 0 { continue }
    step = spot_position(spot) - spot_position(spot - 1)
    expect step.x.is_near(5.0, 1e-9) and step.y == 0.0
  }
}

// Since the spots repeat, the five stands that leave the most room answer for all the others.
test "every flat strip is counted to within 0.05 m², whatever its stand, angle and length" {
  set_time_limit(120s)
  from_wall = each(50.0, 51.0, 52.0, 53.0, 54.0)
  for turn in -160..=160 {
    aim = Aim(if turn < 0 { 800.0 - from_wall } else { from_wall }, F64(turn) / 2.0)
    var spots = 0
    for centimeter, count in spots_along(aim, longest_flat(aim)) {
      spots += count
      expect (F64(spots) / 400.0).is_near(F64(centimeter + 1) * 0.009, 0.05)
    }

    expect counted_area(aim, longest_flat(aim)) == F64(spots) / 400.0
  }
}

test "two flat strips that used to line up with the spots are counted closely" {
  expect counted_area(Aim(100.0, 38.5), 600).is_near(5.4, 0.05)
  expect counted_area(Aim(675.0, -59.0), 700).is_near(6.3, 0.05)
}
