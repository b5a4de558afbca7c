// How close a count of spots comes to the true area.
import random
import ./aim { Aim }
import ./course { Panel }
import ./days { Day }
import ./pile { Pile }
import ./strip { Bolt, unroll }

// The square meters that a customer sees of a strip that's alone on the floor.
fn counted_area(aim: Aim, length: Int) -> F64 {
  F64(Pile().areas_with(unroll(Bolt { print: 0, length }, aim, []))[0]) / 400.0
}

// The most cloth that can unroll before one of its corners meets a wall.
fn longest_flat(aim: Aim) -> Int {
  (sin, cos) = (aim.angle.abs().to_radians().sin(), aim.angle.to_radians().cos())
  room_at_side = if aim.angle < 0.0 { aim.stand } else { 800.0 - aim.stand }
  min((550.0 - 45.0 * sin) / cos, (room_at_side - 45.0 * cos) / sin).to_int_clamped()
}

// The number of spots under each centimeter of a flat strip.
fn spots_along(aim: Aim, length: Int) -> List<Int> {
  [panel, ..] = course.panels(aim, F64(length)) else panic("a strip has a panel")
  var counts = List.filled(length, 0)
  for spot in 0..spot_count {
    place = spot_position(spot)
    if panel.covers(place) {
      counts[(place - panel.origin).dot(panel.along).to_int_clamped()] += 1
    }
  }

  counts
}

test "the spots repeat every 5 cm from left to right" {
  for spot in 0..spot_count {
    if spot % spots_in_row == 0 { continue }
    step = spot_position(spot) - spot_position(spot - 1)
    expect step.x.is_near(5.0, 1e-9) and step.y == 0.0
  }
}

// Since the spots repeat, the five stands that leave the most room answer for all the others.
test "every flat strip is counted to within 0.05 m², whatever its stand, angle and length" {
  set_time_limit(120s)
  from_wall = each(50.0, 51.0, 52.0, 53.0, 54.0)
  for turn in -160..=160 {
    aim = Aim(if turn < 0 { 800.0 - from_wall } else { from_wall }, F64(turn) / 2.0)
    var spots = 0
    for centimeter, count in spots_along(aim, longest_flat(aim)) {
      spots += count
      expect (F64(spots) / 400.0).is_near(F64(centimeter + 1) * 0.009, 0.05)
    }

    expect counted_area(aim, longest_flat(aim)) == F64(spots) / 400.0
  }
}

test "two flat strips that used to line up with the spots are counted closely" {
  expect counted_area(Aim(100.0, 38.5), 600).is_near(5.4, 0.05)
  expect counted_area(Aim(675.0, -59.0), 700).is_near(6.3, 0.05)
}

// The part of a convex shape that's at least this far in this direction.
fn cut(corners: [Vector], direction: Vector, limit: F64) -> List<Vector> {
  var kept = List<Vector>()
  for i, corner in corners {
    next = corners[(i + 1) % corners.size]
    (here, there) = (corner.dot(direction) - limit, next.dot(direction) - limit)
    if here >= 0.0 { kept.push(corner) }
    if (here >= 0.0) != (there >= 0.0) {
      kept.push(corner + (next - corner) * (here / (here - there)))
    }
  }

  kept
}

fn part_under(panel: Panel, corners: [Vector]) -> List<Vector> {
  var part: List<Vector> = corners
  for (axis, from, to) in [(panel.along, 0.0, panel.length), (panel.across, -45.0, 45.0)] {
    start = panel.origin.dot(axis)
    part = cut(cut(part, axis, start + from), -axis, -start - to)
  }

  part
}

// The square meters of a convex shape that none of these panels covers.
fn uncovered_area(corners: [Vector], panels: [Panel]) -> F64 {
  if corners.is_empty() { return 0.0 }
  if panels.first() is some(panel) {
    return uncovered_area(corners, panels[1..])
      - uncovered_area(part_under(panel, corners), panels[1..])
  }

  var twice = 0.0
  for i, corner in corners {
    twice += corner.turned_right().dot(corners[(i + 1) % corners.size])
  }

  twice.abs() / 20_000.0
}

// What `counted_area` should be, worked out from the panels' outlines and with no spots.
fn true_area(aim: Aim, length: Int, later_cloth: [Panel] = []) -> F64 {
  room = [Vector(0.0, 0.0), Vector(800.0, 0.0), Vector(800.0, 600.0), Vector(0.0, 600.0)]
  panels = course.panels(aim, F64(length))
  var area = 0.0
  for i, panel in panels {
    if panel.folds % 2 == 0 {
      area += uncovered_area(part_under(panel, room), panels[i + 1..] + later_cloth)
    }
  }

  area
}

// Of 8 m, the last 2.5 m comes back from the wall and hides as much again.
expect true_area(Aim(400.0, 0.0), 800).is_near(2.7, 1e-9)

test "a folded strip is counted to within 0.15 m², at every angle" {
  set_time_limit(120s)
  (stand, length) = each((50.0, 1800), (118.0, 1739), (401.0, 1400), (662.0, 1100), (749.0, 700))
  for turn in -160..=160 {
    aim = Aim(stand, F64(turn) / 2.0)
    expect counted_area(aim, length).is_near(true_area(aim, length), 0.15)
  }
}

type Stand = Int where 50 <= it <= 750
type HalfDegrees = Int where -160 <= it <= 160
type Length = Int where 0 <= it <= 1800

test "any strip is counted to within 0.15 m²" (stand: Stand, turn: HalfDegrees, length: Length) {
  aim = Aim(F64(stand), F64(turn) / 2.0)
  expect counted_area(aim, length).is_near(true_area(aim, length), 0.15)
}

fn true_areas(pile: Pile) -> List<F64> {
  var areas = List.filled(strip.print_count, 0.0)
  for level, layer in pile.layers {
    later_cloth = pile.layers[level + 1..].flat_map(above => above.strip.panels())
    areas[layer.strip.bolt.print] += true_area(
      layer.strip.aim,
      layer.strip.length,
      later_cloth: later_cloth,
    )
  }

  areas
}

test "each print is counted to within 0.15 m² as strips pile up, in 70 days of random throws" {
  set_time_limit(120s)
  day = each(Day.all)
  for seed in 0..10 {
    var rng = random.new(seed), market = day.open(seed)
    while not market.is_over() {
      market.play(0, Aim(F64(rng.between(50, 750)), F64(rng.between(-160, 160)) / 2.0))
      counted = market.pile.print_areas()
      for print, area in true_areas(market.pile) {
        expect (F64(counted[print]) / 400.0).is_near(area, 0.15)
      }
    }
  }
}
