import ./solutions { solution }

test "three stars can be won on every day that has a target" {
  day = each(Day.all)
  target = day.target else return
  var market = day.open(0)
  for (slot, stand, angle) in solution(day) { market.play(slot, Aim(F64(stand), F64(angle))) }

  expect stars(market, target) == 3
}

// These figures were taken from the game before it had offers.
test "with no offers, each day sells the same strips for the same money as it always has" {
  (day, strips, takings) = each(
    (Day.monday, "1 0 4 5", 65_000),
    (Day.tuesday, "0 1 3 2 6", 115_000),
    (Day.wednesday, "2 1 0 3 4 8 5", 122_000),
    (Day.thursday, "2 0 1 5 3 7", 119_600),
    (Day.friday, "0 2 1 6 5 4", 212_000),
    (Day.saturday, "1 0 5 4 3 7 6 2 8", 192_200),
  )
  var market = day.open(0)
  for (slot, stand, angle) in solution(day) { market.play(slot, Aim(F64(stand), F64(angle))) }

  expect market.sales.map(sale => "{sale.layer.throw}").join(" ") == strips
  expect market.takings() == takings
}

test "nobody is ready to buy when a day opens" {
  var market = each(Day.all).open(0)
  expect market.sell() is none and not market.is_over()
}

test "stars come with half of the customers, all of them, and the target" {
  var market =
    Market([], bolts([(0, 2), (0, 2), (0, 2), (0, 2)]), line([(0, 1), (0, 1), (0, 1), (0, 1)]))
  var earned = List<Int>()
  while not market.is_over() {
    market.play(0, Aim(400.0, 0.0))
    earned.push(stars(market, 16_001))
  }

  expect earned == [0, 1, 1, 2] and stars(market, 16_000) == 3
}

test "the first star takes three customers of five, and not two" {
  var market = Market([], bolts([(0, 2); 5]), line([(0, 1); 5]))
  var earned = List<Int>()
  while not market.is_over() {
    market.play(0, Aim(400.0, 0.0))
    earned.push(stars(market, 0))
  }

  expect earned == [0, 0, 1, 1, 3]
}

test "each night is dealt differently, and ends with a customer who can't be satisfied" {
  night = Day.night.open(1)
  expect night.bolts != Day.night.open(2).bolts and night.bolts.size == 5
  expect (night.line.last()?.wants else 0) > floor.spot_count
}

expect Day.saturday.next() == :night and Day.night.next() is none
