import ./market { Customer }
import ./strip { Bolt }

expect suggest(Market([], [], [])) is none

test "it finds the one bolt that can make a sale, and the diagonal that it needs" {
  bolts = [Bolt { print: 0, length: 800 }, Bolt { print: 1, length: 800 }]
  var market = Market([], bolts, [Customer { id: 0, print: 1, wants: 2800 }])
  throw = suggest(market) else panic("there's a throw to make")
  market.play(throw.slot, throw.aim)
  expect throw.slot == 1 and market.line.is_empty()
  expect suggest(market) is none
}
