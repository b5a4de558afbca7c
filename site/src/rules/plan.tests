import ./days { Day }
import ./solutions { Throw, mondays_win }

fn after_throws(day: Day, throws: [Throw]) -> Market {
  var market = day.open(0)
  for (slot, stand, angle) in throws { market.play(slot, Aim(F64(stand), F64(angle))) }
  market
}

// Each sale's buyer, the throw that laid its strip, its price and its bonus.
fn summary(plan: Plan) -> List<(Int, Int, Int, Int)> {
  plan.sales.map(sale => (sale.customer.id, sale.layer.throw, sale.price, sale.bonus))
}

test "a plan has every sale of a chain, in order" {
  market = Day.wednesday.open(0)
  plan = Plan(market, 1, Aim(450.0, -42.0))
  expect summary(plan) == [(0, 2, 14_000, 0), (1, 1, 14_000, 5000), (2, 0, 14_000, 10_000)]
  expect plan.total == 57_000 and plan.spare_bolts == 0
  expect market.line.filter(customer => plan.sells_to(customer)) == market.line[..3]
}

test "a plan leaves out the sales that have been made already" {
  plan = Plan(after_throws(:wednesday, [(1, 450, -42)]), 0, Aim(400.0, 0.0))
  expect plan.sales.is_empty() and plan.total == 0
}

test "a plan that serves the last customer counts the spare bolts" {
  market = after_throws(:monday, mondays_win[..4])
  plan = Plan(market, 0, Aim(350.0, 12.0))
  expect summary(plan) == [(3, 5, 12_000, 0)] and plan.spare_bolts == 2 and plan.total == 22_000
}
