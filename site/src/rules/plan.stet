// What a throw would sell and earn. It's found by playing the throw on a copy of the market.
import ./aim { Aim }
import ./market { Customer, Market, Sale }

pub type Plan {
  pub readonly sales: List<Sale>,

  // The bolts that would earn a bonus, because everybody had been served.
  pub readonly spare_bolts: Int,

  // How much the takings would rise.
  pub readonly total: Int,
}

pub fn Plan.new(market: Market, slot: Int, aim: Aim) -> Plan {
  require not market.is_over()

  // The throw makes just these sales, in this order, and the takings rise by just this much.
  claim if market.after(slot, aim) returns outcome {
    identical(outcome.sales, market.sales + result.sales)
      and outcome.takings() == market.takings() + result.total
      and result.spare_bolts == if outcome.line.is_empty() { outcome.bolts.size } else { 0 }
  }

  // The total promises nothing that the list doesn't account for.
  claim result.total
    == result.sales.sum(sale => sale.price + sale.bonus) + result.spare_bolts * 5000

  outcome = market.after(slot, aim)
  Plan {
    sales: outcome.sales[market.sales.size..],
    spare_bolts: if outcome.line.is_empty() { outcome.bolts.size } else { 0 },
    total: outcome.takings() - market.takings(),
  }
}

pub fn Plan.sells_to(self, customer: Customer) -> Bool {
  @sales.any(sale => sale.customer == customer)
}
