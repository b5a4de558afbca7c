// The sales that the throw being aimed would make, and what they'd add to the takings.
import ../forecast
import ../frame/keys
import ../rules/market { Sale, spare_bolt_bonus }
import ../rules/plan { Plan }
import ../stage/marks { sale_color }
import ../words { francs, meters }
import ./names { name_of }

pub view PlannedSales() {
  <section class="plan" aria-label="The plan">
    if forecast.plan is some(plan) {
      if plan.sales.is_empty() {
        <p class="muted">"Nobody would buy on this throw."</p>
      } else {
        <Listed plan={plan}/>
      }
      <p class="total">"Total " <b>{francs(plan.total)}</b></p>
    }
  </section>
}

// A phone has to scroll to the list, so there the total is shown under the takings too.
pub view PlannedRise() {
  <p class="rise">
    if forecast.plan is some(plan) {
      "This throw "
      if plan.sales.is_empty() { "sells nothing" } else { <b>"+{francs(plan.total)}"</b> }
    }
  </p>
}

view Listed(plan: Plan) {
  <ol on.keydown={keys.keep_arrows(event)}>
    for place, sale in plan.sales key place { <Row place={place} sale={sale}/> }
    if plan.spare_bolts > 0 {
      <li class="spare">
        <b>{plan.spare_bolts.with_noun("spare bolt", "spare bolts")}</b>
        " {francs(plan.spare_bolts * spare_bolt_bonus)}"
      </li>
    }
  </ol>
}

view Row(place: Int, sale: Sale) {
  <li>
    <span class="order" style.background-color={sale_color(place)}>"{place + 1}"</span>
    <span>
      " " <b>{name_of(sale.customer)}</b>
      " {meters(sale.layer.strip.length)} for {francs(sale.price)}"
      <small>
        if sale.is_discounted { " at a discount" }
        if sale.bonus > 0 { " + {francs(sale.bonus)} bonus" }
      </small>
    </span>
  </li>
}
