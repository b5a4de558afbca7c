// The customers at the stall, with how much each can see now, and would see after the next throw.
import ../forecast
import ../game
import ../playback
import ../rules/market { Customer }
import ../words { area_figure, square_meters }
import ./names { name_of }
import ./portrait { Portrait }
import ./queue { Queue, Waiting }

pub view Customers() {
  at_stall = playback.market_now.at_stall()

  <section aria-labelledby="customers-title">
    <h2 id="customers-title">"Customers"</h2>
    <div class="at-stall">
      for customer in at_stall { <Card customer={customer}/> }
      if at_stall.is_empty() { <p class="nobody muted">"Everybody has her cloth."</p> }
    </div>
    <Queue label="In line" count={playback.market_now.line.size - at_stall.size}>
      for customer in playback.market_now.line[at_stall.size..] {
        <Waiting
          print={customer.print}
          amount={square_meters(customer.wants)}
          is_ticked={forecast.would_buy(customer)}
        />
      }
    </Queue>
  </section>
}

view Card(customer: Customer) {
  seen = playback.areas_now[customer.print]
  foreseen = forecast.area_for(customer)
  expected = foreseen else seen
  is_buying = playback.selling?.customer == customer
  would_buy = forecast.would_buy(customer)
  is_won_over = if foreseen is none { seen >= customer.wants } else { would_buy }

  <article class="customer" class.buying={is_buying}>
    <div class="portrait">
      <Portrait id={customer.id} print={customer.print} is_pleased={is_buying or is_won_over}/>
    </div>
    <h3>{name_of(customer)} " " <small>{game.prints[customer.print].name()}</small></h3>
    if is_buying {
      <Meter customer={customer} seen={customer.wants} expected={customer.wants}/>
      <p class="figures"><b>"“I'll take it!”"</b></p>
    } else {
      <Meter customer={customer} seen={seen} expected={expected}/>
      <Figures customer={customer} seen={seen} expected={expected} would_buy={would_buy}/>
    }
  </article>
}

view Figures(customer: Customer, seen: Int, expected: Int, would_buy: Bool) {
  would_change = area_figure(expected) != area_figure(seen)

  <p class="figures">
    <span class="seen"><b>{area_figure(seen)}</b> " of {square_meters(customer.wants)}"</span>
    if would_change or would_buy {
      <span class="forecast" class.loss={would_change and expected < seen}>
        if would_change { "→ {area_figure(expected)}" }
        if would_buy { <b class="tick">" ✓"</b> }
      </span>
    }
  </p>
}

// The bar is solid as far as the throw leaves it alone, and striped where it would gain or lose.
view Meter(customer: Customer, seen: Int, expected: Int) {
  <div class="gauge" aria-hidden="true" style.color={game.prints[customer.print].color(:ground)}>
    <div class="changing" style.width="{percent(max(seen, expected), customer)}%"></div>
    <div class="steady" style.width="{percent(min(seen, expected), customer)}%"></div>
  </div>
}

fn percent(area: Int, customer: Customer) -> Int { min(area * 100 / customer.wants, 100) }
