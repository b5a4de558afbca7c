// The reckoning at the end of a day. It can be put aside, to look at the floor.
import widgets/dialog
import ../game
import ../playback
import ../records
import ../rules/days
import ../rules/market { Market }
import ../stall/portrait { Portrait }
import ../words { francs }
import ./stars { Stars }

const results_id = "results"

pub fn are_results_open() -> Bool { not Window.find("#{results_id}", "id").is_empty() }

pub view Closing() {
  var is_open = true

  <p class="closed">
    "The stall has closed. " <button on.click={@is_open = true}>"See the results"</button>
  </p>
  if @is_open {
    <dialog.Dialog
      id={results_id}
      class="results"
      aria-labelledby="closing-title"
      on.close={@is_open = false}
    >
      <div class="closing">
        <Verdict market={playback.market_now}/>
        if records.is_unsaved(game.day) {
          <p class="alert warning" role="alert">
            "This result couldn't be saved, so it will be lost when you leave the page."
          </p>
        }
        <div class="buyers">
          for sale in playback.market_now.sales key sale.customer.id {
            <div><Portrait id={sale.customer.id} print={sale.customer.print} is_pleased/></div>
          }
        </div>
        <Accounts market={playback.market_now}/>
        <Choices/>
      </div>
    </dialog.Dialog>
  }
}

view Verdict(market: Market) {
  served = market.sales.size

  if game.day.target is some(target) {
    stars = days.stars(market, target)
    <div class="rating"><Stars count={stars}/></div>
    <h2 id="closing-title">"You served {served} of {served + market.line.size} customers"</h2>
    <p class="remark">{remark(stars, target)}</p>
  } else {
    <h2 id="closing-title">"You served {served.with_noun("customer", "customers")} tonight"</h2>
  }
}

fn remark(stars: Int, target: Int) -> Text {
  match stars {
    0 => "Serve half of them to earn a star."
    1 => "Serve them all to earn a second star."
    2 => "Take {francs(target)} to earn the third star."
    else => "The whole Grand Marché is talking about you."
  }
}

view Accounts(market: Market) {
  <dl>
    <dt>"Cloth sold"</dt>
    <dd>{francs(market.sales.sum(sale => sale.price))}</dd>
    <dt>"Chain bonuses"</dt>
    <dd>{francs(market.sales.sum(sale => sale.bonus))}</dd>
    <dt>"Bolts to spare"</dt>
    <dd>{francs(market.closing_bonus())}</dd>
    <dt class="total">"Takings"</dt>
    <dd class="total">{francs(market.takings())}</dd>
    if records.best(game.day) is some(best) {
      <dt class="muted">"Your best"</dt>
      <dd class="muted">{francs(best.takings)}</dd>
    }
  </dl>
}

view Choices() {
  is_won = playback.market_now.line.is_empty()

  <div class="row choices">
    <button class="ghost" on.click={game.undo()}>"Take back a throw"</button>
    <button class.primary={not is_won} autofocus={not is_won} on.click={game.open(game.day)}>
      "Play again"
    </button>
    if game.day.next() is some(next) {
      <button class.primary={is_won} autofocus={is_won} on.click={game.open(next)}>
        "On to {next.title}"
      </button>
    }
  </div>
}
