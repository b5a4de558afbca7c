// A line under the floor that says what has just happened.
import ../frame/keys
import ../game
import ../hint
import ../playback
import ../rules/market { Sale }
import ../rules/strip { Bolt, Strip }
import ../words { francs, meters }
import ./names { name_of }

pub view Commentary() {
  <p class="commentary" role="status" on.keydown={keys.keep_arrows(event)}>{latest_news()}</p>
}

fn latest_news() -> Text {
  if game.phase.is_playing_out { return "" }
  if hint.ask.running { return "Nana Benz is looking over your floor…" }
  if hint.suggestion is some(throw) {
    return describe_advice(playback.market_now.at_hand()[throw.slot])
  }

  if not game.has_begun { return game.day.lesson }
  sales = playback.market_now.sales[playback.market_now.sales.size - playback.market_now.chain..]
  if not sales.is_empty() { return sales.map(sale => describe_sale(sale)).join(" ") }
  playback.market_now.pile.layers.last().map(layer => describe_throw(layer.strip)) else ""
}

fn describe_advice(bolt: Bolt) -> Text {
  name = game.prints[bolt.print].name()
  "Nana Benz says, “Send the {meters(bolt.length)} of {name} along my arrow.”"
}

fn describe_sale(sale: Sale) -> Text {
  bonus = if sale.bonus > 0 { ", with a chain bonus of {francs(sale.bonus)}" } else { "" }
  discount = if sale.is_discounted { " at a discount" } else { "" }
  length = meters(sale.layer.strip.length)
  "{name_of(sale.customer)} bought {length} for {francs(sale.price)}{discount}{bonus}."
}

fn describe_throw(strip: Strip) -> Text {
  name = game.prints[strip.bolt.print].name()
  if strip.has_run_out() { return "All {meters(strip.length)} of {name} unrolled." }
  "A basket stopped the {name} after {meters(strip.length)}."
}
