import icons { Icon }
import ../game
import ../playback
import ../rules/market { Lot }

// Offers a strip or a bolt, and withdraws it again. `name` tells a screen reader which.
pub view OfferButton(lot: Lot, name: Str) {
  is_on_offer = playback.market_now.is_on_offer(lot)

  <button
    class="offer plain"
    aria-label="Offer the {name}"
    aria-pressed={is_on_offer}
    aria-disabled={game.phase != :between_throws}
    on.click={game.toggle_offer(lot)}
  >
    <Icon name={icons.tag}/>
    if is_on_offer { "On offer" } else { "Offer" }
  </button>
}
