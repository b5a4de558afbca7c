// What's drawn over the floor while a sale is being made.
import ../rules/floor
import ../rules/market { Sale }
import ../rules/strip { Strip }
import ../words { francs }
import ./panels { Band, OverPanels }

// Flashes over the strip that's being sold, even where it's covered, and shrinks as it's rolled up.
pub view SaleFlash(strip: Strip, length: Int) {
  <OverPanels strip={strip}>
    view shape(_) { <Band class="outline" length={length}/> }
  </OverPanels>
}

pub view PriceTag(sale: Sale) {
  x = sale.layer.strip.aim.stand.clamp(150.0, floor.width - 150.0)

  <g transform="translate({x} {floor.depth - 130.0})">
    <g class="price-tag">
      <text font-size="46">"+{francs(sale.price)}"</text>
      if sale.bonus > 0 {
        <text y="40" font-size="28">"Chain +{francs(sale.bonus)}"</text>
      }
    </g>
  </g>
}
