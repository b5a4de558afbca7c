// What's drawn over the floor while a sale is being made.
import ../rules/course { cloth_width, half_width }
import ../rules/floor
import ../rules/market { Sale }
import ../rules/strip { Strip }
import ../words { francs }
import ./cloth { InPanel }

// Shows the whole of the sold strip, even where it's covered.
pub view Outline(strip: Strip, length: Int) {
  for i, panel in strip.panels() key i {
    <InPanel panel={panel}>
      <rect class="outline" y={-half_width} width={length} height={cloth_width}/>
    </InPanel>
  }
}

pub view PriceTag(sale: Sale) {
  x = sale.layer.strip.aim.stand.clamp(150.0, floor.width - 150.0)

  <g transform="translate({x} {floor.depth - 130.0})">
    <g class="price-tag">
      <text font-size="46">"+{francs(sale.price)}"</text>
      if sale.bonus > 0 {
        <text y="40" font-size="28">"Chain +{francs(sale.bonus)}"</text>
      }
    </g>
  </g>
}
