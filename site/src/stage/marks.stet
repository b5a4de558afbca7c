// What's drawn over the cloth: the strips that the plan would sell, the one that's picked out in
// the pile's list, and a tag on each that's on offer.
import ../forecast
import ../motion
import ../playback
import ../rules/course { cloth_width, half_width }
import ../rules/strip { Strip }
import ../rules/vector { Vector }
import ../spotlight
import ./cloth { InPanel }
import ./labels

const sale_colors: List<Literal> = ["#ffe14d", "#7df9ff", "#ff9ff3", "#b6ff6b"]

// Strips often lie edge to edge, so each sale's outline and number share a color of their own.
pub fn sale_color(place: Int) -> Literal { sale_colors[place % sale_colors.size] }

live sold: List<Strip> = forecast.plan?.sales.map(sale => sale.layer.strip) else []

pub view Edges() {
  <g class="would-sell">
    for place, strip in @sold key place { <Edge strip={strip} color={sale_color(place)}/> }
  </g>
  if spotlight.layer is some(layer) {
    <g class="spotlit"><Edge strip={layer.strip} color="#fff"/></g>
  }
}

pub view Labels() {
  live offered: List<Strip> = playback.market_now.pile.layers
    .filter(
      layer => playback.market_now.is_on_offer(:strip(layer.throw))
        and motion.moving?.throw != layer.throw
    )
    .map(layer => layer.strip)

  // The tags choose first, so that they keep still while the player aims.
  live points = labels.places(@offered + @sold)

  <g>
    for i, strip in @offered key i { <OfferTag print={strip.bolt.print} point={@points[i]}/> }
    for place, point in @points[@offered.size..] key place { <Number place={place} point={point}/> }
  </g>
}

// The whole of a strip, even where it's covered.
view Edge(strip: Strip, color: Literal) {
  <g stroke={color}>
    for i, panel in strip.panels() key i {
      <InPanel panel={panel}>
        <rect class="casing" y={-half_width} width={panel.length} height={cloth_width}/>
        <rect class="edge" y={-half_width} width={panel.length} height={cloth_width}/>
      </InPanel>
    }
  </g>
}

view Number(place: Int, point: Vector) {
  <g class="sale-number" transform="translate({point.x} {point.y})">
    <circle r="23" fill={sale_color(place)}/>
    <text y="11">"{place + 1}"</text>
  </g>
}

// It has a swatch, since its strip may be buried under another print.
view OfferTag(print: Int, point: Vector) {
  <g class="offer-tag" transform="translate({point.x} {point.y})">
    <rect class="card" x="-33" y="-24" width="66" height="48" rx="9"/>
    <rect class="swatch" x="-27" y="2" width="54" height="16" rx="4" fill="url(#face-{print})"/>
    <text y="-3">"Offer"</text>
  </g>
}
