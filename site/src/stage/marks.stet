// What's drawn over the cloth: the strips that the plan would sell, the one that's picked out in
// the pile's list, and a tag on each that's on offer.
import ../forecast
import ../motion
import ../playback
import ../rules/strip { Strip }
import ../rules/vector { Vector }
import ../spotlight
import ./labels
import ./panels { Band, OverPanels }

const sale_colors: List<Literal> = ["#ffe14d", "#7df9ff", "#ff9ff3", "#b6ff6b"]

// Strips often lie edge to edge, so each sale's outline and number share a color of their own.
pub fn sale_color(place: Int) -> Literal { sale_colors[place % sale_colors.size] }

live sold: List<Strip> = forecast.plan?.sales.map(sale => sale.layer.strip) else []

pub view Highlights() {
  <g class="would-sell">
    for place, strip in @sold key place { <Highlight strip={strip} color={sale_color(place)}/> }
  </g>
  if spotlight.layer is some(layer) {
    <g class="spotlit"><Highlight strip={layer.strip} color="#fff"/></g>
  }
}

pub view Labels() {
  live offered: List<Strip> = playback.market_now.pile.layers
    .filter(
      layer => playback.market_now.is_on_offer(:strip(layer.throw))
        and motion.moving?.throw != layer.throw
    )
    .map(layer => layer.strip)

  // The tags choose first, so that they keep still while the player aims.
  live points = labels.places(@offered + @sold)

  <g>
    for i, strip in @offered key i { <OfferTag print={strip.bolt.print} point={@points[i]}/> }
    for place, point in @points[@offered.size..] key place { <Number place={place} point={point}/> }
  </g>
}

// Picks out a strip for the plan or the pile's list, by outlining it even where it's covered.
view Highlight(strip: Strip, color: Literal) {
  <g stroke={color}>
    <OverPanels strip={strip}>
      view shape(_) {
        <Band class="casing" length={strip.length}/>
        <Band class="edge" length={strip.length}/>
      }
    </OverPanels>
  </g>
}

view Number(place: Int, point: Vector) {
  <g class="sale-number" transform="translate({point.x} {point.y})">
    <circle r="23" fill={sale_color(place)}/>
    <text y="11">"{place + 1}"</text>
  </g>
}

// It has a swatch, since its strip may be buried under another print.
view OfferTag(print: Int, point: Vector) {
  <g class="offer-tag" transform="translate({point.x} {point.y})">
    <rect class="card" x="-33" y="-24" width="66" height="48" rx="9"/>
    <rect class="swatch" x="-27" y="2" width="54" height="16" rx="4" fill="url(#face-{print})"/>
    <text y="-3">"Offer"</text>
  </g>
}
