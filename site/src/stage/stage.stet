// The market floor, seen from above. One unit of the drawing is a centimeter.
import ../aiming
import ../hint
import ../motion
import ../playback
import ../rules/floor
import ./cloth { Cloth }
import ./guide { Arrow, Guide }
import ./marks { Highlights, Labels }
import ./pointer
import ./rolls { Sheen }
import ./scenery { Baskets, Ground, Walls, stage_height, stage_width, wall }
import ./seller { Seller }
import ./sold { PriceTag, SaleFlash }

pub view Stage() {
  strips = playback.market_now.pile.layers.size.with_noun("strip", "strips")

  <svg
    id="stage"
    viewBox="{-wall} {-wall} {stage_width} {stage_height}"
    role="img"
    tabindex="-1"
    aria-label="The market floor, with {strips} of cloth"
    on.pointerdown={pointer.press(event)}
    on.pointermove={pointer.follow(event)}
    on.pointerup={pointer.release(event)}
    on.pointercancel={pointer.cancel()}
  >
    <Sheen/>
    <Ground/>
    <WithinWalls/>
    <Walls/>
    <Baskets baskets={playback.market_now.baskets}/>
    <Seller aim={aiming.aim} bolt={aiming.held}/>
    <Labels/>
    if playback.selling is some(sale) { <PriceTag key={sale.customer.id} sale={sale}/> }
  </svg>
}

view WithinWalls() {
  <clipPath id="within-walls"><rect width={floor.width} height={floor.depth}/></clipPath>
  <g clip-path="url(#within-walls)">
    for layer in playback.market_now.pile.layers {
      <Cloth strip={layer.strip} length={motion.length_of(layer)}/>
    }
    if playback.selling is some(sale) {
      <SaleFlash strip={sale.layer.strip} length={motion.length_of(sale.layer)}/>
    }
    if aiming.guide_strip is some(strip) { <Guide strip={strip}/> }
    <Highlights/>
    if hint.suggestion is some(throw) { <Arrow aim={throw.aim}/> }
  </g>
}
