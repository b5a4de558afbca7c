// The market floor, seen from above. One unit of the drawing is a centimeter.
import ../game
import ../motion
import ../rules/floor
import ./cloth { Cloth }
import ./guide { Guide }
import ./seller { Seller }
import ./rolls { Sheen }
import ./sold { Outline, PriceTag }
import ./scenery { Baskets, Ground, Walls, step, wall }

const stage_width = floor.width + wall * 2.0
const stage_height = wall + floor.depth + step

pub view Stage() {
  <svg
    id="stage"
    viewBox="{-wall} {-wall} {stage_width} {stage_height}"
    role="img"
    aria-label="The market floor, with {game.market.pile.layers.size.with_noun("strip", "strips")} of cloth"
  >
    <clipPath id="within-walls"><rect width={floor.width} height={floor.depth}/></clipPath>
    <Sheen/>
    <Ground/>
    <g clip-path="url(#within-walls)">
      for layer in game.market.pile.layers {
        <Cloth strip={layer.strip} length={motion.length_of(layer)}/>
      }
      if game.selling is some(sale) {
        <Outline strip={sale.layer.strip} length={motion.length_of(sale.layer)}/>
      }
      if game.planned is some(planned) { <Guide strip={planned}/> }
    </g>
    <Walls/>
    <Baskets baskets={game.market.baskets}/>
    <Seller
      aim={game.aim}
      bolt={if game.can_bowl { game.market.at_hand()[game.slot] } else { none }}
    />
    if game.selling is some(sale) { <PriceTag key={sale.customer.id} sale={sale}/> }
  </svg>
}
