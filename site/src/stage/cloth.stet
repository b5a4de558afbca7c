import ../rules/course { Side, half_width }
import ../rules/strip { Strip }
import ./panels { Band, OverPanels }
import ./rolls { Roll }

// Draws this much of a strip, and the rest of its bolt as a roll at the end.
pub view Cloth(strip: Strip, length: Int) {
  cloth_left = strip.bolt.length - length

  <g class="strip">
    <OverPanels strip={strip}>
      view shape(panel) {
        <Fabric print={strip.bolt.print} side={panel.side()} length={length}/>
      }
    </OverPanels>
    if cloth_left > 0 {
      <OverPanels strip={strip}>
        view shape(_) {
          <Roll print={strip.bolt.print} cloth_left={cloth_left} distance={F64(length)}/>
        }
      </OverPanels>
    }
  </g>
}

view Fabric(print: Int, side: Side, length: Int) {
  selvedge = half_width - 1.0

  <Band class="shadow far" length={length}/>
  <Band class="shadow" length={length}/>
  <Band
    class="cloth"
    length={length}
    fill={if side == :face { "url(#face-{print})" } else { "url(#back-{print})" }}
  />
  <path class="selvedge" d="M0 {-selvedge}h{length}M0 {selvedge}h{length}"/>
}
