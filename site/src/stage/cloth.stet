import ../rules/course { Panel, cloth_width, half_width }
import ../rules/strip { Strip }
import ./rolls { Roll }

// Draws this much of a strip, and the rest of its bolt as a roll at the end. Each panel is drawn
// whole, and the stage cuts it off at the walls.
pub view Cloth(strip: Strip, length: Int) {
  live panels = strip.panels()

  cloth_left = strip.bolt.length - length

  <g class="strip">
    for i, panel in @panels key i {
      <InPanel panel={panel}>
        <Band print={strip.bolt.print} panel={panel} length={F64(length)}/>
      </InPanel>
    }
    if cloth_left > 0 {
      for i, panel in @panels key i {
        <InPanel panel={panel}>
          <Roll print={strip.bolt.print} cloth_left={cloth_left} distance={F64(length)}/>
        </InPanel>
      }
    }
  </g>
}

// Within this, x runs along the cloth, and y across it from its center line.
pub view InPanel(panel: Panel, children: view()) {
  Panel { along, across, origin, .. } = panel

  <g transform="matrix({along.x} {along.y} {across.x} {across.y} {origin.x} {origin.y})">
    children()
  </g>
}

view Band(print: Int, panel: Panel, length: F64) {
  selvedge = half_width - 1.0

  <rect class="shadow far" y={-half_width} width={length} height={cloth_width}/>
  <rect class="shadow" y={-half_width} width={length} height={cloth_width}/>
  <rect
    class="cloth"
    y={-half_width}
    width={length}
    height={cloth_width}
    fill={if panel.side() == :face { "url(#face-{print})" } else { "url(#back-{print})" }}
  />
  <path class="selvedge" d="M0 {-selvedge}h{length}M0 {selvedge}h{length}"/>
}
