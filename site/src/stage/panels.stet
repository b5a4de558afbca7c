// What every drawing of a strip is made of: its cloth, its guide and its outlines.
import ../rules/course { Panel, cloth_width, half_width }
import ../rules/strip { Strip }

// Draws a shape once for each panel, with x running along the cloth and y across it from its
// center line. Each panel is drawn whole, and the stage cuts it off at the walls.
pub view OverPanels(strip: Strip, shape: view(Panel)) {
  live panels = strip.panels()

  for i, panel in @panels key i {
    Panel { along, across, origin, .. } = panel
    <g transform="matrix({along.x} {along.y} {across.x} {across.y} {origin.x} {origin.y})">
      shape(panel)
    </g>
  }
}

// A rectangle as wide as the cloth, over this much of a panel.
pub view Band(length: Int, ...rect) {
  <rect y={-half_width} width={length} height={cloth_width} .../>
}
