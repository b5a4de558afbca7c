import ../rules/aim { Aim }
import ../rules/strip { Strip }
import ./panels { Band, OverPanels }

// Chalks out where a strip would lie. The parts that would be face down are dark.
pub view Guide(strip: Strip) {
  <g class="guide">
    <OverPanels strip={strip}>
      view shape(panel) {
        <Band
          class="chalk"
          length={strip.length}
          fill={if panel.side() == :face { "url(#face-{strip.bolt.print})" } else { "#1c1633" }}
        />
      }
    </OverPanels>
  </g>
}

pub view Arrow(aim: Aim) {
  <path
    class="suggestion"
    d="M-5 -30V-170H-17L0 -205L17 -170H5V-30Z"
    transform="translate({aim.start().x} {aim.start().y}) rotate({aim.angle})"
  />
}
