import ../rules/aim { Aim }
import ../rules/course { cloth_width, half_width }
import ../rules/strip { Strip }
import ./cloth { InPanel }

// Chalks out where a strip would lie. The parts that would be face down are dark.
pub view Guide(strip: Strip) {
  <g class="guide">
    for i, panel in strip.panels() key i {
      <InPanel panel={panel}>
        <rect
          y={-half_width}
          width={panel.length}
          height={cloth_width}
          fill={if panel.side() == :face { "url(#face-{strip.bolt.print})" } else { "#1c1633" }}
        />
      </InPanel>
    }
  </g>
}

pub view Arrow(aim: Aim) {
  <path
    class="suggestion"
    d="M-5 -30V-170H-17L0 -205L17 -170H5V-30Z"
    transform="translate({aim.start().x} {aim.start().y}) rotate({aim.angle})"
  />
}
