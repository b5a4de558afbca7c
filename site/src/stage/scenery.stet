// The parts of the stage that never move.
import ../prints/outlines { beads, circle, petals }
import ../rules/floor { Basket, depth, width }

pub const wall = 18.0

// The depth of the step that the seller stands on, in front of the floor.
const step = 84.0

pub const stage_width = width + wall * 2.0
pub const stage_height = wall + depth + step

pub view Ground() {
  <pattern id="paving" width="200" height="200" patternUnits="userSpaceOnUse">
    <rect class="stone" width="200" height="200"/>
    <path class="stone pale" d="M0 0h100v100h100v100h-100v-100h-100Z"/>
    <path class="joints" d="M0 0h200M0 100h200M0 200h200M0 0v200M100 0v200M200 0v200"/>
  </pattern>
  <pattern
    id="matting"
    width="24"
    height="24"
    patternUnits="userSpaceOnUse"
    patternTransform="rotate(45)"
  >
    <rect class="straw" width="24" height="24"/>
    <path class="straw" d="M0 12h24M12 0v24M0 6h12M18 0v12M6 12v12M12 18h12"/>
  </pattern>
  <rect width={width} height={depth} fill="url(#paving)"/>
  <rect
    cursor="ew-resize"
    x={-wall}
    y={depth}
    width={stage_width}
    height={step}
    fill="url(#matting)"
  />
}

pub view Walls() {
  <pattern
    id="frieze"
    x={-wall}
    y={-wall}
    width="22"
    height="22"
    patternUnits="userSpaceOnUse"
    patternTransform="rotate(45)"
  >
    <rect width="22" height="22" fill="#2a2158"/>
    <rect width="8" height="22" fill="#3a2f78"/>
  </pattern>

  // The shade at the foot of the walls also rounds off the folds in the cloth.
  for thickness in [3, 6, 10, 15, 21, 28] {
    <rect
      width={width}
      height={depth}
      fill="none"
      stroke="#190a05"
      stroke-opacity="0.07"
      stroke-width={thickness}
    />
  }
  <path
    d="M{-wall} {-wall}H{width + wall}V{depth + 9.0}H{-wall}ZM0 0V{depth}H{width}V0Z"
    fill="url(#frieze)"
  />
}

const produce: List<Literal> = ["#f5821f", "#e0331f", "#9cc43a"]

pub view Baskets(baskets: [Basket]) {
  for i, basket in baskets key i {
    <g
      class="basket"
      transform="translate({basket.center.x} {basket.center.y}) scale({basket.radius / 40.0})"
    >
      <circle cx="3" cy="5" r="42" fill="#190a05" fill-opacity="0.3"/>
      <circle r="39" fill="#d9a85c" stroke="#4a2a12" stroke-width="2"/>
      <circle
        r="36"
        fill="none"
        stroke="#9b6a2c"
        stroke-width="4"
        pathLength="40"
        stroke-dasharray="1"
      />
      <circle r="32" fill="#4a2a12" stroke="#d9a85c" stroke-width="4"/>
      <circle
        r="32"
        fill="none"
        stroke="#9b6a2c"
        stroke-width="4"
        pathLength="40"
        stroke-dasharray="0 1 1 0"
      />
      <g transform="rotate({i * 23})">
        <path
          d={beads(7, 20.0, 9.0) + circle(10.5)}
          fill={produce[i % produce.size]}
          stroke="#4a2a12"
          stroke-width="1.2"
        />
        <path d={petals(7, 19.0, 25.0, 2.0) + petals(3, 0.0, 5.0, 2.0)} fill="#2f5d1e"/>
      </g>
    </g>
  }
}
