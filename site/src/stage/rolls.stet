import ../rules/course { cloth_width, half_width }
import ../rules/roll

// The light on a roll, which makes it look round.
pub view Sheen() {
  <linearGradient id="sheen">
    <stop offset="0" stop-opacity="0.65"/>
    <stop offset="0.22" stop-opacity="0"/>
    <stop offset="0.42" stop-color="#fff" stop-opacity="0.4"/>
    <stop offset="0.62" stop-opacity="0"/>
    <stop offset="1" stop-opacity="0.7"/>
  </linearGradient>
}

// A roll that lies across the x axis, this far along it. Its top moves twice as fast as its middle,
// so the print is drawn as if it were that far behind, and then carried forward.
pub view Roll(print: Int, cloth_left: Int, distance: F64) {
  radius = roll.radius(F64(cloth_left))
  shape = "M{-distance - radius} {-half_width}q{radius} -5 {2.0 * radius} 0"
    + "v{cloth_width}q{-radius} 5 {-2.0 * radius} 0Z"

  <g class="roll" transform="translate({2.0 * distance})">
    <rect
      x={-distance - radius}
      y={-half_width}
      width={2.0 * radius}
      height={cloth_width}
      rx="2"
      stroke="#190a05"
      stroke-opacity="0.3"
      stroke-width="9"
    />
    <path
      d="M{-distance} {-half_width - 6.0}v{cloth_width + 12.0}"
      stroke="#e3c491"
      stroke-width="6"
    />
    <path d={shape} fill="url(#face-{print})"/>
    <path d={shape} fill="url(#sheen)" stroke="#1c1633"/>
  </g>
}
