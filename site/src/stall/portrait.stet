import ../prints/outlines { circle, polar }
import ../rules/vector { Vector }

const skins: List<Literal> = ["#8a5230", "#74432a", "#a0663c", "#7d492c", "#945c36"]

const headwraps: List<Text> = [
  "M-30 -6C-50 -30 -38 -58 -12 -56C0 -72 40 -70 44 -44C46 -28 36 -16 30 -6Q0 -34 -30 -6Z",
  "M-30 -6C-38 -30 -24 -44 -6 -47C-44 -46 -34 -80 0 -54C34 -80 44 -46 6 -47C24 -44 38 -30 30 -6"
    + "Q0 -32 -30 -6Z",
  "M-29 -6L-52 -40Q-40 -58 -24 -57Q0 -76 24 -57Q40 -58 52 -40L29 -6Q0 -34 -29 -6Z",
]

const necklace = List
  .filled_by(9, i => {
    circle(3.2, center: Vector(0.0, 34.0) + polar(120.0 + F64(i) * 15.0, 21.0))
  })
  .join("")

// A customer wears the print that she's looking for.
pub view Portrait(id: Int, print: Int, is_pleased: Bool) {
  skin = skins[id % skins.size]

  <svg
    viewBox="-58 -72 116 144"
    aria-hidden="true"
    stroke="#1c1633"
    stroke-width="1.8"
    stroke-linejoin="round"
    stroke-linecap="round"
  >
    <path d="M-55 76C-58 46 -40 40 -18 42H18C40 40 58 46 55 76Z" fill="url(#face-{print})"/>
    <path d="M-10 20V36Q-12 42 -22 43C-16 66 16 66 22 43Q12 42 10 36V20Z" fill={skin}/>
    <path d={necklace} fill="#fff4dc" stroke-width="1"/>
    for x in [-30, 30] {
      <circle cx={x} cy="17" r="7" fill="none" stroke="#e9a400" stroke-width="3"/>
    }
    <ellipse cy="1" rx="28" ry="33" fill={skin}/>
    <path
      d={headwraps[id % headwraps.size]}
      transform="scale({1 - id % 2 * 2} 1)"
      fill="url(#face-{print})"
    />
    <path d="M-18 -6Q-12 -10 -6 -7M18 -6Q12 -10 6 -7M-5 11Q0 15 5 11" fill="none"/>
    <Expression is_pleased={is_pleased}/>
  </svg>
}

view Expression(is_pleased: Bool) {
  if is_pleased {
    <path d="M-17 3Q-12 -4 -6 3M17 3Q12 -4 6 3" fill="none" stroke-width="2.4"/>
    <path
      d="M-10 19Q0 21 10 19C6 28 -6 28 -10 19Z"
      fill="#fff"
      stroke="#3d1a14"
      stroke-width="1.6"
    />
  } else {
    <path
      d="M-18 2Q-12 -5 -5 2Q-12 7 -18 2M18 2Q12 -5 5 2Q12 7 18 2"
      fill="#fff"
      stroke-width="1.2"
    />
    <path d="M-13 1.5h0.1M10 1.5h0.1" stroke-width="5.5"/>
    <path d="M-8 21Q0 24 8 21Q0 26 -8 21Z" fill="#3d1a14" stroke="#3d1a14"/>
  }
}
