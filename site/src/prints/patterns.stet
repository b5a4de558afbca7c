// Defines the fills "#face-0", "#back-0" and so on, which any drawing on the page can use.
import ./print { Print, tile }

pub view Patterns(prints: [Print]) {
  <svg class="sr-only" aria-hidden="true">
    for id, print in prints key id {
      <pattern
        id="face-{id}"
        width={tile}
        height={tile}
        patternUnits="userSpaceOnUse"
        patternTransform="scale({print.scale})"
      >
        <Tile print={print}/>
      </pattern>
      <pattern
        id="back-{id}"
        width={tile}
        height={tile}
        patternUnits="userSpaceOnUse"
        patternTransform="scale({print.scale})"
      >
        <Tile print={print}/>
        <Wash color="#f1e8d6" opacity={0.84}/>
      </pattern>
    }
  </svg>
}

// It's larger than the tile, so that no seam shows between repeats.
view Wash(color: Literal, opacity: F64) {
  <rect x="-2" y="-2" width={tile + 4.0} height={tile + 4.0} fill={color} fill-opacity={opacity}/>
}

view Tile(print: Print) {
  <Wash color={print.color(:ground)} opacity={1.0}/>
  <path d={print.specks} fill={print.color(:ink)} fill-opacity="0.55"/>
  <Figure print={print} x={tile / 2.0} y={tile / 2.0} turn={print.twist}/>
  for x in 0..=1 {
    for y in 0..=1 {
      <Figure print={print} x={F64(x) * tile} y={F64(y) * tile} turn={0.0}/>
    }
  }
}

view Figure(print: Print, x: F64, y: F64, turn: F64) {
  <g
    transform="translate({x} {y}) rotate({turn}) scale(1.1)"
    stroke-width="1.4"
    stroke-linejoin="round"
  >
    for i, mark in print.marks key i {
      <path
        d={mark.outline}
        fill={print.color(mark.dye)}
        transform="translate({print.slip.x} {print.slip.y})"
      />
      <path d={mark.outline} fill="none" stroke={print.color(:ink)}/>
    }
  </g>
}
