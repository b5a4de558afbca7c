// The part of a print that a swatch shows, in centimeters.
pub table Cut | x: Int | y: Int | width: Int | height: Int {
  small       | -40    | -28    | 80         | 56
  wide        | 0      | -26    | 104        | 52
}

// A sample of a print. Give it a class to size it by.
pub view Swatch(print: Int, cut: Cut = :small, ...svg) {
  <svg viewBox="{cut.x} {cut.y} {cut.width} {cut.height}" ...>
    <rect x={cut.x} y={cut.y} width={cut.width} height={cut.height} fill="url(#face-{print})"/>
  </svg>
}
