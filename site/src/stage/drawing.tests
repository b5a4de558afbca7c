// Reads the drawing back, and says what it should show.
import test_tabs { BrowserTab, css }
import ../rules/floor
import ../rules/model { Lie }
import ../rules/vector { Vector }

// A rectangle of the drawing, with the matrix of the group that it's in.
pub type Patch { matrix: List<F64>, corner: Vector, size: Vector, fill: Text }

fn Patch.covers(self, point: Vector) -> Bool {
  [a, b, c, d, e, f] = @matrix else panic("a matrix has six numbers")
  (x, y) = (point.x - e, point.y - f)
  inside = Vector(d * x - c * y, a * y - b * x) / (a * d - b * c) - @corner
  0.0 <= inside.x < @size.x and 0.0 <= inside.y <= @size.y
}

fn number(text: Str) -> F64 { text.to_float() else panic("{text} isn't a number") }

// Reads this shape from each of a parent's groups, in the order that they're painted.
pub fn patches(tab: BrowserTab, parent: Str, shape: Str) -> List<Patch> {
  var found = List<Patch>()
  for child in 1..=tab.count(css("{parent} > *")) {
    group = "{parent} > :nth-child({child})"
    rect = css("{group} > {shape}")
    if tab.count(rect) == 0 { continue }
    matrix = tab.attribute(css(group), "transform")?.strip_prefix("matrix(")?.strip_suffix(")")
    box = ["x", "y", "width", "height"].map(name => number(tab.attribute(rect, name) else "0"))
    found.push(Patch {
      matrix: (matrix else panic("{group} has no matrix")).words().list().map(word => number(word)),
      corner: Vector(box[0], box[1]),
      size: Vector(box[2], box[3]),
      fill: tab.attribute(rect, "fill") else "",
    })
  }

  found
}

pub fn drawn_at(drawing: [Patch], point: Vector) -> Text? {
  drawing.last_where(patch => patch.covers(point))?.fill
}

// The fill that should show at a point. Each strip is a print and how it lies, from the floor up.
pub fn due_at(strips: [(Int, Lie)], point: Vector) -> Text? {
  for (print, lie) in reverse strips {
    walls = lie.walls_met(point.x, point.y) else continue
    return if walls % 2 == 0 { "url(#face-{print})" } else { "url(#back-{print})" }
  }

  none
}

pub fn spots() -> List<Vector> {
  List.filled_by(floor.spot_count, spot => floor.spot_position(spot))
}

// Whether the outline that's drawn in this group is just the whole of this cloth.
pub fn is_outline_of(tab: BrowserTab, group: Str, lie: Lie) -> Bool {
  outline = patches(tab, group, ".edge")
  spots().all(spot => (drawn_at(outline, spot) is none) == (lie.walls_met(spot.x, spot.y) is none))
}

// Whether a label's middle is on this cloth.
pub fn is_label_on(tab: BrowserTab, label: Str, lie: Lie) -> Bool {
  place = tab.attribute(label, "transform")?.strip_prefix("translate(")?.strip_suffix(")")
  (x, some(y)) = (place else "").cut(' ') else panic("{label} has no place")
  lie.walls_met(number(x), number(y)) is not none
}
