// Closed shapes, as SVG path data. Angles are in degrees, clockwise from straight up.
import ../rules/vector { Vector }

fn point(at: Vector) -> Text { "{at.x.to_fixed(1)} {at.y.to_fixed(1)}" }
pub fn polar(angle: F64, distance: F64) -> Vector { Vector.heading(angle) * distance }

pub fn circle(radius: F64, center: Vector = Vector(0.0, 0.0)) -> Text {
  reach = Vector(radius, 0.0)
  arc = "A{point(Vector(radius, radius))} 0 0 1"
  "M{point(center - reach)}{arc} {point(center + reach)}{arc} {point(center - reach)}Z"
}

pub fn polygon(corners: [Vector]) -> Text { "M{corners.map(point).join("L")}Z" }

pub fn star(points: Int, outer: F64, inner: F64) -> Text {
  polygon(List.filled_by(points * 2, i => {
    polar(F64(i) * 180.0 / F64(points), if i % 2 == 0 { outer } else { inner })
  }))
}

// A shape that's pointed at its base and round at its tip.
pub fn petal(base: Vector, tip: Vector, width: F64) -> Text {
  stem = tip - base
  side = stem.turned_right() * (width / stem.length())
  waist = base + stem * 0.55
  out = "C{point(waist - side)} {point(tip - side)} {point(tip)}"
  back = "C{point(tip + side)} {point(waist + side)} {point(base)}"
  "M{point(base)}{out}{back}Z"
}

// Repeats a shape at even angles round the center.
pub fn around(count: Int, shape: fn(F64) -> Text) -> Text {
  List.filled_by(count, i => shape(F64(i) * 360.0 / F64(count))).join("")
}

pub fn beads(count: Int, distance: F64, radius: F64) -> Text {
  around(count, angle => circle(radius, center: polar(angle, distance)))
}

pub fn petals(count: Int, from: F64, to: F64, width: F64) -> Text {
  around(count, angle => petal(polar(angle, from), polar(angle, to), width))
}

expect polygon([Vector(1.0, 2.0), Vector(3.0, 4.0)]) == "M1.0 2.0L3.0 4.0Z"
expect beads(5, 10.0, 1.0).bytes.count(letter => letter == 'M') == 5
