// The figures that a print repeats. Each is drawn anew from random numbers, within a radius of 30.
import random { Rng }
import ../rules/vector { Vector }
import ./outlines { around, beads, circle, petal, petals, polar, polygon, star }

// A place in a print's colorway.
pub type Dye = ground | bold | soft | cotton | ink

pub data Mark { dye: Dye, outline: Text }

fn Mark.new(dye: Dye, outline: Str) -> Mark { Mark { dye, outline } }

pub table Motif | title: Str {
  records       | "Records"
  hibiscus      | "Hibiscus"
  fans          | "Fans"
  swallows      | "Swallows"
  eyes          | "Eyes"
  fish          | "Fish"
  diamonds      | "Diamonds"
  cowries       | "Cowries"
  suns          | "Suns"
}

// The marks are listed in the order that they're printed.
pub fn Motif.draw(self, edit rng: Rng) -> List<Mark> {
  match self {
    :records => record(edit rng)
    :hibiscus => hibiscus(edit rng)
    :fans => fan(edit rng)
    :swallows => swallow(edit rng)
    :eyes => eye(edit rng)
    :fish => fish(edit rng)
    :diamonds => diamond(edit rng)
    :cowries => cowries(edit rng)
    :suns => sun(edit rng)
  }
}

fn size(edit rng: Rng, low: Int, high: Int) -> F64 { F64(rng.between(low, high)) }

fn record(edit rng: Rng) -> List<Mark> {
  label = size(edit rng, 7, 10)
  [
    Mark(:bold, circle(26.0)),
    Mark(:ink, beads(rng.between(12, 20), 22.8, 0.9)),
    Mark(:ground, circle(19.5)),
    Mark(:soft, circle(label + 5.0)),
    Mark(:cotton, circle(label)),
    Mark(:ink, circle(2.5)),
  ]
}

fn hibiscus(edit rng: Rng) -> List<Mark> {
  count = rng.between(5, 8)
  width = 76.0 / F64(count)
  [
    Mark(:cotton, petals(count, 0.0, 27.0, width)),
    Mark(:soft, petals(count, 2.0, size(edit rng, 19, 22), width * 0.55)),
    Mark(:bold, circle(7.5)),
    Mark(:ink, beads(count, 3.8, 0.5)),
  ]
}

fn fan(edit rng: Rng) -> List<Mark> {
  hinge = Vector(0.0, 17.0)
  blades = rng.between(2, 4)
  var marks = List<Mark>()
  for i in reverse 0..=blades {
    lean = F64(i) / F64(blades)
    tips = [-56.0, 56.0].map(angle => hinge + polar(angle * lean, 43.0 - 10.0 * lean))
    pair = tips.map(tip => petal(hinge, tip, 22.0 / F64(blades))).join("")
    marks.push(Mark(if i % 2 == 0 { :bold } else { :cotton }, pair))
    marks.push(Mark(:ink, tips.map(tip => circle(1.0, center: tip * 0.8 + hinge * 0.2)).join("")))
  }

  marks + [Mark(:soft, circle(8.0, center: hinge)), Mark(:ink, circle(2.5, center: hinge))]
}

const swallow_outline = "M0 -19L3.5 -13L4 -9Q16 -11 21 5Q12 -1 4.5 2Q4 10 8 19L0 11L-8 19"
  + "Q-4 10 -4.5 2Q-12 -1 -21 5Q-16 -11 -4 -9L-3.5 -13Z"

fn swallow(edit rng: Rng) -> List<Mark> {
  [
    Mark(:soft, beads(rng.between(12, 18), 23.0, 4.0)),
    Mark(:cotton, circle(23.0)),
    Mark(:ink, swallow_outline),
    Mark(:bold, petal(Vector(0.0, 8.0), Vector(0.0, -10.0), size(edit rng, 3, 4))),
  ]
}

fn eye(edit rng: Rng) -> List<Mark> {
  iris = size(edit rng, 9, 11)
  [
    Mark(:bold, petals(rng.between(6, 9) * 2, 6.0, 23.0, 4.0)),
    Mark(:cotton, "M-29 0Q0 -26 29 0Q0 26 -29 0Z"),
    Mark(:soft, circle(iris)),
    Mark(:ink, circle(iris / 2.0)),
    Mark(:cotton, circle(2.4, center: Vector(2.5, -2.5))),
  ]
}

fn fish(edit rng: Rng) -> List<Mark> {
  count = rng.between(2, 4)
  stripes = List.filled_by(count, i => chevron(8.0 - 20.0 * F64(i) / F64(count)))
  [
    Mark(:soft, "M-14 0L-28 -13Q-23 0 -28 13ZM10 -10Q2 -23 -10 -21L-5 0L-10 21Q2 23 10 10Z"),
    Mark(:bold, "M-19 0C-4 -19 18 -17 29 0C18 17 -4 19 -19 0Z"),
    Mark(:ink, stripes.join("")),
    Mark(:cotton, circle(4.0, center: Vector(17.0, -1.5))),
    Mark(:ink, circle(1.2, center: Vector(17.0, -1.5))),
  ]
}

fn chevron(x: F64) -> Text {
  polygon([Vector(x - 3.0, -8.0), Vector(x + 2.5, 0.0), Vector(x - 3.0, 8.0), Vector(x + 0.5, 0.0)])
}

fn diamond(edit rng: Rng) -> List<Mark> {
  waist = size(edit rng, 55, 72) / 100.0
  [
    Mark(:cotton, star(4, 30.0, 30.0 * waist)),
    Mark(:soft, star(4, 24.0, 24.0 * waist)),
    Mark(:ink, star(4, 16.0, 16.0 * waist)),
    Mark(:bold, petals(4, 0.0, 13.0, size(edit rng, 4, 6))),
  ]
}

fn cowries(edit rng: Rng) -> List<Mark> {
  count = rng.between(4, 6)
  [
    Mark(:soft, circle(size(edit rng, 16, 20))),
    Mark(:cotton, petals(count, 4.0, 28.0, 9.5)),
    Mark(:ink, around(count, angle => petal(polar(angle, 11.0), polar(angle, 24.0), 1.3))),
    Mark(:bold, circle(6.5)),
  ]
}

fn sun(edit rng: Rng) -> List<Mark> {
  rays = rng.between(9, 15)
  [
    Mark(:bold, star(rays, 29.0, size(edit rng, 16, 19))),
    Mark(:ground, circle(14.0)),
    Mark(:cotton, petals(rays / 2 + 1, 0.0, 11.5, 3.8)),
    Mark(:soft, circle(3.5)),
  ]
}
