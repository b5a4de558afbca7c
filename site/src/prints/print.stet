// Generates a day's wax prints from a seed.
import random { Rng }
import ../rules/strip { print_count }
import ../rules/vector { Vector }
import ./motifs { Dye, Mark, Motif }
import ./outlines { circle, petal, polar }

// `soft` is close to the ground's own hue, so that a strip reads as one color from across the room.
table Colorway | title: Str | ground: Literal | soft: Literal | warm: Literal | cool: Literal {
  saffron      | "Saffron"  | "#f7b90f"       | "#f08a12"     | "#d9321f"     | "#12866b"
  indigo       | "Indigo"   | "#1f3da8"       | "#6c9bf2"     | "#ff9a1f"     | "#f8d93a"
  scarlet      | "Scarlet"  | "#d6222a"       | "#ff8672"     | "#ffc629"     | "#56cfd0"
  emerald      | "Emerald"  | "#0f8a43"       | "#8fd14f"     | "#ffb224"     | "#ff9fc2"
  violet       | "Violet"   | "#8a2aa6"       | "#e283dd"     | "#ffb52e"     | "#b6e04a"
  lagoon       | "Lagoon"   | "#1cbcd0"       | "#0c83a5"     | "#ff6b3d"     | "#ffe14d"
}

// The side of the square that repeats. It has a motif at its center and one on each corner.
pub const tile = 90.0

pub type Print {
  colorway: Colorway,
  is_warm: Bool,
  motif: Motif,
  pub readonly marks: List<Mark>,

  // The specks on the ground between the motifs, as path data.
  pub readonly specks: Text,
  pub readonly scale: F64,

  // The degrees by which the motifs of every other row are turned.
  pub readonly twist: F64,

  // How far the colors miss their outlines, as they do on real wax cloth.
  pub readonly slip: Vector,
}

pub fn Print.name(self) -> Text { "{@colorway.title} {@motif.title}" }

pub fn Print.color(self, dye: Dye) -> Literal {
  match dye {
    :ground => @colorway.ground
    :soft => @colorway.soft
    :bold => if @is_warm { @colorway.warm } else { @colorway.cool }
    :cotton => "#fff4dc"
    :ink => "#1c1633"
  }
}

// No two prints share a color or a motif, so either is enough to tell them apart.
pub fn generate(seed: Int) -> List<Print> {
  var rng = random.new(seed)
  colorways = rng.sample(Colorway.all, print_count)
  chosen = rng.sample(Motif.all, print_count)
  List.filled_by(print_count, i => design(edit rng, colorways[i], chosen[i]))
}

fn design(edit rng: Rng, colorway: Colorway, motif: Motif) -> Print {
  Print {
    colorway,
    is_warm: rng.chance(0.5),
    motif,
    marks: motif.draw(edit rng),
    specks: scatter_specks(edit rng),
    scale: F64(rng.between(70, 92)) / 100.0,
    twist: F64(rng.between(0, 2)) * 90.0,
    slip: polar(rng.float() * 360.0, 1.1),
  }
}

// Covers a tile with either dots or grains of rice.
fn scatter_specks(edit rng: Rng) -> Text {
  per_row = rng.between(4, 6) * 2
  are_dots = rng.chance(0.5)
  List
    .filled_by(per_row * per_row, i => {
      row = i / per_row
      cell = Vector(F64(i % per_row) + 0.25 + F64(row % 2) / 2.0, F64(row) + 0.5)
      center = cell * (tile / F64(per_row))
      reach = polar(rng.float() * 360.0, 2.6)
      if are_dots {
        circle(1.2, center: center)
      } else {
        petal(center - reach, center + reach, 1.2)
      }
    })
    .join("")
}
