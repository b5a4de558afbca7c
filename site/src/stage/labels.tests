import ../rules/aim { Aim }
import ../rules/model { Lie }
import ../rules/strip { Bolt, unroll }

test "strips that lie on top of each other have their labels apart, and each on the cloth" {
  (stand, angle, length) =
    (each(50.0, 400.0, 750.0), each(-80.0, -33.0, 0.0, 48.0), each(500, 1800))
  strip = unroll(Bolt { print: 0, length }, Aim(stand, angle), [])
  found = places([strip, strip, strip, strip])
  for i, place in found {
    expect Lie { stand, angle, length: F64(length) }.walls_met(place.x, place.y) is not none
    expect reach <= place.x <= 800.0 - reach and reach <= place.y <= 600.0 - reach
    for other in found[..i] { expect (other - place).length() >= 2.0 * reach }
  }
}
