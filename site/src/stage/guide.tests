import test_tabs
import ../playing { go_to, open_stall, take_aim }
import ../rules/model { Lie }
import ./drawing { drawn_at, patches, spots }

test "the guide has the print where cloth would lie face up, and is dark where it wouldn't"
    with test_tabs {
  // These fold four times, three times over themselves, and not at all because of a basket.
  (stand, angle, length) = each((350, 48, 1800.0), (400, 0, 1800.0), (230, 0, 268.0))
  tab = open_stall()
  go_to(tab, "Friday")
  take_aim(tab, 2, stand, angle)
  guide = patches(tab, ".guide", "rect")
  lie = Lie { stand: F64(stand), angle: F64(angle), length }
  for spot in spots() {
    due = lie.walls_met(spot.x, spot.y)
      .map(walls => if walls % 2 == 0 { "url(#face-2)" } else { "#1c1633" })
    expect drawn_at(guide, spot) == due
  }
}
