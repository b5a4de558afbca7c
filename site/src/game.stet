// The day that's being played.
import ./prints/print
import ./rules/aim { Aim }
import ./rules/days { Day }
import ./rules/strip { Strip }

pub var day = Day.monday
pub var seed = @day.seed else 0
pub var market = @day.open(@seed)

// Which of the bolts at hand the seller is holding, and where she means to throw it.
pub var slot = 0
pub var aim = Aim(400.0, 0.0)

pub live prints = print.generate(@seed)
pub live can_bowl = not @market.is_over()
pub live planned: Strip? = if @can_bowl { @market.strip_for(@slot, @aim) } else { none }

pub fn pick_up(wanted: Int) {
  if wanted < @market.at_hand().size { @slot = wanted }
}

pub fn walk_to(stand: F64) { @aim = Aim(stand, @aim.angle) }
pub fn turn_to(angle: F64) { @aim = Aim(@aim.stand, angle) }

pub fn bowl() {
  if not @can_bowl { return }
  @market.play(@slot, @aim)
  @slot = 0
}
