import ./aim { Aim }
import ./course { Panel, Side }
import ./floor { Basket }

pub const print_count = 6

// Says which of the day's prints is meant.
pub type PrintId = Int where 0 <= it < print_count
pub type Centimeters = Int where 0 <= it

pub data Bolt { print: PrintId, length: Centimeters }

// The cloth that has come off one bolt.
pub type Strip {
  pub readonly bolt: Bolt,
  pub readonly aim: Aim,
  pub readonly length: Centimeters,

  // The side that it shows at each spot of the floor. Every saved turn shares this.
  sides: Frozen<List<Side?>>,
}
  // No strip exceeds its bolt's length.
  claim @length <= @bolt.length
  claim @sides.size == floor.spot_count

// Rolls a bolt until it runs out or meets a basket.
pub fn unroll(bolt: Bolt, aim: Aim, baskets: [Basket]) -> Strip {
  claim result.bolt == bolt

  distance = course.distance_to_basket(aim, F64(bolt.length), baskets)
  spread(bolt, aim, distance?.to_int_clamped(low: 0, high: bolt.length) else bolt.length)
}

fn spread(bolt: Bolt, aim: Aim, length: Centimeters) -> Strip {
  require length <= bolt.length

  panels = course.panels(aim, F64(length))
  sides =
    List.filled_by(floor.spot_count, spot => course.side_at(panels, floor.spot_position(spot)))
  Strip { bolt, aim, length, sides: Frozen.of(sides) }
}

// The strip as it was when no more than this much had unrolled.
pub fn Strip.up_to(self, length: Centimeters) -> Strip { spread(@bolt, @aim, min(length, @length)) }

pub fn Strip.side_at(self, spot: Int) -> Side? { @sides[spot] }
pub fn Strip.panels(self) -> List<Panel> { course.panels(@aim, F64(@length)) }
pub fn Strip.has_run_out(self) -> Bool { @length == @bolt.length }
