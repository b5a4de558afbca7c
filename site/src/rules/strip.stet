import ./aim { Aim }
import ./course { Panel, Side }
import ./floor { Basket }

pub const print_count = 6

// Says which of the day's prints is meant.
pub type PrintId = Int where 0 <= it < print_count
pub type Centimeters = Int where 0 <= it

pub data Bolt { print: PrintId, length: Centimeters }

// The cloth that has come off one bolt.
pub type Strip {
  pub readonly bolt: Bolt,
  pub readonly aim: Aim,
  pub readonly length: Centimeters,

  // The side that it shows at each spot of the floor. Every saved turn shares this.
  sides: Frozen<List<Side?>>,
}
  // No strip exceeds its bolt's length.
  claim @length <= @bolt.length

  // The sides that customers count come from the same panels that the page draws.
  claim @sides.size == floor.spot_count
  claim every spot in 0..floor.spot_count {
    @sides[spot] == course.side_at(course.panels(@aim, F64(@length)), floor.spot_position(spot))
  }

// Rolls a bolt until it runs out or meets a basket.
pub fn unroll(bolt: Bolt, aim: Aim, baskets: [Basket]) -> Strip {
  claim result.bolt == bolt and identical(result.aim, aim)

  // It stops short only at a basket that's in its way, and it rolls past none.
  spec way = course.panels(aim, F64(bolt.length))
  claim result.length == bolt.length or any panel in way {
    any basket in baskets { stop_for(panel, basket, bolt) == result.length }
  }

  claim every panel in way {
    every basket in baskets { result.length <= stop_for(panel, basket, bolt) }
  }

  distance = course.distance_to_basket(aim, F64(bolt.length), baskets)
  spread(bolt, aim, distance?.to_int_clamped(low: 0, high: bolt.length) else bolt.length)
}

// The whole centimeters that a bolt would roll if it had only this basket to meet, on this panel.
spec fn stop_for(panel: Panel, basket: Basket, bolt: Bolt) -> Int {
  if panel.distance_to(basket) is some(distance) and distance < F64(bolt.length) {
    distance.to_int_clamped(low: 0, high: bolt.length)
  } else {
    bolt.length
  }
}

fn spread(bolt: Bolt, aim: Aim, length: Centimeters) -> Strip {
  require length <= bolt.length

  panels = course.panels(aim, F64(length))
  sides =
    List.filled_by(floor.spot_count, spot => course.side_at(panels, floor.spot_position(spot)))
  Strip { bolt, aim, length, sides: Frozen.of(sides) }
}

// The strip as it was when no more than this much had unrolled.
pub fn Strip.up_to(self, length: Centimeters) -> Strip { spread(@bolt, @aim, min(length, @length)) }

pub fn Strip.side_at(self, spot: Int) -> Side? {
  claim result == course.side_at(@panels(), floor.spot_position(spot))

  @sides[spot]
}

pub fn Strip.panels(self) -> List<Panel> { course.panels(@aim, F64(@length)) }
pub fn Strip.has_run_out(self) -> Bool { @length == @bolt.length }
