// How amounts are written. Each is rounded down, so that the page never promises too much.
import ./rules/floor { spots_per_square_meter }

fn in_tenths(tenths: Int) -> Text {
  if tenths % 10 == 0 { "{tenths / 10}" } else { "{tenths / 10}.{tenths % 10}" }
}

pub fn meters(centimeters: Int) -> Text { "{in_tenths(centimeters / 10)} m" }
pub fn area_figure(spots: Int) -> Text { in_tenths(spots * 10 / spots_per_square_meter) }
pub fn square_meters(spots: Int) -> Text { "{area_figure(spots)} m²" }
pub fn francs(amount: Int) -> Text { "{amount.with_commas()} F" }

expect meters(600) == "6 m" and meters(259) == "2.5 m"
expect square_meters(1600) == "4 m²" and square_meters(1599) == "3.9 m²"
