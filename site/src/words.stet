// How amounts are written. Each is rounded down, so that the page never promises too much.

fn in_tenths(tenths: Int) -> Text {
  if tenths % 10 == 0 { "{tenths / 10}" } else { "{tenths / 10}.{tenths % 10}" }
}

pub fn meters(centimeters: Int) -> Text { "{in_tenths(centimeters / 10)} m" }

expect meters(600) == "6 m" and meters(259) == "2.5 m"
