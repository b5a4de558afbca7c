// How thick a bolt is, and how fast it goes, as its cloth comes off. Lengths are in centimeters.

const core_radius = 3.5

// Each centimeter of cloth adds this much to the square of the roll's radius.
const bulk = 0.25

// The centimeters that a bolt covers in a second, as it leaves the seller's hands.
const shove = 430.0

pub fn radius(cloth_left: F64) -> F64 { (core_radius * core_radius + bulk * cloth_left).sqrt() }

// How much has unrolled after this long, if nothing is in the way. The bolt speeds up by the same
// factor as it thins, which makes the cube of its radius fall at a steady rate.
pub fn unrolled_after(length: F64, seconds: F64) -> F64 {
  full = radius(length)
  now = (full * full * full - 1.5 * bulk * shove * full * seconds).cbrt()
  if now <= core_radius { return length }
  max(length - (now * now - core_radius * core_radius) / bulk, 0.0)
}

test "a bolt grows thinner and quicker until it runs out" {
  length = each(500.0, 1100.0, 1800.0)
  var last_step = shove / 20.0
  for frame in 0..100 {
    before = unrolled_after(length, F64(frame) / 20.0)
    after = unrolled_after(length, F64(frame + 1) / 20.0)
    if after == length { break }
    expect after - before > last_step and radius(length - after) < radius(length - before)
    last_step = after - before
  }

  expect last_step > 2.0 * shove / 20.0 and unrolled_after(length, 3.0) == length
}
