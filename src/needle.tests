// Starts from the middle, on a grid of 1,000 kW.
fn needle_after(minutes: Int, surplus: Int) -> Needle {
  var needle: Needle = 0
  for _ in 0..minutes { needle = swing(needle, surplus, 1000) }
  needle
}

test "a small imbalance never leaves the safe band" {
  expect needle_after(600, 0) == 0
  expect zone_of(needle_after(600, each(-80, 80))) == :safe
}

test "a large imbalance takes a while to get to the end of the dial" {
  expect zone_of(needle_after(4, -280)) == :safe
  expect zone_of(needle_after(7, -280)) == :low
  expect needle_after(10, -280) == -dial_end
  expect needle_after(10, 280) == dial_end
}

test "a larger grid is steadier" { expect swing(0, -500, 2400) < swing(0, -500, 18_400) < 0 }

test zone_of {
  -600 => :low
  -599 => :safe
  599  => :safe
  600  => :high
}
