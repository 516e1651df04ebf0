fn Load.spend(edit self, minutes: Int, is_lit: Bool) {
  for _ in 0..minutes { @tick(is_lit) }
}

// Alder Quay has 400 homes.
fn surge_after_dark(minutes: Int) -> Int {
  var load = Load.new(:alder_quay)
  load.spend(minutes, is_lit: false)
  load.surge()
}

test surge_after_dark {
  0   => 400
  250 => 800
  600 => 1360
}

test "a surge halves in a quarter of an hour of light, and in the end is gone" {
  var load = Load.new(:alder_quay)
  load.spend(14, is_lit: true)
  expect 190 <= load.surge() <= 200
  load.spend(90, is_lit: true)
  expect load.surge() == 0 and load.draw(104) == 400
}

test "a district that goes dark again comes back with a new surge" {
  var load = Load.new(:alder_quay)
  load.spend(200, is_lit: true)
  load.tick(is_lit: false)
  expect load.surge() == 401
}

test "one minute of light doesn't undo hours of dark" {
  var load = Load.new(:alder_quay)
  load.spend(250, is_lit: false)
  load.tick(is_lit: true)
  load.tick(is_lit: false)
  expect load.surge() == 761
}

test "homes draw 30% more by the end of the morning rush" {
  var load = Load.new(:alder_quay)
  load.spend(200, is_lit: true)
  expect [480, 540, 600].map(minute => load.draw(minute)) == [400, 460, 520]
}
