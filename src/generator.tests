fn Generator.run_for(edit self, minutes: Int) {
  for _ in 0..minutes { @tick() }
}

fn Generator.hold(edit self, nudge: Nudge) {
  for _ in 0..30 { @nudge(nudge) }
}

fn mill_at_full_power() -> Generator {
  var mill = Generator.new(:old_mill)
  mill.hold(:up)
  mill.run_for(100)
  mill
}

test "the mill takes 100 minutes to reach full power, and 50 to come back down" {
  var mill = Generator.new(:old_mill)
  mill.hold(:up)
  expect mill.throttle == 100 and mill.output == 0
  mill.run_for(99)
  expect mill.output == 2376
  mill.run_for(2)
  expect mill.output == 2400

  mill.hold(:down)
  mill.run_for(49)
  expect mill.output == 48
  mill.run_for(2)
  expect mill.output == 0
}

test "a generator draws power while it warms up, and only then follows its throttle" {
  var gasworks = Generator.new(:gasworks)
  gasworks.start()
  gasworks.nudge(:up)
  gasworks.run_for(19)
  expect gasworks.state == :warming(1) and gasworks.draw() == 200
  gasworks.tick()
  expect gasworks.state == :running and gasworks.draw() == 0 and gasworks.output == 0
  gasworks.run_for(10)
  expect gasworks.output == 150
}

// Its minutes of warming up, its draw meanwhile, and its output 10 and 300 minutes later.
fn cold_start(plant: Plant) -> (Int, Int, Int, Int) {
  var generator = Generator.new(plant), minutes = 0
  generator.start()
  generator.hold(:up)
  draw = generator.draw()
  while generator.state is not :running {
    generator.tick()
    minutes += 1
  }

  generator.run_for(10)
  early = generator.output
  generator.run_for(290)
  (minutes, draw, early, generator.output)
}

test cold_start {
  :gasworks  => (20, 200, 450, 3000)
  :tide_race => (35, 300, 300, 5000)
  :big_bess  => (60, 700, 350, 8000)
}

test "a generator that's off ignores its throttle" {
  var gasworks = Generator.new(:gasworks)
  gasworks.hold(:up)
  gasworks.run_for(100)
  expect gasworks == Generator.new(:gasworks)
}

test "the valve halves the output, and it stays there" {
  var mill = mill_at_full_power()
  mill.blow_valve()
  expect mill.output == 1200 and mill.throttle == 50
  mill.run_for(10)
  expect mill.output == 1200
}

test "the valve never opens the throttle" {
  var mill = mill_at_full_power()
  mill.hold(:down)
  mill.blow_valve()
  expect mill.throttle == 0
}
