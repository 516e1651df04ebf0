import ./night { Event }

fn night_at_full_throttle() -> Night {
  var night = Night.new()
  for _ in 0..20 { night.nudge_throttle(:old_mill, :up) }
  night
}

fn night_with(districts: [District]) -> Night {
  var night = Night.new()
  for district in districts { night.close_switch(district) }
  night
}

test "a new player is told to throttle up first" {
  expect for_player(Night.new(), :old_mill).text == "Hold ↑ to throttle up the Old Mill."
}

test "a player who obeys each cue, even two seconds late, lights three districts without a trip" {
  delay = each(0..=7)
  var night = night_at_full_throttle(), events = List<Event>()
  while night.grid.lit.size < 3 {
    advice = for_player(night, :old_mill).text
    cued = District.all.first_where(each => advice.starts_with("Now! Press {each.key}"))
    if cued is some(district) {
      expect night.needle >= 200
      for _ in 0..delay { events.append(night.tick()) }
      night.close_switch(district)
    }

    events.append(night.tick())
  }

  for _ in 0..20 { events.append(night.tick()) }
  expect events.is_empty() and not for_player(night, :old_mill).text.starts_with("Now!")
}

test "a low needle names the district that's next to trip" {
  var night = night_with([:alder_quay, :eelmarket])
  for _ in 0..2 { _ = night.tick() }
  expect for_player(night, :old_mill).text
    == "Too little power! Throttle up, or Eelmarket will trip."
}

test "a low needle that's recovering is no time to close a switch" {
  var night = night_with([:alder_quay])
  for _ in 0..10 { _ = night.tick() }
  for _ in 0..5 { night.nudge_throttle(:old_mill, :up) }
  expect for_player(night, :old_mill).text == "The needle is coming back. Let it recover."
}

test "a needle that a slowing generator is about to drop isn't said to be coming back" {
  var night = night_with([:alder_quay])
  for _ in 0..3 { night.nudge_throttle(:old_mill, :up) }
  for _ in 0..13 { expect night.tick().is_empty() }
  for _ in 0..3 { night.nudge_throttle(:old_mill, :down) }
  (advice, before) = (for_player(night, :old_mill).text, night.needle)
  _ = night.tick()
  expect night.needle < before
  expect advice == "Too little power! Throttle up, or Alder Quay will trip."
}

// This late, 20 minutes of full throttle are too few for the surge, so the needle falls.
fn night_overloaded_at(minute: Int) -> Night {
  var night = Night.new()
  for _ in 0..minute - 20 { _ = night.tick() }
  for _ in 0..20 { night.nudge_throttle(:old_mill, :up) }
  for _ in 0..20 { _ = night.tick() }
  night.close_switch(:alder_quay)
  while night.needle > -600 { _ = night.tick() }
  night
}

test "a trip in the night's last minute is worth opening a switch for, but not one after dawn" {
  var night = night_overloaded_at(591)
  expect for_player(night, :old_mill).text
    == "No power to spare! Press Shift+A to open Alder Quay before it trips."
  while night.minute < 599 { expect night.tick().is_empty() }
  expect night.tick() == [:tripped(:alder_quay, 0)]

  expect for_player(night_overloaded_at(592), :old_mill).text
    == "No power to spare, but it will hold. Close nothing yet."
}

test "a high needle is warned of before the valve blows" {
  var night = night_at_full_throttle()
  for _ in 0..20 { expect night.tick().is_empty() }
  expect for_player(night, :old_mill).text == "Too much power! Close a switch, or throttle down."
}

test "a high needle that has only just turned is no time to throttle up" {
  var night = Night.new()
  for _ in 0..6 { night.nudge_throttle(:old_mill, :up) }
  for _ in 0..15 { _ = night.tick() }
  night.close_switch(:alder_quay)
  for _ in 0..150 { expect night.tick().is_empty() }
  night.nudge_throttle(:old_mill, :down)
  for _ in 0..2 { _ = night.tick() }
  expect night.needle > 900 and night.supply() > night.demand()
  expect for_player(night, :old_mill).text == "The needle is still high, but it's coming back."
}

test "a generator that power has reached is pointed out, once the grid can carry its warm-up" {
  expect plant_to_start(night_with([:alder_quay, :bellfoot, :cockle_bay])) is none

  var night = night_at_full_throttle()
  for (minute, district) in [(20, District.alder_quay), (45, :bellfoot), (75, :cockle_bay)] {
    run_until(edit night, minute)
    night.close_switch(district)
  }

  run_until(edit night, 100)
  expect for_player(night, :old_mill).text == "Power has reached Tide Race. Press 3 to start it."
}

fn run_until(edit night: Night, minute: Int) {
  while night.minute < minute { _ = night.tick() }
}

test "the look ahead sees the trip that follows when a strike cuts off a generator" {
  storm = each(1, 5)
  var night = Night.new(storm)
  for _ in 0..20 { night.nudge_throttle(:old_mill, :up) }
  for (minute, district) in [(20, District.alder_quay), (45, :eelmarket), (70, :dyers_row)] {
    run_until(edit night, minute)
    night.close_switch(district)
  }

  night.start_generator(:gasworks)
  run_until(edit night, 80)
  for _ in 0..7 { night.nudge_throttle(:old_mill, :down) }
  run_until(edit night, 90)
  for _ in 0..10 { night.nudge_throttle(:gasworks, :up) }
  run_until(edit night, 110)
  night.close_switch(:inkwell)
  for _ in 0..10 { night.nudge_throttle(:gasworks, :up) }
  expect is_trip_coming(night) == (storm == 5)
}

test "the crew isn't sent to a line whose ends are both dark, or both lit" {
  // By 01:00, storm 2 has brought down g–k, b–f and g–h.
  var night = Night.new(2)
  run_until(edit night, 300)
  expect strike_to_mend(night) is none
  for district in [District.alder_quay, :bellfoot] { night.close_switch(district) }
  expect strike_to_mend(night) == :second
  for district in [District.cockle_bay, :glasshill] { night.close_switch(district) }
  expect strike_to_mend(night) == :first
  for district in [District.foxglove, :juniper, :kiln_end] { night.close_switch(district) }
  expect strike_to_mend(night) == :third
}
