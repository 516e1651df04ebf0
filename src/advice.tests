import ./helpers/nights { close_switches, night_with, run_for, set_throttle }
import ./night { Event }

test "a new player is told to throttle up first" {
  expect for_player(Night.new(), :old_mill).text == "Hold ↑ to throttle up the Old Mill."
}

test "a player who obeys each cue, even two seconds late, lights three districts without a trip" {
  delay = each(0..=7)
  var night = Night.new(), events = List<Event>()
  set_throttle(edit night, :old_mill, 100)
  while night.grid.lit.size < 3 {
    advice = for_player(night, :old_mill).text
    cued = District.all.first_where(each => advice.starts_with("Now! Press {each.key}"))
    if cued is some(district) {
      expect night.needle >= 200
      events.append(run_for(edit night, delay))
      night.close_switch(district)
    }

    events.append(night.tick())
  }

  events.append(run_for(edit night, 20))
  expect events.is_empty() and not for_player(night, :old_mill).text.starts_with("Now!")
}

test "a low needle names the district that's next to trip" {
  var night = night_with([:alder_quay, :eelmarket])
  _ = run_for(edit night, 2)
  expect for_player(night, :old_mill).text
    == "Too little power! Throttle up, or Eelmarket will trip."
}

test "a low needle that's recovering is no time to close a switch" {
  var night = night_with([:alder_quay])
  _ = run_for(edit night, 10)
  set_throttle(edit night, :old_mill, 25)
  expect for_player(night, :old_mill).text == "The needle is coming back. Let it recover."
}

test "a needle that a slowing generator is about to drop isn't said to be coming back" {
  var night = night_with([:alder_quay])
  set_throttle(edit night, :old_mill, 15)
  expect run_for(edit night, 13).is_empty()
  set_throttle(edit night, :old_mill, 0)
  (advice, before) = (for_player(night, :old_mill).text, night.needle)
  _ = night.tick()
  expect night.needle < before
  expect advice == "Too little power! Throttle up, or Alder Quay will trip."
}

// This late, 20 minutes of full throttle are too few for the surge, so the needle falls.
fn night_overloaded_at(minute: Int) -> Night {
  var night = Night.new()
  _ = run_for(edit night, minute - 20)
  set_throttle(edit night, :old_mill, 100)
  _ = run_for(edit night, 20)
  night.close_switch(:alder_quay)
  while night.needle > -600 { _ = night.tick() }
  night
}

test "a trip in the night's last minute is worth opening a switch for, but not one after dawn" {
  var night = night_overloaded_at(591)
  expect for_player(night, :old_mill).text
    == "No power to spare! Press Shift+A to open Alder Quay before it trips."
  expect run_for(edit night, 599 - night.minute).is_empty()
  expect night.tick() == [:tripped(:alder_quay, 0)]

  expect for_player(night_overloaded_at(592), :old_mill).text
    == "No power to spare, but it will hold. Close nothing yet."
}

test "a high needle is warned of before the valve blows" {
  var night = Night.new()
  set_throttle(edit night, :old_mill, 100)
  expect run_for(edit night, 20).is_empty()
  expect for_player(night, :old_mill).text == "Too much power! Close a switch, or throttle down."
}

test "a high needle that has only just turned is no time to throttle up" {
  var night = Night.new()
  set_throttle(edit night, :old_mill, 30)
  _ = run_for(edit night, 15)
  night.close_switch(:alder_quay)
  expect run_for(edit night, 150).is_empty()
  set_throttle(edit night, :old_mill, 25)
  _ = run_for(edit night, 2)
  expect night.needle > 900 and night.supply() > night.demand()
  expect for_player(night, :old_mill).text == "The needle is still high, but it's coming back."
}

test "a generator that power has reached is pointed out, once the grid can carry its warm-up" {
  expect plant_to_start(night_with([:alder_quay, :bellfoot, :cockle_bay])) is none

  var night = Night.new()
  set_throttle(edit night, :old_mill, 100)
  for (minute, district) in [(20, District.alder_quay), (45, :bellfoot), (75, :cockle_bay)] {
    _ = run_for(edit night, minute - night.minute)
    night.close_switch(district)
  }

  _ = run_for(edit night, 25)
  expect for_player(night, :old_mill).text == "Power has reached Tide Race. Press 3 to start it."
}

test "the look ahead sees the trip that follows when a strike cuts off a generator" {
  storm = each(1, 5)
  var night = Night.new(storm)
  set_throttle(edit night, :old_mill, 100)
  for (minute, district) in [(20, District.alder_quay), (45, :eelmarket), (70, :dyers_row)] {
    _ = run_for(edit night, minute - night.minute)
    night.close_switch(district)
  }

  night.start_generator(:gasworks)
  _ = run_for(edit night, 10)
  set_throttle(edit night, :old_mill, 65)
  _ = run_for(edit night, 10)
  set_throttle(edit night, :gasworks, 50)
  _ = run_for(edit night, 20)
  night.close_switch(:inkwell)
  set_throttle(edit night, :gasworks, 100)
  expect is_trip_coming(night) == (storm == 5)
}

test "the crew isn't sent to a line whose ends are both dark, or both lit" {
  // By 01:00, storm 2 has brought down g–k, b–f and g–h.
  var night = Night.new(2)
  _ = run_for(edit night, 300)
  expect strike_to_mend(night) is none
  close_switches(edit night, [:alder_quay, :bellfoot])
  expect strike_to_mend(night) == :second
  close_switches(edit night, [:cockle_bay, :glasshill])
  expect strike_to_mend(night) == :first
  close_switches(edit night, [:foxglove, :juniper, :kiln_end])
  expect strike_to_mend(night) == :third
}
