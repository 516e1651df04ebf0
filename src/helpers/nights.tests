// For tests that work on a Night directly, with no keys and no screen.
import ../city { District, Plant }
import ../generator { Generator, Nudge }
import ../night { Event, Night }

// The calm night at 20:00, with these switches closed.
pub fn night_with(districts: [District]) -> Night {
  var night = Night.new()
  close_switches(edit night, districts)
  night
}

pub fn close_switches(edit night: Night, districts: [District]) {
  for district in districts { night.close_switch(district) }
}

// The presses of an arrow that would move this generator's throttle to `percent`.
pub fn nudges_to(generator: Generator, percent: Int) -> List<Nudge> {
  change = percent - generator.throttle
  List.filled(change.abs() / 5, if change > 0 { Nudge.up } else { Nudge.down })
}

// A generator that's off ignores this.
pub fn set_throttle(edit night: Night, plant: Plant, percent: Int) {
  for nudge in nudges_to(night.generator(plant), percent) { night.nudge_throttle(plant, nudge) }
}

// Returns what happened in those minutes.
pub fn run_for(edit night: Night, minutes: Int) -> List<Event> {
  var events = List<Event>()
  for _ in 0..minutes { events.append(night.tick()) }
  events
}
