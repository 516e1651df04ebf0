// What would happen next, found by playing ahead on a copy of the night.
import ./city { District, Plant }
import ./hours { night_minutes }
import ./needle { dial_end }
import ./night { Night, after_one_tick }
import ./storm { line_falling_at }

// By now the worst of a surge is over.
const minutes_to_look_ahead = 30

// With no key pressed, nothing trips in the next `minutes`, or by dawn if that's sooner, and only a
// strike darkens anything.
pub spec fn holds_for(night: Night, minutes: Int) -> Bool {
  if minutes <= 0 or night.is_over() { return true }
  next = after_one_tick(night)
  next.needle > -dial_end
    and (next.grid.lit == night.grid.lit or line_falling_at(next.minute, night.storm) is not none)
    and holds_for(next, minutes - 1)
}

// Whether a district would trip soon, with no key pressed.
pub fn is_trip_coming(night: Night) -> Bool {
  claim result == not holds_for(night, minutes_to_look_ahead)
  claim if result { not night.grid.lit.is_empty() }

  var future = copy night
  for minute in 0..minutes_to_look_ahead {
    invariant holds_for(night, minutes_to_look_ahead)
      == holds_for(future, minutes_to_look_ahead - minute)
    invariant future.grid.lit.size <= night.grid.lit.size

    if future.is_over() { break }
    if future.tick().any(event => event is :tripped(_, _)) { return true }
  }

  false
}

// Whether this switch would close now, and leave no trip coming.
pub fn would_hold(night: Night, district: District) -> Bool {
  var future = copy night
  future.close_switch(district) catch _ { return false }
  not is_trip_coming(future)
}

// The night just after this generator's key is pressed, unless that's refused.
pub fn after_starting(night: Night, plant: Plant) -> Night? {
  claim if result is some(started) {
    started.is_after_starting(night, plant) and started.is_same_moment_as(night)
  }

  var next = copy night
  next.start_generator(plant) catch _ { return none }
  next
}

// With no key pressed, this generator is running at some time before 06:00.
pub spec fn runs_before_dawn(night: Night, plant: Plant) -> Bool {
  runs_within(night, plant, night_minutes - night.minute)
}

spec fn runs_within(night: Night, plant: Plant, minutes: Int) -> Bool {
  if minutes <= 0 or night.is_over() { return false }
  night.generator(plant).state is :running or runs_within(after_one_tick(night), plant, minutes - 1)
}

// The clock alone can't tell, since a strike or a trip can stop a generator before it's ready.
pub fn will_warm_up(night: Night, plant: Plant) -> Bool {
  claim if result { runs_before_dawn(night, plant) }

  var future = copy night
  while future.generator(plant).state is :warming(_) and not future.is_over() {
    invariant runs_before_dawn(night, plant) == runs_before_dawn(future, plant)

    _ = future.tick()
  }

  future.generator(plant).state is :running and not future.is_over()
}
