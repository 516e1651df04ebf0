// One generator, which follows its throttle slowly. All power is in kilowatts.
import ./city { Plant }

// `ramp` is the most that the output rises in a minute. A generator draws `warm_up_draw` from the
// grid for `warm_up_minutes` before it gives anything.
pub data Rating { capacity: Int, ramp: Int, warm_up_minutes: Int, warm_up_draw: Int }

pub table rating_of(plant: Plant) -> Rating {
  :old_mill  => Rating { capacity: 2400, ramp: 24, warm_up_minutes: 0, warm_up_draw: 0 }
  :gasworks  => Rating { capacity: 3000, ramp: 45, warm_up_minutes: 20, warm_up_draw: 200 }
  :tide_race => Rating { capacity: 5000, ramp: 30, warm_up_minutes: 35, warm_up_draw: 300 }
  :big_bess  => Rating { capacity: 8000, ramp: 35, warm_up_minutes: 60, warm_up_draw: 700 }
}

pub type Percent = Int where 0 <= it <= 100
pub type State = off | warming(minutes_left: Int) | running
pub type Nudge = up | down

const throttle_step = 5

pub type Generator {
  pub readonly plant: Plant,
  pub readonly state: State,
  pub readonly throttle: Percent = 0,
  pub readonly output: Int = 0,
}
  claim 0 <= @output <= rating_of(@plant).capacity
  claim @state is :running or @output == 0
  claim @state is not :off or @throttle == 0

// Only the mill is turning when the night begins.
pub fn Generator.new(plant: Plant) -> Generator {
  Generator { plant, state: if plant is :old_mill { :running } else { :off } }
}

pub fn Generator.rating(self) -> Rating { rating_of(@plant) }

// The output that the throttle asks for.
pub fn Generator.target(self) -> Int { @rating().capacity * @throttle / 100 }

// What it takes from the grid.
pub fn Generator.draw(self) -> Int {
  if @state is :warming(_) { @rating().warm_up_draw } else { 0 }
}

pub fn Generator.start(edit self) {
  require @state is :off

  @state = :warming(@rating().warm_up_minutes)
}

pub fn Generator.stop(edit self) { self = Generator { plant: @plant, state: :off } }

// Only the throttle has moved, by 5% or as far as it goes. A generator that's off ignores it.
pub spec fn Generator.is_after_nudging(self, before: Generator, nudge: Nudge) -> Bool {
  step = if @state is :off { 0 } else if nudge is :up { 5 } else { -5 }
  @state == before.state
    and @output == before.output
    and @throttle == (before.throttle + step).clamp(0, 100)
}

// The throttle can be set ahead of time, while the generator warms up.
pub fn Generator.nudge(edit self, nudge: Nudge) {
  claim @is_after_nudging(old self, nudge)

  if @state is :off { return }
  @throttle = match nudge {
    :up => min(@throttle + throttle_step, 100)
    :down => max(@throttle - throttle_step, 0)
  }
}

// The overspeed valve lets go of half the output, and pulls the throttle back to what's left.
pub fn Generator.blow_valve(edit self) {
  claim @output == old @output / 2 and @state == old @state
  claim @throttle <= old @throttle and @target() <= @output

  @output /= 2
  left = @output * 100 / @rating().capacity
  @throttle = min(@throttle, left - left % throttle_step)
}

pub spec fn Generator.next_state(self) -> State {
  :warming(minutes) = @state else return @state
  if minutes <= 1 { :running } else { :warming(minutes - 1) }
}

// It slows down twice as fast as it speeds up.
pub spec fn Generator.next_output(self) -> Int {
  if @state is not :running { return 0 }
  rating = rating_of(@plant)
  wanted = rating.capacity * @throttle / 100
  if wanted > @output {
    min(@output + rating.ramp, wanted)
  } else {
    max(@output - 2 * rating.ramp, wanted)
  }
}

pub spec fn Generator.next_draw(self) -> Int {
  if @next_state() is :warming(_) { rating_of(@plant).warm_up_draw } else { 0 }
}

pub spec fn Generator.next_capacity(self) -> Int {
  if @next_state() is :running { rating_of(@plant).capacity } else { 0 }
}

pub spec fn Generator.is_a_minute_after(self, before: Generator) -> Bool {
  @state == before.next_state() and @output == before.next_output() and @throttle == before.throttle
}

// In its next minute it gave as much as any other generator, and then lost half of that.
pub spec fn Generator.has_blown_after(self, before: Generator, among: [Generator]) -> Bool {
  @state == before.next_state()
    and @output == before.next_output() / 2
    and every other in among { other.next_output() <= before.next_output() }
}

// Runs for one minute.
pub fn Generator.tick(edit self) {
  claim @is_a_minute_after(old self)
  claim @output <= old @output + @rating().ramp
  claim (@output - @target()).abs() <= (old @output - @target()).abs()
  claim if old @state is :running and old @output < @target() { @output > old @output }

  ramp = @rating().ramp
  match @state {
    :off => {}
    :warming(minutes) => @state = if minutes > 1 { :warming(minutes - 1) } else { :running }
    :running => @output = @target().clamp(@output - 2 * ramp, @output + ramp)
  }
}
