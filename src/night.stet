// One night's game: what the player can do, and what happens in each tick, which is one minute.
// The crew's rules are in crew.stet.
must not panic

part crew

import ./city { District, Line, Plant, total_households }
import ./generator { Generator, Nudge, rating_of }
import ./grid { Grid, is_fed_by, losses_add_up }
import ./hours { Minute, night_minutes }
import ./load { Load, usual_load }
import ./needle { Needle, dial_end, swing }
import ./storm { Storm, Strike, line_falling_at, strike_after }

const reset_minutes = 30

pub type Refusal =
  // A switch can't be closed.
  | crew_beside(District, until: Int)
  | line_down(District)
  | no_power(District)
  | resetting(District)
  // A generator can't be started.
  | cut_off(Plant)
  // The crew can't be sent.
  | crew_busy(until: Int)
  | both_ends_live(Line)

pub type Event =
  // The needle hit the bottom. `others` lost their path to the mill along with this district.
  | tripped(District, others: Size)
  // The needle hit the top.
  | valve_blown(Plant)
  | warmed_up(Plant)
  // A strike. `darkened` districts lost their path to the mill.
  | fell(Line, darkened: Size)
  | mended(Line)

pub type Night {
  pub readonly storm: Storm?,
  pub readonly minute: Minute = 0,
  pub readonly score: Int = 0,
  pub readonly needle: Needle = 0,
  pub readonly grid: Grid,
  pub readonly generators: List<Generator>,
  pub readonly mend: Mend? = none,
  // The line that the crew will go to as soon as it can.
  pub readonly booking: Line? = none,
  loads: List<Load>,
  // For each district, the minute from which its switch can be closed again after a trip.
  resets_at: List<Int>,
}
  claim 0 <= @score <= @minute * total_households
  claim @generators.size == Plant.all.size
  claim @loads.size == District.all.size and @resets_at.size == District.all.size
  claim every i, each in @generators { Int(each.plant) == i }
  claim every i, each in @loads { Int(each.district) == i and each.is_possible_at(@minute) }
  claim every minute in @resets_at { 0 <= minute <= @minute + 1 + reset_minutes }
  // The grid traces each lit district back to the mill, so that's the running generator it needs.
  claim @generators[Int(Plant.old_mill)].state is :running
  // Any other generator is warming up or running only while power reaches it.
  claim every each in @generators {
    each.plant is :old_mill or each.state is :off or @grid.lit.has(each.plant.district)
  }
  // No line is down without a key that sends the crew to it, so none is on the calm night.
  claim every line in @grid.fallen {
    @storm is some(storm) and any strike: Strike { strike.line_in(storm) == line }
  }
  // The line that the crew is on is down, and never has both ends lit.
  claim if @mend is some(mend) {
    @grid.fallen.has(mend.line)
      and not has_both_ends_lit(@grid, mend.line)
      and @minute < mend.done_at <= end_of_mend_begun_at(@minute)
  }
  claim every method { @storm == old @storm }
  // These cover any command that's added later, too.
  claim every pub method except [tick] { @is_same_moment_as(old self) }
  claim every pub method except [tick, open_switch] { @keeps_the_lights_of(old self) }
  claim every pub method except [tick, open_switch, send_crew] { @mend == old @mend }
  claim every pub method except [tick, open_switch, book_crew, cancel_booking] {
    @booking == old @booking
  }
  // Unless it's sent, the crew starts only on the line that was booked, with 20 minutes to go. And
  // it never leaves a line early.
  claim every pub method except [send_crew] {
    if @mend != old @mend and @mend is some(mend) {
      old @booking == mend.line and mend.done_at == end_of_mend_begun_at(@minute)
    }
  }
  claim every pub method {
    if old @mend is some(mend) and @minute < mend.done_at { @mend == mend }
  }
  claim every pub method {
    if (old self).is_on_schedule() { @is_on_schedule() }
  }

pub fn Night.new(storm: Storm? = none) -> Night {
  claim result.storm == storm and result.grid.fallen.is_empty() and result.mend is none
  claim result.booking is none and result.is_on_schedule()
  claim result.minute == 0 and result.score == 0 and result.grid.lit.is_empty()
  claim every district: District { result.minutes_to_reset(district) == 0 }

  Night {
    storm,
    grid: Grid.new(),
    generators: Plant.all.map(plant => Generator.new(plant)),
    loads: District.all.map(district => Load.new(district)),
    resets_at: List.filled(District.all.size, 0),
  }
}

pub fn Night.is_over(self) -> Bool { @minute == night_minutes }

pub fn Night.generator(self, plant: Plant) -> Generator { @generators[Int(plant)] }

pub fn Night.load(self, district: District) -> Load { @loads[Int(district)] }

pub fn Night.minutes_to_reset(self, district: District) -> Int {
  max(@resets_at[Int(district)] - @minute, 0)
}

pub fn Night.lit_households(self) -> Int {
  claim 0 <= result <= total_households

  @grid.lit.sum(district => district.households)
}

pub fn Night.supply(self) -> Int {
  claim result >= 0

  @generators.sum(each => each.output)
}

pub fn Night.demand(self) -> Int {
  // So when the needle falls, there's always a district to trip.
  claim if @grid.lit.is_empty() { result == 0 }
  claim result == @drawn_by_homes() + @generators.sum(each => each.draw())

  homes = @grid.lit.sum(district => @load(district).draw(@minute))
  homes + @generators.sum(each => each.draw())
}

// The most that the running generators could give.
pub fn Night.capacity(self) -> Int {
  @generators.sum(each => if each.state is :running { each.rating().capacity } else { 0 })
}

// Where the next tick will swing the needle, if the player does nothing first.
pub fn Night.next_needle(self) -> Needle {
  claim result == @coming_needle()

  var next = copy self
  _ = next.run_generators()
  next.swung_needle()
}

fn Night.swung_needle(self) -> Needle { swing(@needle, @supply() - @demand(), @capacity()) }

// Each lit district draws its usual load, and the whole of its surge on top.
spec fn Night.drawn_by_homes(self) -> Int {
  @grid.lit.sum(district => usual_load(district, @minute) + @load(district).surge())
}

// Supply less demand in the next tick, once the generators have had their minute.
spec fn Night.coming_surplus(self) -> Int {
  @generators.sum(each => each.next_output() - each.next_draw()) - @drawn_by_homes()
}

spec fn Night.coming_capacity(self) -> Int { @generators.sum(each => each.next_capacity()) }

spec fn Night.coming_needle(self) -> Int { swing(@needle, @coming_surplus(), @coming_capacity()) }

// What the player does never changes the score, the clock, the needle, a surge, a switch's wait or
// which lines are down, and never adds to a generator's output. Only time does those.
pub spec fn Night.is_same_moment_as(self, before: Night) -> Bool {
  @storm == before.storm
    and @score == before.score
    and @minute == before.minute
    and @needle == before.needle
    and @loads == before.loads
    and @resets_at == before.resets_at
    and @grid.fallen == before.grid.fallen
    and every i in 0..Plant.all.size { @generators[i].output <= before.generators[i].output }
}

// Whatever was lit still is, and in the same order.
pub spec fn Night.keeps_the_lights_of(self, before: Night) -> Bool {
  @grid.lit.size >= before.grid.lit.size and @grid.lit[..before.grid.lit.size] == before.grid.lit
}

// The mill needs no power from the grid, and any other generator needs its district to be lit.
spec fn Night.cuts_off(self, plant: Plant) -> Bool {
  plant is not :old_mill and not @grid.lit.has(plant.district)
}

// The switch is open, there's power at it, it isn't resetting after a trip, and closing it wouldn't
// light both ends of the crew's line.
spec fn Night.can_close(self, district: District) -> Bool {
  not @grid.lit.has(district)
    and is_fed_by(@grid.lit, district, @grid.fallen)
    and @resets_at[Int(district)] <= @minute
    and not (@mend is some(mend) and any other in @grid.lit { mend.line.joins(district, other) })
}

// Whether this switch would close now. The map marks those that would with ›.
pub fn Night.is_ready(self, district: District) -> Bool {
  claim result == @can_close(district)

  not @grid.is_lit(district) and @switch_refusal(district) is none
}

// The first reason why this open switch can't be closed.
pub fn Night.switch_refusal(self, district: District) -> Refusal? {
  if @mend is some(mend) and @endangers_crew(district) {
    :crew_beside(district, mend.done_at)
  } else if not @grid.reaches(district) {
    if @grid.is_severed(district) { :line_down(district) } else { :no_power(district) }
  } else if @minutes_to_reset(district) > 0 {
    :resetting(district)
  } else {
    none
  }
}

pub spec fn Night.is_after_closing(self, before: Night, district: District) -> Bool {
  @generators == before.generators
    and @grid.lit
      == if before.can_close(district) { before.grid.lit + [district] } else { before.grid.lit }
}

// Closing a switch that's already closed does nothing, so a key that repeats is harmless.
pub fn Night.close_switch(edit self, district: District) {
  claim @is_after_closing(old self, district)
  claim succeeds == @grid.lit.has(district)

  if @grid.is_lit(district) { return }
  if @switch_refusal(district) is some(refusal) { fail refusal }
  @grid.close(district)
}

// Any generator that this cuts off from the mill stops, and the others carry on as they were.
pub spec fn Night.is_after_opening(self, before: Night, district: District) -> Bool {
  @grid.is_after_opening(before.grid, district)
    and every i, each in @generators {
      if not @cuts_off(each.plant) { each == before.generators[i] }
    }
    and @has_followed_booking(before.booking, before.mend)
}

// If the crew was only waiting for an end of its booked line to go dark, it starts at once.
pub fn Night.open_switch(edit self, district: District) {
  claim @is_after_opening(old self, district)

  @disconnect(district)
  @take_up_booking()
}

fn Night.disconnect(edit self, district: District) {
  @grid.open(district)
  stop_cut_off(edit @generators, @grid)
}

fn stop_cut_off(edit generators: List<Generator>, grid: Grid) {
  for edit each in generators {
    if each.plant is not :old_mill and not grid.is_lit(each.plant.district) { each.stop() }
  }
}

// A generator that's off begins to warm up if its district is lit, and no other is touched.
pub spec fn Night.is_after_starting(self, before: Night, plant: Plant) -> Bool {
  @grid == before.grid and every i, each in before.generators {
    if each.plant == plant and each.state is :off and @grid.lit.has(plant.district) {
      @generators[i].state == :warming(rating_of(plant).warm_up_minutes)
    } else {
      @generators[i] == each
    }
  }
}

// Does nothing to a generator that has already been started.
pub fn Night.start_generator(edit self, plant: Plant) {
  claim @is_after_starting(old self, plant)
  claim succeeds == (@generator(plant).state is not :off)

  if @generator(plant).state is not :off { return }
  if not @grid.is_lit(plant.district) { fail Refusal.cut_off(plant) }
  @generators[Int(plant)].start()
}

pub spec fn Night.is_after_nudging(self, before: Night, plant: Plant, nudge: Nudge) -> Bool {
  @grid == before.grid and every i, each in before.generators {
    if each.plant == plant {
      @generators[i].is_after_nudging(each, nudge)
    } else {
      @generators[i] == each
    }
  }
}

pub fn Night.nudge_throttle(edit self, plant: Plant, nudge: Nudge) {
  claim @is_after_nudging(old self, plant, nudge)

  @generators[Int(plant)].nudge(nudge)
}

// Plays one minute. A district that goes dark in it earns nothing for it. The events are in order
// of importance, with the most important last.
pub fn Night.tick(edit self) -> List<Event> {
  require not @is_over()
  claim @minute == old @minute + 1
  claim @score == old @score + @grid.lit.sum(district => district.households)

  // Supply and demand move the needle. At the top, a valve returns it to the middle.
  spec swung = (old self).coming_needle()
  claim @needle == if swung == dial_end { 0 } else { swung }

  // A line falls at its time, and is whole again when the crew is done. Nothing else changes one.
  spec struck = line_falling_at(old @minute + 1, old @storm)
  spec finished = if (old @mend)?.done_at == old @minute + 1 { (old @mend)?.line } else { none }
  claim every line: Line {
    @grid.fallen.has(line) == (struck == line or (old @grid).fallen.has(line) and finished != line)
  }

  claim @has_followed_booking(old @booking, work: if finished is none { old @mend } else { none })

  // The newest district trips when the needle hits the bottom, and nothing does at any other time.
  // Any other goes dark only if that, or a strike, leaves it no path.
  claim if @needle == -dial_end {
    (old @grid).lit.last() is some(newest) and @grid.is_what_remains_of(old @grid, opened: newest)
  } else if struck is not none {
    @grid.is_what_remains_of(old @grid, opened: none)
  } else {
    @grid.lit == (old @grid).lit
  }

  // The news and the morning report hear of each trip, and of no other.
  claim result.count(event => event is :tripped(_, _)) == if @needle == -dial_end { 1 } else { 0 }

  // A trip or a strike can stop a generator in the minute that it's ready, but is then the last
  // event.
  claim if result.last() is some(:warmed_up(plant)) { @generator(plant).state is :running }

  // Only the switch that tripped is given a wait, and not those that lost their feed with it.
  claim every district: District {
    @minutes_to_reset(district)
      == if @needle == -dial_end and (old @grid).lit.last() == district {
        30
      } else {
        max((old self).minutes_to_reset(district) - 1, 0)
      }
  }

  claim every plant: Plant {
    @generator(plant).output <= (old self).generator(plant).output + rating_of(plant).ramp
  }

  // Only a valve disturbs a generator that power still reaches. A trip or a strike doesn't.
  claim result.count(event => event is :valve_blown(_)) == if swung == dial_end { 1 } else { 0 }
  claim every i, each in @generators {
    if result.has(:valve_blown(each.plant)) {
      each.has_blown_after((old @generators)[i], among: old @generators)
        or struck is not none and @cuts_off(each.plant)
    } else {
      @cuts_off(each.plant) or each.is_a_minute_after((old @generators)[i])
    }
  }

  // A surge grows in the dark, and fades in the light.
  claim every district: District {
    @load(district).is_a_minute_after((old self).load(district), is_lit: @grid.lit.has(district))
  }

  var events = @run_generators()

  // The bound on each output is slow to prove without this.
  prove every i, each in @generators {
    each.output <= (old @generators)[i].output + rating_of(each.plant).ramp
  }

  needle = @swung_needle()
  prove needle == swung
  if @finish_mend() is some(line) { events.push(:mended(line)) }
  if @move_needle(needle) is some(mishap) { events.push(mishap) }
  if line_falling_at(@minute + 1, @storm) is some(line) {
    spec before_strike = @grid
    events.push(@fell(line))
    proof if @needle == -dial_end {
      losses_add_up(old @grid, before_strike, @grid, (old @grid).lit.last())
    }
  }

  points = @lit_households()
  tick_loads(edit @loads, @grid, @minute)
  @score += points
  @minute += 1
  @take_up_booking()
  events
}

// A claim can't call a method that edits, so this stands in for `Night.tick`.
pub fn after_one_tick(night: Night) -> Night {
  require not night.is_over()
  claim never panics
  claim terminates

  var next = copy night
  _ = next.tick()
  next
}

fn Night.run_generators(edit self) -> List<Event> {
  claim every i, each in @generators { each.is_a_minute_after((old @generators)[i]) }
  claim every event in result {
    event is :warmed_up(plant) and @generator(plant).state is :running
  }

  claim @supply() - @demand() == (old self).coming_surplus()
  claim @capacity() == (old self).coming_capacity()

  var events = List<Event>()
  for edit each in @generators {
    was_warming = each.state is :warming(_)
    each.tick()
    if was_warming and each.state is :running { events.push(:warmed_up(each.plant)) }
  }

  events
}

fn tick_loads(edit loads: List<Load>, grid: Grid, minute: Minute) {
  proved require minute < night_minutes and every each in loads { each.is_possible_at(minute) }
  claim every i, each in loads {
    each.district == (old loads)[i].district
      and each.is_possible_at(minute + 1)
      and each.is_a_minute_after((old loads)[i], is_lit: grid.lit.has(each.district))
  }

  for edit each in loads { each.tick(grid.is_lit(each.district)) }
}

// Returns the trip or the blown valve, if the needle gets to an end.
fn Night.move_needle(edit self, swung: Needle) -> Event? {
  proved require swung > -dial_end or not @grid.lit.is_empty()
  claim @needle == if swung == dial_end { 0 } else { swung }
  claim (result is some(:tripped(_, _))) == (swung == -dial_end)
  claim (result is some(:valve_blown(_))) == (swung == dial_end)
  claim (result is none) == (-dial_end < swung < dial_end)
  claim if swung == -dial_end {
    (old @grid).lit.last() is some(newest)
      and @grid.is_after_opening(old @grid, newest)
      and @resets_at == (old @resets_at).with_item_at(Int(newest), @minute + 1 + reset_minutes)
  } else {
    @grid == old @grid and @resets_at == old @resets_at
  }

  claim every i, each in @generators {
    before = (old @generators)[i]
    if result == some(:valve_blown(each.plant)) {
      each.state == before.state
        and each.output == before.output / 2
        and every other in old @generators { other.output <= before.output }
    } else {
      each == before or swung == -dial_end and @cuts_off(each.plant)
    }
  }

  @needle = swung
  if @needle == -dial_end { return @trip_newest() }
  if @needle == dial_end { return @blow_valve() }
  none
}

fn Night.trip_newest(edit self) -> Event {
  require not @grid.lit.is_empty()
  spec tripped = (old @grid).lit[(old @grid).lit.size - 1]
  claim result is :tripped(district, _) and district == tripped
  claim @grid.is_after_opening(old @grid, tripped)
  claim @resets_at == (old @resets_at).with_item_at(Int(tripped), @minute + 1 + reset_minutes)
  claim every i, each in @generators {
    if not @cuts_off(each.plant) { each == (old @generators)[i] }
  }

  newest = @grid.lit.last() else panic("the needle fell, though nothing drew power")
  lit_before = @grid.lit.size
  @disconnect(newest)
  @resets_at[Int(newest)] = @minute + 1 + reset_minutes
  :tripped(newest, lit_before - @grid.lit.size - 1)
}

fn Night.fell(edit self, line: Line) -> Event {
  proved require @storm is some(storm) and any strike: Strike { strike.line_in(storm) == line }
  claim result is :fell(fallen, darkened)
    and fallen == line
    and darkened == (old @grid).lit.size - @grid.lit.size
  claim @grid.fallen == (old @grid).fallen + [line]
    and @grid.is_what_remains_of(old @grid, opened: none)
  claim every i, each in @generators {
    if @cuts_off(each.plant) { each.output == 0 } else { each == (old @generators)[i] }
  }

  lit_before = @grid.lit.size
  @grid.fell(line)
  stop_cut_off(edit @generators, @grid)
  :fell(line, lit_before - @grid.lit.size)
}

// Venting takes the speed out of the flywheels, so one overspeed blows just one valve.
fn Night.blow_valve(edit self) -> Event {
  claim result is :valve_blown(plant) and every i, each in @generators {
    before = (old @generators)[i]
    before.output <= (old self).generator(plant).output
      and if each.plant == plant {
        each.output == before.output / 2 and each.state == before.state
      } else {
        each == before
      }
  }

  busiest = @generators.find_max_by(each => each.output) else panic("there are no generators")
  @generators[busiest].blow_valve()
  @needle = 0
  :valve_blown(@generators[busiest].plant)
}
