// The line of coaching under the desk, which says what most needs doing. Each kind of advice is
// first picked as a value, and then worded.
import ./city { District, Plant }
import ./generator { Generator, Nudge }
import ./hours { night_minutes, time_of_day }
import ./load { morning_rush }
import ./lookahead {
  after_starting, holds_for, is_trip_coming, runs_before_dawn, will_warm_up, would_hold,
}
import ./needle { zone_of }
import ./news { News }
import ./night { Night, mend_minutes }
import ./storm { Strike }

// The moment to close a switch is given away only while fewer districts than this are lit. After
// that, judging it is the game.
const coached_districts = 3

// A switch may hold earlier than this, but the lesson is to wait for the needle.
const lowest_cue = 200

// What to say about a needle that's outside the safe band.
type Warning =
  // The needle is low. A district is `at_risk` only while a trip is coming.
  | recovering
  | throttle_up(at_risk: District?)
  | select_to_throttle_up(Plant, at_risk: District?)
  | shed(newest: District)
  | holding
  // The needle is high.
  | settling
  | throttle_down
  | close_or_throttle_down
  | select_to_throttle_down(Plant)
  | slowing

// Something that it would pay to do now.
type Opportunity = start(Plant) | close(District)

// What to say when there's neither a warning nor an opportunity.
type Tip =
  | throttle_up_the_mill
  // Every home is lit.
  | hold_steady
  | keep_up_with_the_rush
  // The generators are giving all that they can.
  | flat_out
  | bring_in_another
  // No switch is ready.
  | send_crew(Strike)
  | nothing_to_close
  // A switch is ready.
  | throttle_up_and_close
  | close_a_switch

// `selected` is the generator that has the throttle keys.
pub fn for_player(night: Night, selected: Plant) -> News {
  // No other advice takes the place of a warning, and there's no warning without cause.
  claim (result.tone is :warning) == (zone_of(night.needle) is not :safe)

  if warning_for(night, selected) is some(warning) {
    return News { text: warning.wording(), tone: :warning }
  }

  if opportunity_in(night) is some(opportunity) {
    return News { text: opportunity.wording(), tone: :good }
  }

  News { text: tip_for(night).wording(), tone: :calm }
}

// --- Picking the advice ---

fn warning_for(night: Night, selected: Plant) -> Warning? {
  // Doing as a warning says moves a running generator's throttle, and the way that it says.
  claim if result is some(warning) {
    match warning {
      :throttle_up(_) => throttle_change(night, selected, :up) > 0
      :select_to_throttle_up(plant, _) => throttle_change(night, plant, :up) > 0
      :throttle_down | :close_or_throttle_down => throttle_change(night, selected, :down) < 0
      :select_to_throttle_down(plant) => throttle_change(night, plant, :down) < 0
      :recovering | :shed(_) | :holding | :settling | :slowing => true
    }
  }

  // "It will hold" and "Let it recover" are promises, "will trip" is no false alarm, and a switch
  // is only given up to save a trip.
  claim if result is some(:holding | :recovering) { holds_for(night, 30) }
  claim if result is some(:throttle_up(at_risk) | :select_to_throttle_up(_, at_risk)) {
    (at_risk is none) == holds_for(night, 30)
  }

  claim if result is some(:shed(newest)) {
    not holds_for(night, 30) and night.grid.lit.last() == newest
  }

  // It doesn't give up on the throttles while one of them would help.
  claim every plant: Plant {
    if result is some(:shed(_) | :holding) { throttle_change(night, plant, :up) == 0 }
  }

  claim every plant: Plant {
    if result is some(:slowing) { throttle_change(night, plant, :down) == 0 }
  }

  match zone_of(night.needle) {
    :safe => none
    :low => {
      at_risk = if is_trip_coming(night) { night.grid.lit.last() } else { none }
      if at_risk is none and night.next_needle() > night.needle { return :recovering }
      match plant_to_throttle(night, selected, :up) {
        some(plant) if plant == selected => :throttle_up(at_risk)
        some(plant) => :select_to_throttle_up(plant, at_risk)
        none => if at_risk is some(newest) { :shed(newest) } else { :holding }
      }
    }
    :high if night.next_needle() < night.needle => :settling
    :high => match plant_to_throttle(night, selected, :down) {
      some(plant) if plant == selected => if ready_districts(night).is_empty() {
        :throttle_down
      } else {
        :close_or_throttle_down
      }
      some(plant) => :select_to_throttle_down(plant)
      none => :slowing
    }
  }
}

// The selected generator if it will do, and otherwise the first that will.
fn plant_to_throttle(night: Night, selected: Plant, nudge: Nudge) -> Plant? {
  if can_throttle(night.generator(selected), nudge) { return selected }
  night.generators.first_where(each => can_throttle(each, nudge))?.plant
}

// The throttle of a generator that's warming up moves too, but does nothing for the needle.
fn can_throttle(generator: Generator, nudge: Nudge) -> Bool {
  generator.state is :running and generator.throttle != if nudge is :up { 100 } else { 0 }
}

fn opportunity_in(night: Night) -> Opportunity? {
  if plant_to_start(night) is some(plant) { return :start(plant) }
  if night.grid.lit.size >= coached_districts or night.needle < lowest_cue { return none }
  :close(try ready_districts(night).first_where(each => would_hold(night, each)))
}

// The lowest-numbered generator that's worth starting now.
fn plant_to_start(night: Night) -> Plant? {
  // Doing just as the coach says trips nothing, and gets the generator running.
  claim if result is some(plant) {
    night.generator(plant).state is :off
      and after_starting(night, plant) is some(started)
      and holds_for(started, 30)
      and runs_before_dawn(started, plant)
  }

  Plant.all.first_where(plant => {
    night.generator(plant).state is :off
      and after_starting(night, plant) is some(started)
      and not is_trip_coming(started)
      and will_warm_up(started, plant)
  })
}

fn tip_for(night: Night) -> Tip {
  if night.grid.lit.is_empty() and night.generator(:old_mill).throttle < 25 {
    :throttle_up_the_mill
  } else if night.grid.lit.size == District.all.size {
    if night.minute < morning_rush { :hold_steady } else { :keep_up_with_the_rush }
  } else if ready_districts(night).is_empty() and strike_to_mend(night) is some(strike) {
    :send_crew(strike)
  } else if night.supply() == night.capacity() {
    has_another = night.generators.any(each => can_bring_in(night, each))
    if has_another { :bring_in_another } else { :flat_out }
  } else if ready_districts(night).is_empty() {
    :nothing_to_close
  } else if night.generators.any(each => can_throttle(each, :up)) {
    :throttle_up_and_close
  } else {
    :close_a_switch
  }
}

// Whether this generator is only waiting for its district to be lit, and has time to warm up.
fn can_bring_in(night: Night, generator: Generator) -> Bool {
  generator.state is :off
    and not night.grid.is_lit(generator.plant.district)
    and night.minute + generator.rating().warm_up_minutes < night_minutes
}

// The first strike whose key would send the crew to a line with one lit end, to mend it by dawn.
fn strike_to_mend(night: Night) -> Strike? {
  claim if result is some(strike) { sends_crew_beside_light(night, strike) }
  claim every strike: Strike {
    if sends_crew_beside_light(night, strike) {
      result is some(chosen) and chosen.key <= strike.key
    }
  }

  if night.mend is not none or night.minute + mend_minutes > night_minutes { return none }
  Strike.all.first_where(strike => {
    night.line_needing_crew(strike) is some(line) and night.grid.lit_ends(line) == 1
  })
}

fn ready_districts(night: Night) -> List<District> {
  District.all.filter(district => night.is_ready(district))
}

// --- Wording it ---

fn Warning.wording(self) -> Text {
  match self {
    :recovering => "The needle is coming back. Let it recover."
    :throttle_up(none) => "Too little power! Throttle up."
    :throttle_up(some(newest)) => "Too little power! Throttle up, or {newest.title} will trip."
    :select_to_throttle_up(plant, none) => "Too little power! Press {plant.key}, then ↑."
    :select_to_throttle_up(plant, some(newest)) =>
      "Too little power! Press {plant.key}, then ↑, or {newest.title} will trip."
    :shed(newest) => {
      capital = newest.key.upper_ascii()
      "No power to spare! Press Shift+{capital} to open {newest.title} before it trips."
    }
    :holding => "No power to spare, but it will hold. Close nothing yet."
    :settling => "The needle is still high, but it's coming back."
    :throttle_down => "Too much power! Throttle down."
    :close_or_throttle_down => "Too much power! Close a switch, or throttle down."
    :select_to_throttle_down(plant) => "Too much power! Press {plant.key}, then ↓."
    :slowing => "Too much power! The generators are slowing down."
  }
}

fn Opportunity.wording(self) -> Text {
  match self {
    :start(plant) => "Power has reached {plant.title}. Press {plant.key} to start it."
    :close(district) => "Now! Press {district.key} to light {district.title}."
  }
}

fn Tip.wording(self) -> Text {
  match self {
    :throttle_up_the_mill => "Hold ↑ to throttle up the Old Mill."
    :hold_steady =>
      "Every home is lit! Hold it steady. The city wakes at {time_of_day(morning_rush)}."
    :keep_up_with_the_rush =>
      "The kettles are going on. Keep up with them until {time_of_day(night_minutes)}."
    :flat_out => "Your generators are flat out. Let the surges fade."
    :bring_in_another => "Your generators are flat out. Let the surges fade, or bring in another."
    :send_crew(strike) => "Press {strike.key} to send the crew."
    :nothing_to_close => "Nothing to close yet."
    :throttle_up_and_close => "Throttle up, and close a switch marked › as the needle swings high."
    :close_a_switch => "Close a switch marked › as the needle swings high."
  }
}

// --- For the claims alone ---
// The game never calls these. Each tries a key on a copy of the night, which a claim can't do
// itself, since it can't call a method that edits.

// What one press of an arrow would do to a generator's throttle, if that generator is running.
fn throttle_change(night: Night, plant: Plant, nudge: Nudge) -> Int {
  if night.generator(plant).state is not :running { return 0 }
  var next = copy night
  next.nudge_throttle(plant, nudge)
  next.generator(plant).throttle - night.generator(plant).throttle
}

// Whether one press of this strike's key would put the crew on a line with one lit end, in time to
// mend it by dawn.
fn sends_crew_beside_light(night: Night, strike: Strike) -> Bool {
  var next = copy night
  next.send_crew(strike) catch _ { return false }
  next.mend != night.mend
    and next.mend is some(mend)
    and mend.done_at <= night_minutes
    and night.grid.is_lit(mend.line.from) != night.grid.is_lit(mend.line.to)
}
