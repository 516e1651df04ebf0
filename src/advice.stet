// The line of coaching under the desk, which says what most needs doing.
import ./city { District, Plant }
import ./generator { Nudge }
import ./hours { night_minutes }
import ./load { morning_rush }
import ./needle { zone_of }
import ./news { News, time_of_day }
import ./night { Night }

// The moment to close a switch is given away only while fewer districts than this are lit. After
// that, judging it is the game.
const coached_districts = 3

// A switch may hold earlier than this, but the lesson is to wait for the needle.
const lowest_cue = 200

// By now the worst of a surge is over.
const minutes_to_look_ahead = 30

// What to say about a needle that's outside the safe band.
type Warning =
  // The needle is low.
  | recovering
  | throttle_up(newest: District)
  // The needle is high.
  | settling
  | throttle_down

// `selected` is the generator that has the throttle keys.
pub fn for_player(night: Night, selected: Plant) -> News {
  // No other advice takes the place of a warning, and there's no warning without cause.
  claim (result.tone is :warning) == (zone_of(night.needle) is not :safe)

  if warning_for(night, selected) is some(warning) {
    return News { text: wording_of(warning, night), tone: :warning }
  }

  if opening(night) is some(text) { return News { text, tone: :good } }
  News { text: general_advice(night), tone: :calm }
}

fn warning_for(night: Night, selected: Plant) -> Warning? {
  // Doing as a warning says moves a running generator's throttle, and the way that it says.
  claim if result is some(warning) {
    match warning {
      :throttle_up(_) => throttle_change(night, selected, :up) > 0
      :throttle_down => throttle_change(night, selected, :down) < 0
      :recovering | :settling => true
    }
  }

  match zone_of(night.needle) {
    :safe => none
    :low if night.next_needle() > night.needle => :recovering
    :low => {
      newest = night.grid.lit.last() else panic("the needle stayed low, though nothing drew power")
      :throttle_up(newest)
    }
    :high if night.next_needle() < night.needle => :settling
    :high => :throttle_down
  }
}

// What one press of an arrow would do to a generator's throttle, if that generator is running.
fn throttle_change(night: Night, plant: Plant, nudge: Nudge) -> Int {
  if night.generator(plant).state is not :running { return 0 }
  var next = copy night
  next.nudge_throttle(plant, nudge)
  next.generator(plant).throttle - night.generator(plant).throttle
}

fn wording_of(warning: Warning, night: Night) -> Text {
  match warning {
    :recovering => "The needle is coming back. Let it recover."
    :throttle_up(newest) => "Too little power! Throttle up, or {newest.title} will trip."
    :settling => "The needle is still high, but it's coming back."
    :throttle_down if ready_districts(night).is_empty() => "Too much power! Throttle down."
    :throttle_down => "Too much power! Close a switch, or throttle down."
  }
}

// Something that it would pay to do now.
fn opening(night: Night) -> Text? {
  for generator in night.generators {
    plant = generator.plant
    if generator.state is :off and night.grid.is_lit(plant.district) {
      return "Power has reached {plant.title}. Press {plant.key} to start it."
    }
  }

  if night.grid.lit.size >= coached_districts or night.needle < lowest_cue { return none }
  district = try ready_districts(night).first_where(each => would_hold(night, each))
  "Now! Press {district.key} to light {district.title}."
}

fn general_advice(night: Night) -> Text {
  is_all_lit = night.grid.lit.size == District.all.size
  if night.grid.lit.is_empty() and night.generator(:old_mill).throttle < 25 {
    "Hold ↑ to throttle up the Old Mill."
  } else if is_all_lit and night.minute < morning_rush {
    "Every home is lit! Hold it steady. The city wakes at {time_of_day(morning_rush)}."
  } else if is_all_lit {
    "The kettles are going on. Keep up with them until {time_of_day(night_minutes)}."
  } else if night.supply() == night.capacity() {
    "Your generators are flat out. Let the surges fade, or bring in another."
  } else {
    "Throttle up, and close a switch marked › as the needle swings high."
  }
}

fn ready_districts(night: Night) -> List<District> {
  District.all.filter(district => {
    not night.grid.is_lit(district)
      and night.grid.reaches(district)
      and night.minutes_to_reset(district) == 0
  })
}

// Plays ahead on a copy, with the throttles left as they are.
fn would_hold(night: Night, district: District) -> Bool {
  var future = copy night
  future.close_switch(district) catch _ { return false }
  for _ in 0..minutes_to_look_ahead {
    if future.is_over() { break }
    if future.tick().any(event => event is :tripped(_, _)) { return false }
  }

  true
}
