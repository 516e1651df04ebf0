// Whole nights, played by simple players. They keep the game's numbers honest: it has to be
// possible to win at a person's speed, and timing has to matter.
import random
import extra/tui { Frame }
import ./advice
import ./city { District, Plant }
import ./desk
import ./helpers/nights { run_for, set_throttle }
import ./map
import ./news
import ./night { Night }
import ./report { Logbook }
import ./storm { Storm, Strike }

const route: [District; 11] = [
  :alder_quay,
  :eelmarket,
  :dyers_row,
  :bellfoot,
  :cockle_bay,
  :glasshill,
  :kiln_end,
  :highspire,
  :juniper,
  :foxglove,
  :inkwell,
]

data Outcome { score: Int, lit_at_dawn: Size, mishaps: Size }

// `act` gets a turn once in each `pause` minutes.
fn play(pause: Int, act: fn(edit Night), storm: Storm? = none) -> Outcome {
  var night = Night.new(storm), mishaps: Size = 0
  while not night.is_over() {
    if night.minute % pause == 0 { act(edit night) }
    mishaps += night.tick().count(event => event is :tripped(_, _) | :valve_blown(_))
  }

  Outcome { score: night.score, lit_at_dawn: night.grid.lit.size, mishaps }
}

fn start_generators(edit night: Night) {
  for plant in Plant.all {
    night.start_generator(plant) catch _ {}
  }
}

// Sets every running generator to the same share of its capacity, to give about `power` in all.
fn aim_for(edit night: Night, power: Int) {
  percent = ((power * 20 + night.capacity() / 2) / night.capacity()).clamp(0, 20) * 5
  for plant in Plant.all {
    if night.generator(plant).state is not :running { continue }
    while night.generator(plant).throttle < percent { night.nudge_throttle(plant, :up) }
    while night.generator(plant).throttle > percent { night.nudge_throttle(plant, :down) }
  }
}

// Throttles up, and closes the next switch once the needle gets to `cue`. With nothing left that
// the generators could carry, it holds the needle level.
fn follow_route(edit night: Night, cue: Int) {
  work_toward(edit night, route.first_where(district => not night.grid.is_lit(district)), cue)
}

fn work_toward(edit night: Night, next: District?, cue: Int) {
  start_generators(edit night)
  if next is some(district)
      and night.demand() + night.load(district).draw(night.minute) * 7 / 10 < night.capacity() {
    if night.needle >= cue {
      night.close_switch(district) catch _ {}
    }

    aim_for(edit night, night.capacity())
  } else {
    aim_for(edit night, night.demand() - night.needle * night.capacity() / 10_000)
  }
}

// Three minutes pass in about a second.
fn patient_player(cue: Int) -> Outcome { play(3, (edit night) => follow_route(edit night, cue)) }

test "closing switches while the needle is high lights the whole city, and nothing trips" {
  outcome = patient_player(each(400, 500, 600, 700))
  expect outcome.lit_at_dawn == 11 and outcome.mishaps == 0
}

test "closing switches without waiting for the needle loses most of the night" {
  hasty = patient_player(-1000)
  expect hasty.score * 2 < patient_player(500).score
}

// How to play one storm. `keys` ranks the switches, and `opening` is a switch to open at a certain
// minute, to shed load or to let the crew onto a line that's live at both ends.
data Plan { keys: Text, cue: Int, opening: (Int, District)? = none }

// Sends the crew wherever it can go, and takes the plan's first switch that's marked ›.
fn storm_player(storm: Storm, plan: Plan) -> Outcome {
  order = plan.keys.char_list().flat_map(key => District.all.filter(each => each.key == key))
  play(3, storm: storm, act: (edit night) => {
    if plan.opening is some((minute, district)) and minute == night.minute {
      night.open_switch(district)
    }

    for strike in Strike.all {
      night.send_crew(strike) catch _ {}
    }

    work_toward(edit night, order.first_where(district => night.is_ready(district)), plan.cue)
  })
}

// A search over random plans found these.
table winning_plan(storm: Storm) -> Plan {
  1 => Plan { keys: "akdehbgcijf", cue: 200 }
  2 => Plan { keys: "acdjebkghif", cue: 200 }
  3 => Plan { keys: "abgkehdcijf", cue: 300 }
  4 => Plan { keys: "acedgbkjfhi", cue: 500 }
  5 => Plan { keys: "abekhdgcfji", cue: 300 }
  6 => Plan { keys: "adckefgbhji", cue: 600 }
  7 => Plan { keys: "agdecfkbhji", cue: 400 }
  8 => Plan { keys: "aedcibhkgjf", cue: 200, opening: (420, :highspire) }
  9 => Plan { keys: "akedcghfjbi", cue: 100, opening: (420, :bellfoot) }
}

test "the whole city can be lit by morning in every storm" {
  storm = each(1..=9)
  expect storm_player(storm, winning_plan(storm)).lit_at_dawn == 11
}

test "mashing keys does worse in every storm" {
  storm = each(1..=9)
  planned = storm_player(storm, winning_plan(storm)).score
  may_book = each(false, true)
  for seed in 0..30 { expect masher(seed, storm, may_book).score < planned }
}

fn masher(seed: Int, storm: Storm? = none, may_book: Bool = false) -> Outcome {
  var rng = random.new(seed)
  play(1, storm: storm, act: (edit night) => {
    start_generators(edit night)
    if storm is not none {
      strike = Strike.all[rng.below(5)]
      if may_book { night.book_crew(strike) }
      night.send_crew(strike) catch _ {}
    }

    aim_for(edit night, night.capacity())
    night.close_switch(District.all[rng.below(11)]) catch _ {}
  })
}

test "mashing keys at full throttle does worse, and on average gets less than half" {
  scores = List.filled_by(30, seed => masher(seed).score)
  patient = patient_player(500).score
  expect scores.all(score => score < patient)
  expect scores.sum() / scores.size < patient / 2
}

test "bolder timing can earn the top rank" { expect patient_player(200).score >= 5_000_000 }

test "a player who wastes the first two hours isn't stuck, and lights all but one district" {
  outcome = play(3, (edit night) => if night.minute >= 120 { follow_route(edit night, 700) })
  expect outcome.lit_at_dawn == 10 and outcome.mishaps == 0
}

// No other test draws a large grid at work, and drawing isn't proved not to panic.
test "each minute of a night that's won can be drawn, and the player is kept informed" {
  var night = Night.new(), log = Logbook.new(), frame = Frame.new((80, 24)), told = Set<Text>()
  while not night.is_over() {
    if night.minute % 3 == 0 { follow_route(edit night, 500) }
    events = night.tick()
    log.record(night, events)
    told.extend(events.map(event => news.of_event(event).text))
    told.add(advice.for_player(night, :big_bess).text)

    frame = Frame.new((80, 24))
    report.draw_timeline(edit frame, 1, log)
    map.draw(edit frame, night, :big_bess)
    desk.draw_dial(edit frame, 17, night)
    desk.draw_throttle(edit frame, 21, night.generator(:big_bess))
    expect frame.text().count("▼") == 1
  }

  expect told.has("Power has reached Big Bess. Press 4 to start it.")
  expect told.has("Big Bess is running. Press 4 to take its throttle.")
  expect told.has("Every home is lit! Hold it steady. The city wakes at 04:00.")
  expect told.has("The kettles are going on. Keep up with them until 06:00.")
  expect frame.text().contains("▇☼") and frame.text().count(" homes") == 11
}

fn night_all_lit() -> Night {
  var night = Night.new()
  while night.minute < 450 {
    if night.minute % 3 == 0 { follow_route(edit night, 500) }
    _ = night.tick()
  }

  expect night.grid.lit.size == 11
  night
}

// The whole city is lit, and then every throttle is pushed until the needle leaves the safe band.
fn night_pushed_to(percent: Int) -> Night {
  var night = night_all_lit()
  for plant in Plant.all { set_throttle(edit night, plant, percent) }
  while night.needle.abs() < 600 { _ = night.tick() }
  night
}

test "the coach asks for the selected generator, and then the lowest number that can be raised" {
  var night = night_pushed_to(0)
  set_throttle(edit night, :old_mill, 100)
  expect advice.for_player(night, :big_bess).text.contains("Throttle up, or Inkwell")
  expect advice.for_player(night, :old_mill).text.contains("Press 2, then ↑")
  set_throttle(edit night, :gasworks, 100)
  expect advice.for_player(night, :old_mill).text.contains("Press 3, then ↑")
  set_throttle(edit night, :tide_race, 100)
  expect advice.for_player(night, :old_mill).text.contains("Press 4, then ↑")
}

test "the coach asks for the selected generator, and then the lowest number that can be lowered" {
  var night = night_pushed_to(100)
  set_throttle(edit night, :gasworks, 0)
  expect advice.for_player(night, :big_bess).text == "Too much power! Throttle down."
  expect advice.for_player(night, :gasworks).text == "Too much power! Press 1, then ↓."
  set_throttle(edit night, :old_mill, 0)
  expect advice.for_player(night, :gasworks).text == "Too much power! Press 3, then ↓."
}

test "of two generators that are worth starting, the coach asks for the lower number first" {
  var night = night_all_lit()

  // Flicking these stops the Gasworks and the Tide Race.
  for district in [District.dyers_row, :cockle_bay] {
    night.open_switch(district)
    night.close_switch(district)
  }

  for district in [District.highspire, :inkwell, :foxglove] { night.open_switch(district) }
  for plant in Plant.all { set_throttle(edit night, plant, 100) }
  expect advice.for_player(night, :old_mill).text.ends_with("Press 2 to start it.")
  night.start_generator(:gasworks)
  expect advice.for_player(night, :old_mill).text.ends_with("Press 3 to start it.")
}

test "the coach doesn't say to bring in another generator while the last one is warming up" {
  // The other three are brought up to their capacity, and Big Bess makes way.
  var night = night_all_lit()
  for plant in Plant.all { set_throttle(edit night, plant, 100) }
  set_throttle(edit night, :big_bess, 40)
  expect run_for(edit night, 60).is_empty()

  for district in [District.inkwell, :kiln_end] { night.open_switch(district) }
  expect advice.for_player(night, :old_mill).text.ends_with("or bring in another.")
  night.close_switch(:kiln_end)
  night.start_generator(:big_bess)
  expect advice.for_player(night, :old_mill).text
    == "Your generators are flat out. Let the surges fade."
}
