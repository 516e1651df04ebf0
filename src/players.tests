// Whole nights, played by simple players. They keep the game's numbers honest: it has to be
// possible to win at a person's speed, and timing has to matter.
import random
import extra/tui { Frame }
import ./advice
import ./app { App }
import ./city { District }
import ./desk
import ./helpers/careful_play { aim_for, city_route, follow_route, start_generators, work_toward }
import ./helpers/keyboard { Move, after_moves, full, gasworks_started, overloaded, row_of }
import ./helpers/random_play { play_erratic_night }
import ./map
import ./news
import ./report
import ./storm { Storm, Strike }

// `act` gets a turn once in each `pause` minutes. Returns the game as it is at dawn.
fn play(pause: Int, act: fn(edit App), storm: Storm? = none) -> App {
  var app = App.new(storm)
  app.resume()
  while not app.night.is_over() {
    if app.night.minute % pause == 0 { act(edit app) }
    app.tick()
  }

  app
}

fn had_no_mishap(dawn: App) -> Bool { row_of(dawn, 20) == "0 trips and 0 blown valves." }

// Three minutes pass in about a second.
fn patient_player(cue: Int) -> App {
  play(3, (edit app) => follow_route(edit app, city_route, cue))
}

test "closing switches while the needle is high lights the whole city, and nothing trips" {
  dawn = patient_player(each(400, 500, 600, 700))
  expect dawn.night.grid.lit.size == 11 and had_no_mishap(dawn)
}

test "closing switches without waiting for the needle loses most of the night" {
  hasty = patient_player(-1000)
  expect hasty.night.score * 2 < patient_player(500).night.score
}

// How to play one storm. `keys` ranks the switches, and `opening` is a switch to open at a certain
// minute, to shed load or to let the crew onto a line that's live at both ends.
data Plan { keys: Text, cue: Int, opening: (Int, District)? = none }

// Sends the crew wherever it can go, and takes the plan's first switch that's marked ›.
fn storm_player(storm: Storm, plan: Plan) -> App {
  order = plan.keys.char_list().flat_map(key => District.all.filter(each => each.key == key))
  play(3, storm: storm, act: (edit app) => {
    if plan.opening is some((minute, district)) and minute == app.night.minute {
      app.obey(:open(district))
    }

    for strike in Strike.all {
      if strike.minute <= app.night.minute { app.obey(:call_crew(strike)) }
    }

    work_toward(edit app, order.first_where(district => app.night.is_ready(district)), plan.cue)
  })
}

// A search over random plans found these.
table winning_plan(storm: Storm) -> Plan {
  1 => Plan { keys: "akdehbgcijf", cue: 200 }
  2 => Plan { keys: "acdjebkghif", cue: 200 }
  3 => Plan { keys: "abgkehdcijf", cue: 300 }
  4 => Plan { keys: "acedgbkjfhi", cue: 500 }
  5 => Plan { keys: "abekhdgcfji", cue: 300 }
  6 => Plan { keys: "adckefgbhji", cue: 600 }
  7 => Plan { keys: "agdecfkbhji", cue: 400 }
  8 => Plan { keys: "aedcibhkgjf", cue: 200 }
  9 => Plan { keys: "akedcghfjbi", cue: 100, opening: (420, :bellfoot) }
}

test "the whole city can be lit by morning in every storm" {
  storm = each(1..=9)
  expect storm_player(storm, winning_plan(storm)).night.grid.lit.size == 11
}

test "mashing keys does worse in every storm" {
  storm = each(1..=9)
  planned = storm_player(storm, winning_plan(storm)).night.score
  may_book = each(false, true)
  for seed in 0..30 { expect masher(seed, storm, may_book).night.score < planned }
}

fn masher(seed: Int, storm: Storm? = none, may_book: Bool = false) -> App {
  var rng = random.new(seed)
  play(1, storm: storm, act: (edit app) => {
    start_generators(edit app)
    if storm is not none {
      strike = Strike.all[rng.below(5)]
      if may_book or strike.minute <= app.night.minute { app.obey(:call_crew(strike)) }
    }

    aim_for(edit app, app.night.capacity())
    app.obey(:close(District.all[rng.below(11)]))
  })
}

test "mashing keys at full throttle does worse, and on average gets less than half" {
  scores = List.filled_by(30, seed => masher(seed).night.score)
  patient = patient_player(500).night.score
  expect scores.all(score => score < patient)
  expect scores.sum() / scores.size < patient / 2
}

test "bolder timing can earn the top rank" { expect patient_player(200).night.score >= 5_000_000 }

test "a player who wastes the first two hours isn't stuck, and lights all but one district" {
  dawn = play(3, (edit app) => if app.night.minute >= 120 {
    follow_route(edit app, city_route, cue: 700)
  })

  expect dawn.night.grid.lit.size == 10 and had_no_mishap(dawn)
}

// No other test draws the whole city at work.
test "each minute of a night that's won can be drawn, and the player is kept informed" {
  var app = App.new(), frame = Frame.new((80, 24)), told = Set<Text>()
  app.resume()
  while not app.night.is_over() {
    if app.night.minute % 3 == 0 { follow_route(edit app, city_route, cue: 500) }
    app.tick()
    night = app.night
    if app.message() is some(latest) { told.add(news.of_message(latest, night).text) }
    told.add(advice.for_player(night, :big_bess).text)

    frame = Frame.new((80, 24))
    report.draw_timeline(edit frame, 1, app.log)
    map.draw(edit frame, night, :big_bess)
    desk.draw_dial(edit frame, 17, night)
    desk.draw_throttle(edit frame, 21, night.generator(:big_bess))
    expect frame.text().count("▼") == 1
  }

  expect told.has("Power has reached Big Bess. Press 4 to start it.")
  expect told.has("Big Bess is running. Press 4 to take its throttle.")
  expect told.has("Every home is lit! Hold it steady. The city wakes at 04:00.")
  expect told.has("The kettles are going on. Keep up with them until 06:00.")
  expect frame.text().contains("▇☼") and frame.text().count(" homes") == 11
}

// The scores below are pinned, so that no change to the rules goes unnoticed.
fn score_after(moves: [Move]) -> Int {
  var player = after_moves(moves)
  player.wait_until("06:00")
  player.app.night.score
}

test "the same keys at the same minutes always give the same score" {
  refused_and_opened: List<Move> = [("21:30", "{full}k4"), ("21:38", "b"), ("22:00", "c3BBbf")]
  expect score_after(overloaded) == 236_050
  expect score_after(gasworks_started) == 746_750
  expect score_after(gasworks_started + refused_and_opened) == 1_029_350
}

test "erratic play on the calm night scores what it always has" {
  expect List.filled_by(6, seed => play_erratic_night(none, seed, (_, _) => {}).night.score)
    == [609_400, 611_750, 341_950, 468_600, 396_400, 368_150]
}
