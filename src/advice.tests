// What the coach says, and when. The helpers that several sections use come first.
import ./app { App }
import ./helpers/careful_play { city_route, follow_route }
import ./helpers/keyboard {
  Move, Player, after_moves, down, full, gasworks_started, overloaded, row_of, up,
}
import ./helpers/nights { close_switches, night_with, run_for, set_throttle }
import ./helpers/random_play { play_erratic_night }
import ./night { Event }
import ./storm { Storm }

// The coach says this in each minute from `first` to `last`.
fn Player.expect_coach(edit self, first: Str, last: Str, line: Str) {
  @wait_until(first)
  expect @coach() == line
  while time_of_day(@app.night.minute) != last {
    @app.tick()
    expect @coach() == line
  }
}

// Calls `check` with the coach's line in each minute of some erratic nights, calm and stormy.
fn hear_coach_in_erratic_nights(check: fn(App, Str)) {
  for seed in 0..60 {
    _ = play_erratic_night(Storm.of(seed % 10), seed, (app, stage) => {
      if stage is :before_tick { check(app, for_player(app.night, app.selected).text) }
    })
  }
}

// Whether a district trips within 30 minutes and by dawn, if I press nothing.
fn trips_if_left(app: App) -> Bool {
  var idle = copy app.night
  for _ in 0..min(30, night_minutes - idle.minute) {
    if idle.tick().any(event => event is :tripped(_, _)) { return true }
  }

  false
}

fn night_all_lit() -> Night {
  var app = App.new()
  app.resume()
  while app.night.minute < 450 {
    if app.night.minute % 3 == 0 { follow_route(edit app, city_route, cue: 500) }
    app.tick()
  }

  expect app.night.grid.lit.size == 11
  app.night
}

const gasworks_reached: List<Move> = [
  ("20:00", full),
  ("20:20", "a"),
  ("20:45", "e"),
  ("20:58", "d"),
]

// --- A low needle ---

const recovering = "The needle is coming back. Let it recover."

test "a low needle names the district that's next to trip" {
  var night = night_with([:alder_quay, :eelmarket])
  _ = run_for(edit night, 2)
  expect for_player(night, :old_mill).text
    == "Too little power! Throttle up, or Eelmarket will trip."
}

test "with no trip coming, a call for more throttle doesn't say that a district will trip" {
  var player = after_moves([("20:00", up.repeat(10)), ("20:20", "a"), ("20:35", "b")])
  player.expect_coach("20:41", "20:41", "Too little power! Throttle up.")
  player.expect_coach("20:47", "20:47", recovering)
}

test "with no trip coming, nor does a call for another generator's throttle" {
  var player = after_moves(gasworks_reached + [("21:02", "{down}2")])
  player.wait_until("21:08")
  expect not trips_if_left(player.app)
  expect player.coach() == "Too little power! Press 1, then ↑."
}

test "a low needle that's recovering is no time to close a switch" {
  var night = night_with([:alder_quay])
  _ = run_for(edit night, 10)
  set_throttle(edit night, :old_mill, 25)
  expect for_player(night, :old_mill).text == "The needle is coming back. Let it recover."
}

test "a needle that a slowing generator is about to drop isn't said to be coming back" {
  var night = night_with([:alder_quay])
  set_throttle(edit night, :old_mill, 15)
  expect run_for(edit night, 13).is_empty()
  set_throttle(edit night, :old_mill, 0)
  (advice, before) = (for_player(night, :old_mill).text, night.needle)
  _ = night.tick()
  expect night.needle < before
  expect advice == "Too little power! Throttle up, or Alder Quay will trip."
}

test "a needle that's rising just before a trip isn't left to recover" {
  var player =
    after_moves([("20:00", full), ("20:20", "a"), ("20:23", "b"), ("20:25", down.repeat(20))])
  player.expect_coach("20:29", "20:29", "Too little power! Throttle up, or Alder Quay will trip.")
  expect player.app.night.next_needle() > player.app.night.needle
  player.press(full)
  expect player.coach() == recovering
  player.wait_until("20:59")
  expect player.app.night.grid.is_lit(:alder_quay)
}

test "with no power to spare and a trip coming, the coach says which switch to open" {
  var player = after_moves(overloaded)
  shed = "No power to spare! Press Shift+E to open Eelmarket before it trips."
  player.expect_coach("20:30", "20:34", shed)
  player.wait_until("20:35")
  expect player.screen().contains("Eelmarket tripped!")
}

test "opening the switch that the coach names saves the trip" {
  var player = after_moves(overloaded + [("20:30", "E")])
  expect player.coach() == "The needle is coming back. Let it recover."
  player.wait_until("20:44")
  expect player.app.night.grid.lit == [:alder_quay]
  expect District.all.all(district => player.app.night.minutes_to_reset(district) == 0)
}

test "a dip that will recover by itself is no reason to open a switch" {
  var player = after_moves([("20:00", full), ("20:20", "a"), ("20:30", "e")])
  player.expect_coach("20:36", "20:41", "No power to spare, but it will hold. Close nothing yet.")
  player.expect_coach("20:42", "20:42", "The needle is coming back. Let it recover.")
  player.wait_until("21:00")
  expect player.app.night.grid.lit == [:alder_quay, :eelmarket]
}

test "a strike that sheds the load in time is no trip, so the coach says that it will hold" {
  moves: List<Move> = [("21:25", full), ("21:45", "a"), ("21:56", "b"), ("21:59", "")]
  expect after_moves(moves).coach().starts_with("No power to spare! Press Shift+B")
  var player = after_moves(moves, storm: 3)
  expect player.coach() == "No power to spare, but it will hold. Close nothing yet."
  player.wait_until("22:29")
  expect player.app.night.grid.lit == [:alder_quay] and not player.screen().contains("wait")
}

// This late, 20 minutes of full throttle are too few for the surge, so the needle falls.
fn night_overloaded_at(minute: Int) -> Night {
  var night = Night.new()
  _ = run_for(edit night, minute - 20)
  set_throttle(edit night, :old_mill, 100)
  _ = run_for(edit night, 20)
  night.close_switch(:alder_quay)
  while night.needle > -600 { _ = night.tick() }
  night
}

test "a trip in the night's last minute is worth opening a switch for, but not one after dawn" {
  var night = night_overloaded_at(591)
  expect for_player(night, :old_mill).text
    == "No power to spare! Press Shift+A to open Alder Quay before it trips."
  expect run_for(edit night, 599 - night.minute).is_empty()
  expect night.tick() == [:tripped(:alder_quay, 0)]

  expect for_player(night_overloaded_at(592), :old_mill).text
    == "No power to spare, but it will hold. Close nothing yet."
}

test "when the coach says that it will hold, nothing trips for 30 minutes" {
  var promises = 0
  is_stormy = each(false, true)
  (first_seed, last_seed) = if is_stormy { (1, 9) } else { (0, 7) }
  for seed in first_seed..=last_seed {
    _ = play_erratic_night(if is_stormy { Storm(seed) } else { none }, seed, (app, stage) => {
      if stage is not :before_tick or app.night.needle > -600 { return }
      if not row_of(app, 22).contains("it will hold") { return }

      promises += 1
      expect not trips_if_left(app)

      // Only a strike could darken a district in that time.
      var idle = copy app
      for _ in 0..30 { idle.tick() }
      expect is_stormy or idle.night.grid.lit == app.night.grid.lit
    })
  }

  expect promises > 0
}

test "the coach speaks of a trip exactly while the needle is low and one is coming" {
  var trips_while_rising = 0, calls_with_no_trip = 0
  hear_coach_in_erratic_nights((app, line) => {
    is_low = app.night.needle <= -600
    is_in_danger = is_low and trips_if_left(app)
    is_rising = app.night.next_needle() > app.night.needle
    expect line.contains("trip") == is_in_danger
    expect (line == recovering) == (is_low and is_rising and not is_in_danger)
    if is_in_danger and is_rising { trips_while_rising += 1 }
    if line.starts_with("Too little power!") and not is_in_danger { calls_with_no_trip += 1 }
  })

  expect trips_while_rising > 0 and calls_with_no_trip > 0
}

// --- A high needle ---

test "a high needle is warned of before the valve blows" {
  var night = Night.new()
  set_throttle(edit night, :old_mill, 100)
  expect run_for(edit night, 20).is_empty()
  expect for_player(night, :old_mill).text == "Too much power! Close a switch, or throttle down."
}

test "a high needle that has only just turned is no time to throttle up" {
  var night = Night.new()
  set_throttle(edit night, :old_mill, 30)
  _ = run_for(edit night, 15)
  night.close_switch(:alder_quay)
  expect run_for(edit night, 150).is_empty()
  set_throttle(edit night, :old_mill, 25)
  _ = run_for(edit night, 2)
  expect night.needle > 900 and night.supply() > night.demand()
  expect for_player(night, :old_mill).text == "The needle is still high, but it's coming back."
}

test "with every throttle shut, the coach says that the generators are slowing down" {
  var player = after_moves([("20:00", full), ("20:20", down.repeat(20))])
  player.expect_coach("20:20", "20:23", "Too much power! The generators are slowing down.")
  player.expect_coach("20:24", "20:24", "The needle is still high, but it's coming back.")
}

// --- Which throttle a warning asks for ---

test "the coach points past a generator whose throttle is shut, to one that can be throttled down" {
  var player = after_moves(gasworks_started)
  player.expect_coach("21:41", "21:41", "Too much power! Press 1, then ↓.")
}

test "the coach points past a generator that's warming up, to one that can be throttled up" {
  (presses, time, ending) = each((6, "21:16", "."), (8, "21:12", ", or Dyers Row will trip."))
  var player = after_moves([
    ("20:00", full),
    ("20:20", "a"),
    ("20:45", "e"),
    ("21:00", down.repeat(presses)),
    ("21:05", "d2"),
  ])
  player.wait_until(time)
  expect trips_if_left(player.app) == (presses == 8)
  expect player.coach() == "Too little power! Press 1, then ↑{ending}"
  player.press("1")
  expect player.coach() == "Too little power! Throttle up{ending}"
}

// The whole city is lit, and then every throttle is pushed until the needle leaves the safe band.
fn night_pushed_to(percent: Int) -> Night {
  var night = night_all_lit()
  for plant in Plant.all { set_throttle(edit night, plant, percent) }
  while night.needle.abs() < 600 { _ = night.tick() }
  night
}

test "the coach asks for the selected generator, and then the lowest number that can be raised" {
  var night = night_pushed_to(0)
  set_throttle(edit night, :old_mill, 100)
  expect for_player(night, :big_bess).text.contains("Throttle up, or Inkwell")
  expect for_player(night, :old_mill).text.contains("Press 2, then ↑")
  set_throttle(edit night, :gasworks, 100)
  expect for_player(night, :old_mill).text.contains("Press 3, then ↑")
  set_throttle(edit night, :tide_race, 100)
  expect for_player(night, :old_mill).text.contains("Press 4, then ↑")
}

test "the coach asks for the selected generator, and then the lowest number that can be lowered" {
  var night = night_pushed_to(100)
  set_throttle(edit night, :gasworks, 0)
  expect for_player(night, :big_bess).text == "Too much power! Throttle down."
  expect for_player(night, :gasworks).text == "Too much power! Press 1, then ↓."
  set_throttle(edit night, :old_mill, 0)
  expect for_player(night, :gasworks).text == "Too much power! Press 3, then ↓."
}

fn running_throttles(night: Night) -> Int {
  night.generators.sum(each => if each.state is :running { each.throttle } else { 0 })
}

test "doing as a warning says moves a running generator's throttle that way" (
  seed: u16,
  storm: Storm,
) {
  _ = play_erratic_night(each(none, some(storm)), seed, (app, stage) => {
    if stage is not :before_tick or app.night.needle.abs() < 600 { return }

    line = row_of(app, 22).lower_ascii()
    var obedient = copy app
    for plant in Plant.all {
      if line.contains("press {plant.key}") { obedient.obey(:select(plant)) }
    }

    if line.contains("throttle up") or line.contains("↑") {
      obedient.obey(:throttle(:up))
      expect running_throttles(obedient.night) > running_throttles(app.night)
    } else if line.contains("throttle down") or line.contains("↓") {
      obedient.obey(:throttle(:down))
      expect running_throttles(obedient.night) < running_throttles(app.night)
    }
  })
}

// --- Closing a switch ---

test "a new player is told to throttle up first" {
  expect for_player(Night.new(), :old_mill).text == "Hold ↑ to throttle up the Old Mill."
}

test "a player who obeys each cue, even two seconds late, lights three districts without a trip" {
  delay = each(0..=7)
  var night = Night.new(), events = List<Event>()
  set_throttle(edit night, :old_mill, 100)
  while night.grid.lit.size < 3 {
    advice = for_player(night, :old_mill).text
    cued = District.all.first_where(each => advice.starts_with("Now! Press {each.key}"))
    if cued is some(district) {
      expect night.needle >= 200
      events.append(run_for(edit night, delay))
      night.close_switch(district)
    }

    events.append(night.tick())
  }

  events.append(run_for(edit night, 20))
  expect events.is_empty() and not for_player(night, :old_mill).text.starts_with("Now!")
}

test "in the safe band, the coach says to throttle up only while a running generator has room" {
  at_full = "Close a switch marked › as the needle swings high."
  with_room = "Throttle up, and close a switch marked › as the needle swings high."
  var player = after_moves([("20:00", full)])
  expect player.coach() == at_full
  player.press(down)
  expect player.coach() == with_room

  // Gasworks has its throttle at 0%, and is running from 21:30.
  player = after_moves(gasworks_started)
  player.expect_coach("21:29", "21:29", at_full)
  player.expect_coach("21:30", "21:30", with_room)
}

test "on the calm night too, the coach doesn't speak of a marked switch while there's none" {
  var player = after_moves([("20:00", "a"), ("20:30", up.repeat(5))])
  player.expect_coach("20:30", "20:38", "Nothing to close yet.")
  player.wait_until("20:39")
  expect player.coach().contains("a switch marked ›")
}

// --- Starting a generator ---

const start_gasworks = "Power has reached Gasworks. Press 2 to start it."

test "a generator that power has reached is pointed out, once the grid can carry its warm-up" {
  expect plant_to_start(night_with([:alder_quay, :bellfoot, :cockle_bay])) is none

  var night = Night.new()
  set_throttle(edit night, :old_mill, 100)
  for (minute, district) in [(20, District.alder_quay), (45, :bellfoot), (75, :cockle_bay)] {
    _ = run_for(edit night, minute - night.minute)
    night.close_switch(district)
  }

  _ = run_for(edit night, 25)
  expect for_player(night, :old_mill).text == "Power has reached Tide Race. Press 3 to start it."
}

test "the coach holds back a generator until its warm-up would trip nothing" {
  var player = after_moves(gasworks_reached)
  player.expect_coach("20:58", "21:01", "Close a switch marked › as the needle swings high.")
  player.expect_coach("21:02", "21:02", start_gasworks)
  player.press("2")
  player.wait_until("21:32")
  expect player.app.night.grid.lit == [:alder_quay, :eelmarket, :dyers_row]
}

test "a generator's key starts it even while the coach holds it back" {
  var player = after_moves(gasworks_reached + [("20:58", "2")])
  expect player.screen().contains("ready in 20 min")
  player.wait_until("21:07")
  expect player.message() == "The needle hit bottom. Dyers Row tripped!"
}

test "the coach stops asking for a generator once it couldn't be running before dawn" {
  var player =
    after_moves([("20:00", up.repeat(14)), ("20:20", "a"), ("20:45", "e"), ("21:10", "d")])
  player.expect_coach("05:39", "05:39", start_gasworks)
  player.expect_coach(
    "05:40",
    "05:40",
    "Throttle up, and close a switch marked › as the needle swings high.",
  )
}

test "the coach doesn't ask for a generator that a strike would cut off before it's ready" {
  // Storm 5 brings down d–e at 22:00.
  moves: List<Move> = gasworks_reached + [("21:25", down.repeat(7))]
  var player = after_moves(moves, storm: 5)
  player.expect_coach("21:39", "21:39", start_gasworks)
  player.wait_until("21:40")
  expect player.coach().contains("a switch marked ›")
  expect after_moves(moves + [("21:40", "")]).coach() == start_gasworks
}

test "the coach passes over a generator that isn't worth starting, to one that is" {
  // Storm 4 brings down a–e at 23:30, which cuts off the Gasworks.
  var player = after_moves(
    [
      ("20:00", full),
      ("20:20", "a"),
      ("20:45", "b"),
      ("21:15", "c"),
      ("21:40", down.repeat(5)),
      ("23:29", "ed"),
    ],
    storm: 4,
  )
  expect player.app.night.grid.is_lit(:dyers_row)
  player.expect_coach("23:29", "23:29", "Power has reached Tide Race. Press 3 to start it.")
}

test "of two generators that are worth starting, the coach asks for the lower number first" {
  var night = night_all_lit()

  // Flicking these stops the Gasworks and the Tide Race.
  for district in [District.dyers_row, :cockle_bay] {
    night.open_switch(district)
    night.close_switch(district)
  }

  for district in [District.highspire, :inkwell, :foxglove] { night.open_switch(district) }
  for plant in Plant.all { set_throttle(edit night, plant, 100) }
  expect for_player(night, :old_mill).text.ends_with("Press 2 to start it.")
  night.start_generator(:gasworks)
  expect for_player(night, :old_mill).text.ends_with("Press 3 to start it.")
}

// Whether this generator's key alone gets it running before 06:00, with no trip in 30 minutes.
fn is_worth_starting(app: App, plant: Plant) -> Bool {
  if app.night.generator(plant).state is not :off { return false }
  var obedient = copy app
  obedient.obey(:select(plant))
  if obedient.selected != plant or trips_if_left(obedient) { return false }
  while obedient.phase is :playing {
    if obedient.night.generator(plant).state is :running { return true }
    obedient.tick()
  }

  false
}

test "the coach asks for the lowest-numbered generator that's worth starting, and for no other" {
  var asked_for = Set<Plant>(), held_back = 0
  hear_coach_in_erratic_nights((app, line) => {
    named = Plant.all.first_where(plant => line.ends_with("Press {plant.key} to start it."))
    is_safe = app.night.needle.abs() < 600
    expect named == Plant.all.first_where(plant => is_safe and is_worth_starting(app, plant))
    if named is some(plant) {
      asked_for.add(plant)
    } else if is_safe {
      held_back += app.night.generators.count(each => {
        each.state is :off and app.night.grid.is_lit(each.plant.district)
      })
    }
  })

  expect asked_for.size > 1 and held_back > 0
}

// --- Sending the crew ---

const one_lit: List<Move> = [("20:00", full), ("20:20", "a"), ("20:35", down.repeat(16))]

test "with no switch marked, the coach gives the lowest key whose line has one lit end" {
  var player = after_moves(one_lit, storm: 9)
  player.expect_coach("03:59", "03:59", "Now! Press e to light Eelmarket.")
  player.expect_coach("04:00", "04:00", "Press 8 to send the crew.")
  player.press("8")
  player.expect_coach("04:00", "04:19", "Nothing to close yet.")
  player.wait_until("04:20")
  expect player.coach().contains("a switch marked ›")
}

test "the coach stops asking for the crew once no mend can be done by dawn, but the key works" {
  var player = after_moves(one_lit, storm: 9)
  player.expect_coach("05:40", "05:40", "Press 8 to send the crew.")
  player.expect_coach("05:41", "05:41", "Nothing to close yet.")
  player.press("8")
  expect player.forecast() == "Crew on a–b until 06:01."
}

test "the crew isn't sent to a line whose ends are both dark, or both lit" {
  // By 01:00, storm 2 has brought down g–k, b–f and g–h.
  var night = Night.new(2)
  _ = run_for(edit night, 300)
  expect strike_to_mend(night) is none
  close_switches(edit night, [:alder_quay, :bellfoot])
  expect strike_to_mend(night) == :second
  close_switches(edit night, [:cockle_bay, :glasshill])
  expect strike_to_mend(night) == :first
  close_switches(edit night, [:foxglove, :juniper, :kiln_end])
  expect strike_to_mend(night) == :third
}

// --- Being flat out ---

const flat_out = "Your generators are flat out. Let the surges fade."
const bring_in_another = "Your generators are flat out. Let the surges fade, or bring in another."

test "being flat out doesn't hide the coach's request for the crew" {
  var player = after_moves(
    [("20:00", full), ("20:25", "a"), ("20:45", "b"), ("21:15", "c3"), ("21:40", "e")],
    storm: 3,
  )
  player.expect_coach("21:48", "21:48", bring_in_another)
  player.expect_coach("22:00", "22:00", "Press 5 to send the crew.")
  expect player.app.night.supply() == player.app.night.capacity()
}

test "the coach says to bring in another generator only while one could be running before dawn" {
  var player =
    after_moves([("20:00", full), ("20:20", "a"), ("20:40", "b"), ("21:00", "e"), ("21:30", "c")])
  player.expect_coach("05:39", "05:39", bring_in_another)
  player.expect_coach("05:40", "05:40", flat_out)
}

test "the coach doesn't say to bring in another generator while the last one is warming up" {
  // The other three are brought up to their capacity, and Big Bess makes way.
  var night = night_all_lit()
  for plant in Plant.all { set_throttle(edit night, plant, 100) }
  set_throttle(edit night, :big_bess, 40)
  expect run_for(edit night, 60).is_empty()

  for district in [District.inkwell, :kiln_end] { night.open_switch(district) }
  expect for_player(night, :old_mill).text.ends_with("or bring in another.")
  night.close_switch(:kiln_end)
  night.start_generator(:big_bess)
  expect for_player(night, :old_mill).text == "Your generators are flat out. Let the surges fade."
}

// The lowest key that would start a mend beside a lit district, to be done by dawn.
fn useful_crew_key(night: Night) -> Char? {
  Strike.all.first_where(strike => {
    var sent = copy night
    sent.send_crew(strike) catch _ { return false }
    night.mend is none
      and sent.mend is some(mend)
      and mend.done_at <= 600
      and night.grid.lit_ends(mend.line) == 1
  })?.key
}

test "when I'm flat out, the coach still asks for the crew, and offers only a generator that I have" {
  var lines = Set<Text>()
  hear_coach_in_erratic_nights((app, line) => {
    night = app.night
    if night.supply() < night.capacity() or night.needle.abs() >= 600 { return }
    if line.starts_with("Now!") or line.starts_with("Power has reached") { return }

    lines.add(line)
    if District.all.all(each => not night.is_ready(each)) and useful_crew_key(night) is some(key) {
      expect line == "Press {key} to send the crew."
      return
    }

    has_another = [(Plant.gasworks, 20), (:tide_race, 35), (:big_bess, 60)].any(((plant, wait)) => {
      not night.grid.is_lit(plant.district) and night.minute + wait < 600
    })

    expect line == if has_another { bring_in_another } else { flat_out }
  })

  expect lines.has(bring_in_another) and lines.has(flat_out)
  expect lines.any(line => line.contains("crew"))
}
