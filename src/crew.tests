// The crew is part of the night's module, so these tests also see the helpers in night.tests.
import extra/tui { Frame }
import ./desk
import ./helpers/careful_play { loop_route }
import ./helpers/keyboard { Move, Player, after_keys, after_moves, row_of, two_lit }
import ./helpers/nights { close_switches, run_for, set_throttle }
import ./helpers/random_play { play_hasty_nights }
import ./hours { time_of_day }

// --- Sending the crew ---

test "a crew key does nothing on the calm night or until its strike is forecast, and nor does 0" {
  (storm, time, keys) =
    each((none, "21:59", "567890"), (none, "04:00", "567890"), (some(Storm(3)), "21:59", "06789"))
  var player = after_moves(two_lit + [(time, "k")], storm)
  before = copy player.app
  for key in keys.chars {
    player.press("{key}")
    expect player.app == before
  }
}

test "the crew keeps the far end of its line dark for 20 minutes, and mending lights nothing" {
  var player = after_moves(two_lit + [("22:00", "5"), ("22:10", "5")], storm: 3)
  expect player.message().starts_with("Overspeed!")
  player.press("b")
  expect player.message() == "The crew is working beside Bellfoot until 22:20."
  player.wait_until("22:19")
  expect not player.figures_under("b Bellfoot").contains("›")
  player.wait_until("22:20")
  expect player.message() == "The line a–b is mended." and player.header().ends_with("score 88,700")
  expect player.app.night.grid.lit == [:alder_quay]
    and player.figures_under("b Bellfoot").starts_with("›")
  player.press("b")
  expect player.app.night.grid.lit == [:alder_quay, :bellfoot]
}

test "the desk and the map show the crew for as long as it works" {
  var player = after_moves(two_lit + [("22:00", "")], storm: 3)
  expect player.screen().contains("Alder Quay┄×5┄b Bellfoot")
  player.press("5")
  for time in ["22:00", "22:19"] {
    player.wait_until(time)
    expect player.forecast()
      == "The line b–f falls at 23:30. 6 books the crew. Crew on a–b until 22:20."
    expect player.screen().contains("Alder Quay[×5]b Bellfoot")
  }

  player.wait_until("22:20")
  expect player.forecast() == "The line b–f falls at 23:30. 6 books the crew."
  expect player.screen().contains("Alder Quay────b Bellfoot")
}

test "there's only one crew, and the morning report counts the lines that it mended" {
  var player = after_moves([("23:30", "")], storm: 1)
  expect player.message() == "The line e–i fell!"
  player.press("5")
  player.wait_until("23:49")
  player.press("6")
  expect player.message() == "The crew is busy until 23:50."
  player.wait_until("23:50")
  expect player.message() == "The line b–f is mended."
  player.press("6")
  player.wait_until("00:10")
  expect player.message() == "The line e–i is mended." and player.app.night.grid.fallen.is_empty()
  player.wait_until("06:00")
  expect row_of(player.app, 20) == "0 trips and 0 blown valves. 2 lines mended."
}

test "a busy crew is the first reason given, even if both ends are live" {
  player = after_moves([("23:30", "6abcgf5")], storm: 1)
  expect player.app.night.grid.lit_ends(:b_f) == 2
  expect player.message() == "The crew is busy until 23:50."
}

test "the crew is the first reason given for a switch that's also cut off and resetting" {
  var night = night_before_strike(3, [:alder_quay, :bellfoot])
  night.needle = -999
  _ = night.tick()
  night.send_crew(:first)
  expect night.close_switch(:bellfoot) fails :crew_beside(:bellfoot, 140)
}

test "either end of the crew's line can be lit, so long as the other is dark" {
  var player = after_moves([("22:00", "5aeijfb")], storm: 1)
  expect player.message() == "The crew is working beside Bellfoot until 22:20."
  player.press("F")
  expect player.message() == ""
  player.press("bf")
  expect player.message() == "The crew is working beside Foxglove until 22:20."
}

test "the crew can't be sent during a pause" {
  expect after_moves([("22:00", " 5")], storm: 1).app.night.mend is none
}

test "a line that's live at both ends is mended by opening one, and then carries a loop" {
  var player = after_keys(" ", storm: 1)
  player.light_by("02:50", loop_route)
  expect player.app.night.grid.lit == loop_route
  player.press("5")
  expect player.message() == "Both ends are live. Open Foxglove first."
  player.press("F")
  expect player.message() == ""
  player.press("5")
  for minute in 411..=430 {
    player.press("f")
    expect player.message() == "The crew is working beside Foxglove until 03:10."
    expect player.app.night.grid.is_lit(:glasshill)
      and not player.figures_under("f Foxglove").contains("›")
    player.light_by(time_of_day(minute), loop_route)
  }

  player.light_by("04:00", loop_route)
  expect player.message() == "The line b–c fell!" and player.app.night.grid.lit == loop_route
}

// --- Booking the crew ---

// The same moves as `two_lit`, with the crew booked for the first strike at 20:30.
const two_lit_and_booked: List<Move> = two_lit[..2] + [("20:30", "5")] + two_lit[2..]

fn Player.mends_by_morning(edit self) -> Text {
  @wait_until("06:00")
  row_of(@app, 20).cut_text(". ").1 else panic("the report has no count")
}

test "a booked crew starts as its line falls, with no key, and the mend is an ordinary one" {
  var player = after_moves(two_lit[..2] + [("20:29", "")], storm: 3)
  expect player.forecast() == "The line a–b falls at 22:00. 5 books the crew."
  for (time, keys) in two_lit_and_booked[2..] + [("21:30", "5"), ("21:59", "")] {
    player.wait_until(time)
    player.press(keys)
    expect player.forecast() == "The line a–b falls at 22:00. Crew booked."
  }

  expect player.app.night.grid.lit == [:alder_quay, :bellfoot]
  player.wait_until("22:00")
  expect player.header().ends_with("score 80,700")
  expect player.message() == "The line a–b fell, and 1 district went dark!"
  expect player.forecast()
    == "The line b–f falls at 23:30. 6 books the crew. Crew on a–b until 22:20."

  player.wait_until("22:20")
  expect player.message() == "The line a–b is mended." and player.header().ends_with("score 88,700")
  expect player.app.night.grid.lit == [:alder_quay]
    and player.figures_under("b Bellfoot").starts_with("›")
}

test "once the crew is booked, that key and those of later strikes change nothing" {
  var player = after_moves(two_lit_and_booked + [("21:30", "k")], storm: 3)
  before = copy player.app
  player.press("56789")
  expect player.app == before
}

test "0 cancels a booking, but doesn't recall the crew" {
  var player = after_moves(two_lit_and_booked + [("21:59", "0")], storm: 3)
  expect player.forecast() == "The line a–b falls at 22:00. 5 books the crew."
  player.wait_until("22:00")
  expect player.forecast() == "The line b–f falls at 23:30. 6 books the crew."
  player.wait_until("22:05")
  for key in ["5", "0"] {
    player.press(key)
    expect player.forecast().ends_with("Crew on a–b until 22:25.")
  }
}

test "a strike that isn't forecast yet can't be booked" {
  var player = after_moves([("21:00", "6")], storm: 1)
  expect player.forecast().ends_with("5 books the crew.")
  expect player.mends_by_morning() == "0 lines mended."
}

test "a fresh night has no booking" {
  var player = after_moves([("20:10", each("5 r", "5 {"s".repeat(10)} "))], storm: 1)
  expect player.mends_by_morning() == "0 lines mended."
}

test "a booking can't be made or canceled during a pause" {
  expect after_keys("  5", storm: 1).forecast().ends_with("5 books the crew.")
  expect after_keys(" 5 0", storm: 1).forecast().ends_with("Crew booked.")
}

// --- A booking that waits for a busy crew ---

// In storm 1, the crew is still on b–f when e–i, which it's booked for, falls at 23:30.
const booked_and_busy: List<Move> = [("23:00", "6"), ("23:20", "5")]

test "a busy crew takes up its booking in the tick in which it finishes" {
  var player = after_moves(booked_and_busy + [("23:35", "6")], storm: 1)
  expect player.message() == "The crew is busy until 23:40."
  expect player.screen().contains("(×6)") and not player.screen().contains("(!!)")
  player.wait_until("23:40")
  expect player.message() == "The line b–f is mended."
  expect player.forecast().ends_with("Crew on e–i until 00:00.")
  expect player.screen().contains("[×6]") and not player.screen().contains("(")
  expect player.mends_by_morning() == "2 lines mended."
}

test "a new booking replaces one whose line is already down" {
  var player = after_moves(booked_and_busy + [("23:35", "7"), ("23:40", "")], storm: 1)
  expect player.forecast() == "The line g–h falls at 01:00. Crew booked."
  expect player.screen().contains("(!!)") and not player.screen().contains("(×6)")
  player.wait_until("01:00")
  expect player.forecast().ends_with("Crew on g–h until 01:20.")
  expect player.app.night.grid.fallen == [:e_i, :g_h]
}

test "0 also cancels a booking whose line is already down" {
  var player = after_moves(booked_and_busy + [("23:35", "0")], storm: 1)
  expect player.mends_by_morning() == "1 line mended."
}

test "a crew that finishes as its booked line falls goes straight there" {
  player = after_moves([("23:00", "6"), ("23:10", "5"), ("23:30", "")], storm: 1)
  expect player.app.night.grid.fallen == [:e_i] and player.message() == "The line e–i fell!"
  expect player.forecast().ends_with("Crew on e–i until 23:50.")
}

test "a booking that waits for a busy crew holds up no switch" {
  var night = Night.new(1)
  _ = run_for(edit night, 200)
  night.book_crew(:second)
  night.send_crew(:first)
  _ = run_for(edit night, 19)
  close_switches(edit night, [:alder_quay, :bellfoot, :cockle_bay, :glasshill, :kiln_end, :juniper])

  expect night.close_switch(:eelmarket) succeeds
  expect night.close_switch(:inkwell) succeeds
  night.close_switch(:highspire)
  expect night.tick() == [:mended(:b_f), :tripped(:highspire, 0)]
  expect night.mend is none and night.booking == :e_i
  expect night.tick() == [:tripped(:inkwell, 0)]
  expect night.mend == Mend { line: :e_i, done_at: 241 }
}

// --- A booking that waits for a dark end ---

// It's 22:00, and the booked line b–f has just fallen out of a loop that's still lit.
fn night_with_crew_waiting() -> Night {
  route: List<District> = [:alder_quay, :eelmarket, :bellfoot, :cockle_bay, :glasshill, :foxglove]
  var night = night_before_strike(1, route)
  night.start_generator(:tide_race)
  for plant in [Plant.old_mill, :tide_race] { set_throttle(edit night, plant, 100) }
  for _ in 0..200 { _ = night.run_generators() }
  night.book_crew(:first)
  expect night.tick() == [:fell(:b_f, 0)] and night.grid.lit == route
  expect night.mend is none and night.booking == :b_f
  night
}

test "a booked crew waits while both ends are lit, and starts the moment that one goes dark" {
  var night = night_with_crew_waiting()
  night.open_switch(:eelmarket)
  expect night.send_crew(:first) fails :both_ends_live(:b_f)
  expect night.mend is none and night.booking == :b_f

  night.open_switch(each(District.foxglove, :bellfoot, :cockle_bay))
  expect night.mend == Mend { line: :b_f, done_at: 140 } and night.booking is none
}

test "a trip lets a waiting crew start, and its mend still takes 20 ticks" {
  var night = night_with_crew_waiting()
  night.needle = -999
  expect night.tick() == [:tripped(:foxglove, 0)]
  expect night.mend == Mend { line: :b_f, done_at: 141 } and night.booking is none
  expect not run_for(edit night, 19).has(:mended(:b_f)) and night.tick().has(:mended(:b_f))
}

test "a booking darkens nothing in a loop, and the crew starts when I open an end myself" {
  var player = after_keys(" 5", storm: 1)
  player.light_by("03:50", loop_route)
  player.press("9")
  player.light_by("04:10", loop_route)
  expect player.message() == "The line b–c fell!" and player.app.night.grid.lit == loop_route
  expect player.screen().contains("Bellfoot  (×9)c Cockle Bay")
  expect player.forecast() == "Crew awaits a dark end."
  player.press("9")
  expect player.message() == "Both ends are live. Open Cockle Bay first."

  player.press("C")
  expect player.message() == "" and player.forecast() == "Crew on b–c until 04:30."
  player.press("c")
  expect player.message() == "The crew is working beside Cockle Bay until 04:30."
}

test "the desk says that a booked crew is waiting, until it starts or I cancel" {
  forecast = "The line e–i falls at 23:30. 6 books the crew."
  var player = after_moves([("21:00", "5"), ("21:59", "abcgfh")], storm: 1)
  expect player.forecast() == "The line b–f falls at 22:00. Crew booked."
  player.wait_until("22:00")
  expect player.figures_under("h Highspire").starts_with("wait")
    and player.message() == "The line b–f fell!"
  expect player.forecast() == "{forecast} Crew awaits a dark end."

  (key, crew) = each(("F", " Crew on b–f until 22:20."), ("0", ""))
  player.press(key)
  expect player.forecast() == "{forecast}{crew}"
}

test "the desk says that the crew awaits exactly while opening a switch would set it to work" {
  var waits = 0
  play_hasty_nights(app => {
    would_start = app.night.mend is none and app.night.grid.lit.any(district => {
      var opened = copy app.night
      opened.open_switch(district)
      opened.mend is not none
    })

    var row = Frame.new((80, 1))
    desk.draw_crew(edit row, 0, app.night)
    expect row.text().contains("Crew awaits a dark end.") == would_start
    if would_start { waits += 1 }
  })

  expect waits > 0
}
