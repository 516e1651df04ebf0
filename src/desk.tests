import ./helpers/keyboard { after_keys, after_moves, down, row_of, up }
import ./helpers/nights { night_with, run_for, set_throttle }

// The dial's ends are in columns 9 and 69.
test column_of {
  -1000 => 9
  -999  => 10
  0     => 39
  999   => 68
  1000  => 69
}

fn dial_of(night: Night) -> List<Text> {
  var frame = Frame.new((80, 3))
  draw_dial(edit frame, 0, night)
  frame.text().lines().map(line => "{line}")
}

test "a shortage takes the needle toward TRIP, and the dial says how large it is" {
  var night = night_with([:alder_quay])
  _ = run_for(edit night, 4)
  expect dial_of(night) == [
    "                 ‹‹‹‹ ▼",
    "   TRIP  █╍╍╍╍╍╍╍╍╍╍╍╍┃━━━━━━━━━━━━━━━━╋━━━━━━━━━━━━━━━━━╍╍╍╍╍╍╍╍╍╍╍╍█  BLOW",
    "         demand 725 kW            725 kW short             supply 0 kW",
  ]
}

test "a surplus takes the needle toward BLOW" {
  var night = Night.new()
  set_throttle(edit night, :old_mill, 100)
  _ = run_for(edit night, 15)
  expect dial_of(night) == [
    "                                                    ▼ ››",
    "   TRIP  █╍╍╍╍╍╍╍╍╍╍╍╍━━━━━━━━━━━━━━━━━╋━━━━━━━━━━━━┃━━━━╍╍╍╍╍╍╍╍╍╍╍╍█  BLOW",
    "         demand 0 kW              360 kW spare           supply 360 kW",
  ]
}

test "a needle that has just left the safe band isn't drawn on its solid line" {
  var night = Night.new()
  set_throttle(edit night, :old_mill, 10)
  while zone_of(night.needle) is :safe { _ = night.tick() }
  expect dial_of(Night.new())[1].char_list()[column_of(night.needle)] == '╍'
}

test "the gauge is solid for the output, and shaded for its way to the throttle, up or down" {
  var player = after_moves([("20:00", up.repeat(10))])
  expect row_of(player.app, 21).contains(" ░░░░░░░░░░·········· ")
  player.wait_until("20:09")
  expect row_of(player.app, 21).contains(" ██░░░░░░░░·········· ")
  player.wait_until("20:10")
  player.press(down.repeat(9))
  expect row_of(player.app, 21).words().list().join(" ")
    == "1 Old Mill █▓·················· throttle 5% 240 of 2,400 kW"
}

test "the desk forecasts each strike until the last has come" {
  var player = after_keys("", storm: 1)
  expect player.forecast() == "The line b–f falls at 22:00. 5 books the crew."
  player.press(" ")
  for (time, forecast) in [
    ("21:59", "The line b–f falls at 22:00. 5 books the crew."),
    ("22:00", "The line e–i falls at 23:30. 6 books the crew."),
    ("03:59", "The line b–c falls at 04:00. 9 books the crew."),
    ("04:00", ""),
  ] {
    player.wait_until(time)
    expect player.forecast() == forecast
  }

  expect after_keys(" ").forecast() == ""
}
