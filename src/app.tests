// Starting again, going round the storms, and the best scores.
import ./helpers/keyboard { after_keys, after_moves, up }

test "s opens the next storm's briefing, and the calm night comes after the ninth" {
  var player = after_keys("", storm: 9)
  expect player.header().contains("Storm 9")
  player.press("s")
  expect player.screen().contains("LIGHTS BACK BY MORNING")
    and not player.header().contains("Storm")
  for storm in 1..=9 {
    player.press("s")
    expect player.screen().contains("LIGHTS BACK BY MORNING")
    expect player.header().contains("Storm {storm}")
  }
}

test "on each stopped screen, r replays the storm and s moves on, and both are listed" {
  (time, stop, keys) = each(
    ("22:30", "?", "Space play   r start again   s next storm   q quit"),
    ("22:30", " ", "Space go on   ? how to play   r start again   s next storm   q quit"),
    ("06:00", "", "r another night   s next storm   q quit"),
  )
  (key, storm, phase) = each(("r", 3, Phase.playing), ("s", 4, :briefing))
  var player = after_moves([("20:00", "a"), (time, stop)], storm: 3)
  expect player.key_row() == keys
  player.press(key)
  expect player.app.night == Night.new(storm) and player.app.phase == phase
  expect player.message() == ""
}

test "during play, s does nothing" {
  expect after_keys(" as", storm: 1).app == after_keys(" a", storm: 1).app
}

test "a night that's abandoned doesn't count toward the best score, or wipe it" {
  var player = after_keys(" a")
  player.wait(10)
  player.press(" r")
  expect player.app.best() is none

  player.press("a")
  player.wait(600)
  player.press("r{up.repeat(4)}")
  player.wait(15)
  player.press("a")
  player.wait(20)
  expect player.app.night.score == 8000
  player.press(each(" r", "?r"))
  expect player.app.night.score == 0 and player.app.best() == 3200
}

test "a night that's left by s before dawn sets no best score" {
  player = after_moves([("20:00", "a"), ("05:59", " {"s".repeat(10)}")], storm: 2)
  expect player.app.night.storm == 2 and player.app.best() is none
}

test "each storm has its own best score" {
  var player = after_moves([("20:00", "a"), ("06:00", "s ")])
  player.wait_until("06:00")
  expect player.header().contains("Storm 1") and not player.screen().contains("best")

  player.press("{"s".repeat(9)} ")
  player.wait_until("06:00")
  expect not player.header().contains("Storm") and player.screen().contains("Your best is 3,200.")

  player.press("s a")
  player.wait_until("06:00")
  expect player.screen().contains("That's your best night yet!")
}
