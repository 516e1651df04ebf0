// How real time becomes minutes of the night, and what stops the clock.
import ./app { App }
import ./helpers/keyboard { Player, after_keys, up }

test "the clock waits for Space, and stops for a pause" {
  var player = after_keys("")
  player.wait(5)
  expect player.screen().contains("20:00")
  player.press(" ")
  player.wait(5)
  player.press(" ")
  player.wait(5)
  expect player.screen().contains("20:05")
}

test "a minute of the night takes 300 ms" {
  var player = after_keys(" ")
  player.session.advance(299ms)
  expect player.screen().contains("20:00")
  player.session.advance(1ms)
  expect player.screen().contains("20:01")
}

test "tapping Space doesn't hold the clock still" {
  var player = after_keys("")
  for _ in 0..6 {
    player.press(" {up}")
    player.session.advance(150ms)
    _ = player.screen()
    player.press(" ")
  }

  expect player.app.night.generator(:old_mill).throttle == 30
  expect player.app.night.minute == 3
}

// Some play and then an interruption, each for a number of steps of 50 ms.
type Stretch { playing: Steps, interruption: Interruption, away: Steps }
type Steps = Int where 0 <= it <= 8
type Interruption = space | q | briefing | small_window | throttle | restart

fn Player.wait_steps(edit self, steps: Steps) {
  for _ in 0..steps {
    @session.advance(50ms)
    _ = @screen()
  }
}

test "the clock shows a minute for each 300 ms of play, however that's broken up" (
  stretches: List<Stretch>,
) {
  var player = after_keys(" "), played = 0
  for stretch in stretches.first_items(6) {
    player.wait_steps(stretch.playing)
    played += stretch.playing
    match stretch.interruption {
      :space | :restart => player.press(" ")
      :q => player.press("q")
      :briefing => player.press("?")
      :small_window => player.resize((79, 24))
      :throttle => player.press(up)
    }

    player.wait_steps(stretch.away)
    player.resize((80, 24))
    match stretch.interruption {
      :throttle => played += stretch.away
      :restart => {
        player.press("r")
        played = 0
      }
      else => player.press(" ")
    }

    expect player.app.phase == :playing and player.app.night.minute == played / 6
  }
}

test "nothing can be switched during a pause" {
  var player = after_keys("  a{up}")
  expect player.app.night == App.new().night
}

test "the night ends at 06:00, and r begins another" {
  var player = after_keys(" a")
  player.wait(605)
  player.press(" ")
  expect player.app.phase == :morning and player.screen().contains("06:00")
  player.press("r")
  expect player.app.phase == :playing and player.app.night == App.new().night
}
