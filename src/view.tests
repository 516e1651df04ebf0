// The keys, the briefing and the window.
import ./helpers/keyboard { after_keys, after_moves, down, full, up }

// Drawing just the board is quicker than going through a session.
pub fn board_of(app: App) -> Frame {
  var board = Frame.new((80, 24))
  draw_board(edit board, app)
  board
}

test "the first night in README.md goes as it's shown there" {
  var player = after_moves([("20:00", full), ("20:10", "")])
  expect player.screen().lines()[17..23] == [
    "                                             ▼ ››",
    "   TRIP  █╍╍╍╍╍╍╍╍╍╍╍╍━━━━━━━━━━━━━━━━━╋━━━━━┃━━━━━━━━━━━╍╍╍╍╍╍╍╍╍╍╍╍█  BLOW",
    "         demand 0 kW              240 kW spare           supply 240 kW",
    "",
    "   1 Old Mill   ██░░░░░░░░░░░░░░░░░░   throttle 100%         240 of 2,400 kW",
    "                       Now! Press a to light Alder Quay.",
  ]
  player.press("a")
  expect player.header().contains("400 of 13,200 homes lit")
}

test "the arrows move the throttle, and the mill follows slowly" {
  var player = after_keys(" {up}{up}{up}{down}")
  player.wait(3)
  expect player.screen().contains("throttle 10%")
  expect player.screen().contains("72 of 2,400 kW") and player.screen().contains("72 kW spare")
}

test "right and left move the throttle as up and down do" {
  expect after_keys(" \x1b[C\x1b[C\x1b[C\x1b[D").app.night.generator(:old_mill).throttle == 10
}

test "a lit district scores until it trips" {
  var player = after_keys(" a")
  player.wait(8)
  expect player.screen().contains("400 of 13,200 homes lit")
  player.wait(1)
  expect player.screen().contains("Alder Quay tripped!") and player.screen().contains("score 3,200")
  player.press("a")
  expect player.screen().contains("resets at 20:39")
  player.wait(20)
  expect not player.screen().contains("resets at")
}

test "a key that repeats doesn't open a switch, but a capital does" {
  expect after_keys(" aab").app.night.grid.lit == [:alder_quay, :bellfoot]
  expect after_keys(" abB").app.night.grid.lit == [:alder_quay]
}

test "each district's letter closes its switch, and the capital opens it" {
  keys = "abcedfghijk"
  at = each(0..11)
  key = keys[at..at + 1]
  var player = after_keys(" {keys[..at]}{key}")
  expect player.app.night.grid.lit.size == at + 1
  newest = player.app.night.grid.lit[at]
  expect newest.title.lower_ascii().starts_with(key)
    and player.screen().contains("{key} {newest.title}")
  player.press(key.upper_ascii())
  expect player.app.night.grid.lit.size == at and not player.app.night.grid.is_lit(newest)
}

test "each generator's number gives it the throttle keys" {
  (key, plant) = each(("1", Plant.old_mill), ("2", :gasworks), ("3", :tide_race), ("4", :big_bess))
  night = after_keys(" abcedfghijk{key}{up}").app.night
  expect Plant.all.filter(each => night.generator(each).throttle == 5) == [plant]
}

test "a number starts a generator and takes its throttle, until it's cut off" {
  var player = after_keys(" aed2{up}")
  expect player.screen().contains("ready in 20 min") and player.screen().contains("throttle 5%")
  player.press("E")
  expect player.app.selected == :old_mill and player.screen().contains("throttle 0%")
}

test "a number takes the throttle keys back, unless its generator can't start" {
  expect after_keys(" aed21").app.selected == :old_mill
  expect after_keys(" aed23").app.selected == :gasworks
}

test "a trip that cuts off the selected generator gives the throttle keys back to the mill" {
  var player = after_keys(" aed2")
  player.wait(2)
  expect player.screen().contains("Dyers Row tripped!") and player.app.selected == :old_mill
}

test "during play, the bottom row lists the keys, with the crew's only in a storm" {
  expect after_keys(" ").key_row()
    == "↑↓ throttle   1-4 generator   a-k close switch   A-K open it   Space pause"
  expect after_keys(" ", storm: 1).key_row()
    == "↑↓ throttle   1-4 generator   5-9 crew   a-k close   A-K open   Space pause"
}

test "during play, q only pauses and r does nothing" {
  var player = after_keys(" arq")
  expect player.app.phase == :paused and player.app.night.grid.lit == [:alder_quay]
  expect not player.session.has_quit()
  player.press("q")
  expect player.session.has_quit()
}

test "the briefing comes first, and ? brings it back and stops the clock" {
  var player = after_keys("")
  expect player.screen().contains("LIGHTS BACK BY MORNING")
  player.press(" a")
  expect not player.screen().contains("LIGHTS BACK BY MORNING")
  player.press("?")
  player.wait(5)
  expect player.screen().contains("LIGHTS BACK BY MORNING") and player.app.night.minute == 0
  player.press(" ")
  expect player.app.phase == :playing and player.app.night.grid.lit == [:alder_quay]
}

test "only a storm's briefing explains strikes and the crew, and its card is whole" {
  var player = after_keys("")
  expect not player.screen().contains("crew")
  player.press("s")
  card = player.screen().lines()[2..16].map(row => "{row.trim()}")
  expect card[0].starts_with("╭─") and card[13] == "╰{"─".repeat(74)}╯"
  expect card[1..13].all(row => row.starts_with("│ ") and row.ends_with(" │"))
  for words in [
    "Tallowmere is dark",
    "strikes five lines",
    "5-9   Send your one crew",
    "stay dark",
    "books the crew, shown as (!!)",
    "0 cancels",
  ] {
    expect card.any(row => row.contains(words))
  }
}

test "a window that's too small pauses the game, and asks for more room" {
  var player = after_keys(" ")
  player.resize(each((79, 24), (80, 23)))
  player.wait(5)
  player.press(" a")
  expect player.screen().contains("needs 80 columns and 24 rows")
  player.resize((80, 24))
  player.wait(5)
  expect player.screen().contains("PAUSED") and player.app.night == App.new().night
}

test "the request for room gives both sizes, and wraps to fit" {
  var player = after_keys(" ")
  player.resize((70, 20))
  lines = player.screen().lines().filter(line => not line.is_blank()).map(line => "{line.trim()}")
  expect lines.size == 2
  expect lines.join(" ")
    == "This game needs 80 columns and 24 rows, and has 70 by 20. Enlarge the window, or press q."
}

test "q quits even in a tiny window" {
  var player = after_keys(" ")
  player.resize(each((1, 1), (20, 5)))
  player.press("q")
  expect player.session.has_quit()
}

test "the game is centered in a large window" {
  var player = after_keys("")
  player.resize((120, 40))
  expect player.screen().lines()[8].starts_with(" ".repeat(22) + "TALLOWMERE")
}

type Burst { keys: List<u8>, minutes: Minutes }
type Minutes = Int where 0 <= it <= 15

test "whatever is typed, the screen shows the score, the needle and the news" (
  storm: Storm,
  bursts: List<Burst>,
) {
  var player = if each(false, true) {
    after_moves([("21:55", up.repeat(10))], storm)
  } else {
    after_keys(" {up.repeat(10)}")
  }

  for burst in bursts.first_items(8) {
    for choice in burst.keys.first_items(8) {
      events = player.session.active_events()
      player.session.send_event(events[choice % events.size])
      _ = player.screen()
      if player.session.has_quit() { return }
    }

    player.wait(burst.minutes)
    screen = player.screen()
    expect screen.contains("score {player.app.night.score.with_commas()}\n")
    expect screen.count("▼") == 1
    if player.app.message() is some(latest) {
      expect screen.contains(news.of_message(latest, player.app.night).text)
    }
  }
}
