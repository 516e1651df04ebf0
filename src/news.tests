// What the message row says, and for how long.
import ./helpers/keyboard { after_keys, after_moves, down, full, gasworks_started, row_of }
import ./helpers/random_play { play_erratic_night }
import ./storm { Storm }

test "a command that's refused says why" {
  (keys, reason) = each(
    (" c", "No power reaches Cockle Bay"),
    (" 2", "Gasworks can't start until Dyers Row is lit"),
    (" A", "Alder Quay is already dark"),
  )
  var player = after_keys(keys)
  expect player.screen().contains(reason)
}

test "a trip says how many districts it took with it" {
  var player = after_keys(" abfjeiB")
  player.wait(1)
  expect player.screen().contains("Inkwell tripped, and took 2 districts with it!")
}

test "a trip that takes one district says so in the singular, and neither earns that minute" {
  player = after_moves([("20:00", "abcgfC"), ("20:01", "")])
  expect player.message() == "Foxglove tripped, and took 1 district with it!"
  expect player.header().ends_with("score 950")
}

test "a message about a dark district or its neighbor goes when it's lit, and doesn't come back" {
  var player = after_keys(" b")
  expect player.message() == "No power reaches Bellfoot. Light a neighbor first."
  player.press("a")
  expect player.message() == ""
  player.press("A")
  expect player.message() == ""
  player.press("A")
  expect player.message() == "Alder Quay is already dark. A small a lights it."
  player.press("a")
  expect player.message() == ""
}

test "a generator is said to be unable to start only until its district is lit" {
  var player = after_keys(" 2")
  for key in ["a", "e", "d"] {
    expect player.message() == "Gasworks can't start until Dyers Row is lit."
    player.press(key)
  }

  expect player.message() == ""
}

test "a generator is said to be running only until it stops" {
  var player = after_moves(gasworks_started)
  for time in ["21:30", "21:35"] {
    player.wait_until(time)
    expect player.message() == "Gasworks is running. Press 2 to take its throttle."
  }

  player.press(each("D", "E", "A"))
  expect player.message() == ""
}

test "a line is said to be down only while it's all that keeps the power away" {
  var player = after_moves([("22:00", "abf")], storm: 1)
  expect player.message() == "The line to Foxglove is down."
  player.press("c")
  expect player.message() == "The line to Foxglove is down."
  player.press(each("g", "B"))
  expect player.message() == ""
}

test "news of a trip stays for 20 minutes, and a switch's wait only until it has reset" {
  var player = after_keys(" a")
  for minute in 9..=28 {
    player.wait_until(time_of_day(minute))
    expect player.message() == "The needle hit bottom. Alder Quay tripped!"
  }

  player.wait_until("20:29")
  expect player.message() == ""
  player.wait_until("20:30")
  player.press("a")
  for time in ["20:30", "20:38"] {
    player.wait_until(time)
    expect player.message() == "The switch at Alder Quay tripped, and resets at 20:39."
  }

  player.wait_until("20:39")
  expect player.message() == ""
}

test "when a message goes, the one that it replaced doesn't come back" {
  var player = after_keys(" ae")
  while player.message() == "" { player.app.tick() }
  expect player.message() == "The needle hit bottom. Eelmarket tripped!"
  player.press("B")
  expect player.message() == "Bellfoot is already dark. A small b lights it."
  player.press("bB")
  expect player.message() == ""
}

test "a message that stays true is shown for 20 minutes, whatever else is pressed" {
  (keys, line) = each(
    ("c", "No power reaches Cockle Bay. Light a neighbor first."),
    (full, "Overspeed! Old Mill blew its valve, and lost half its output."),
  )
  var player = after_keys(" {keys}")
  while player.message() == "" { player.app.tick() }
  for _ in 0..20 {
    player.press("1aA{down}")
    expect player.message() == line
    player.app.tick()
  }

  expect player.message() == ""
}

// Judges a message by its words alone.
fn is_true_of(night: Night, line: Str) -> Bool {
  for district in District.all {
    title = district.title
    if line.starts_with("No power reaches {title}") { return not night.grid.reaches(district) }
    if line.starts_with("The switch at {title}") {
      wait = night.minutes_to_reset(district)
      return wait > 0 and line.ends_with("resets at {time_of_day(night.minute + wait)}.")
    }

    if line.starts_with("The line to {title}") {
      return not night.grid.reaches(district) and night.grid.fallen.any(each => {
        night.grid.lit.any(other => each.joins(district, other))
      })
    }

    if line.starts_with("The crew is working beside {title}") {
      mend = night.mend else return false
      return night.grid.lit.any(other => mend.line.joins(district, other))
        and line.ends_with("until {time_of_day(mend.done_at)}.")
    }

    if line.contains("until {title} is lit") or line.starts_with("{title} is already dark") {
      return not night.grid.is_lit(district)
    }
  }

  for generator in night.generators {
    if line.starts_with("{generator.plant.title} is running") { return generator.state is :running }
  }

  if line.starts_with("The crew is busy") {
    return night.mend is some(mend) and line.ends_with("until {time_of_day(mend.done_at)}.")
  }

  if line.starts_with("Both ends are live") {
    return night.grid.fallen.any(each => {
      night.grid.lit_ends(each) == 2
        and [each.from, each.to].any(end => line.ends_with("Open {end.title} first."))
    })
  }

  // Any other message has to tell of the past.
  line == ""
    or [" tripped", "blew its valve", " fell", " is mended"].any(words => line.contains(words))
}

test "the message on the screen stays true, whatever is switched and however time passes" (
  seed: u16,
  storm: Storm,
) {
  _ = play_erratic_night(each(none, some(storm)), seed, (app, stage) => {
    if stage is :after_key(:throttle(_)) | :before_tick { return }
    expect is_true_of(app.night, row_of(app, 16))
  })
}
