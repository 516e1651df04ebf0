import ./city { District }
import ./helpers/keyboard { after_keys, after_moves, row_of, up }
import ./helpers/nights { close_switches, night_with }
import ./storm { Storm }

test rank_of {
  0         => "Candle Seller"
  999_999   => "Candle Seller"
  1_000_000 => "Fuse Changer"
  2_499_999 => "Fuse Changer"
  2_500_000 => "Lamplighter"
  3_999_999 => "Lamplighter"
  4_000_000 => "Chief Engineer"
  4_999_999 => "Chief Engineer"
  5_000_000 => "Bringer of Dawn"
}

test "the timeline grows with the light, and marks a collapse" {
  var frame = Frame.new((80, 1))
  lit_homes = [0, 6600, 13_200, 13_200].flat_map(homes => List.filled(8, homes)) + [400]
  draw_timeline(edit frame, 0, Logbook { lit_homes })
  expect frame.text().trim() == "_▄▇▇▁{"·".repeat(70)}☼"
}

test "without color, the timeline tells a blackout from a few lit districts" {
  var frame = Frame.new((80, 1))
  draw_timeline(edit frame, 0, Logbook { lit_homes: List.filled(8, 2100) + [0] })
  expect frame.text().trim().starts_with("▁_·")
}

test "the report says since when every home has been lit" {
  var night = night_with([:alder_quay, :eelmarket])
  close_switches(edit night, District.all)
  log = Logbook { lit_homes: [400, 13_200, 400, 13_200, 13_200] }
  expect outcome(night, log) == "The lights are back! Every home has been lit since 20:03."
  night.open_switch(:highspire)
  expect outcome(night, log) == "The sun is up, and 2,900 homes are still dark."
}

test "the morning report counts mishaps, and remembers the best finished night" {
  var player = after_keys(" a")
  player.wait(600)
  expect player.screen().contains("3,200 household minutes of light. Your rank: Candle Seller")
  expect player.screen().contains("1 trip and 0 blown valves.")

  player.press("r{up.repeat(20)}")
  player.wait(600)
  expect player.screen().contains("0 trips and 1 blown valve. Your best is 3,200.")

  player.press("r r{up.repeat(4)}")
  player.wait(15)
  player.press("a")
  player.wait(585)
  expect player.screen().contains("That's your best night yet!")
}

test "a night that only equals the best score hasn't beaten it" {
  player = after_moves([("20:00", "a"), ("06:00", "ra"), ("06:00", "")])
  expect player.app.night.score == 3200
  expect row_of(player.app, 20) == "1 trip and 0 blown valves. Your best is 3,200."
}

test "a mend that isn't done by dawn doesn't count, and the calm night's report has no count" {
  (storm, time, line) = each(
    (some(Storm(1)), "05:40", "0 trips and 0 blown valves. 1 line mended."),
    (some(Storm(1)), "05:41", "0 trips and 0 blown valves. 0 lines mended."),
    (none, "05:40", "0 trips and 0 blown valves."),
  )
  expect row_of(after_moves([(time, "5"), ("06:00", "")], storm).app, 20) == line
}
