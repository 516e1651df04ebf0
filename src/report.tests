import ./city { District }
import ./helpers/nights { close_switches, night_with }

test rank_of {
  0         => "Candle Seller"
  999_999   => "Candle Seller"
  1_000_000 => "Fuse Changer"
  4_999_999 => "Chief Engineer"
  5_000_000 => "Bringer of Dawn"
}

test "the timeline grows with the light, and marks a collapse" {
  var frame = Frame.new((80, 1))
  lit_homes = [0, 6600, 13_200, 13_200].flat_map(homes => List.filled(8, homes)) + [400]
  draw_timeline(edit frame, 0, Logbook { lit_homes })
  expect frame.text().trim() == "_▄▇▇▁{"·".repeat(70)}☼"
}

test "without color, the timeline tells a blackout from a few lit districts" {
  var frame = Frame.new((80, 1))
  draw_timeline(edit frame, 0, Logbook { lit_homes: List.filled(8, 2100) + [0] })
  expect frame.text().trim().starts_with("▁_·")
}

test "the report says since when every home has been lit" {
  var night = night_with([:alder_quay, :eelmarket])
  close_switches(edit night, District.all)
  log = Logbook { lit_homes: [400, 13_200, 400, 13_200, 13_200] }
  expect outcome(night, log) == "The lights are back! Every home has been lit since 20:03."
  night.open_switch(:highspire)
  expect outcome(night, log) == "The sun is up, and 2,900 homes are still dark."
}
