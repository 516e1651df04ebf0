import ./helpers/nights { run_for, set_throttle }

test "the look ahead sees the trip that follows when a strike cuts off a generator" {
  storm = each(1, 5)
  var night = Night.new(storm)
  set_throttle(edit night, :old_mill, 100)
  for (minute, district) in [(20, District.alder_quay), (45, :eelmarket), (70, :dyers_row)] {
    _ = run_for(edit night, minute - night.minute)
    night.close_switch(district)
  }

  night.start_generator(:gasworks)
  _ = run_for(edit night, 10)
  set_throttle(edit night, :old_mill, 65)
  _ = run_for(edit night, 10)
  set_throttle(edit night, :gasworks, 50)
  _ = run_for(edit night, 20)
  night.close_switch(:inkwell)
  set_throttle(edit night, :gasworks, 100)
  expect is_trip_coming(night) == (storm == 5)
}
