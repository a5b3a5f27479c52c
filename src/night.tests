fn Night.wait_until(edit self, tick: Size) {
  while @tick < tick { @advance() }
}

test "the night starts with a small fire, which dies if nobody tends it" {
  var night = Night.new(1)
  expect night.hearth.flame_count() > 0
  night.wait_until(hours.at(23))
  expect not night.hearth.has_ember()
}

test "wood comes out of the woodpile, unless there's no room for it" {
  var night = Night.new(1)
  night.act(:drop(:log, 0))
  expect night.act(:drop(:log, 2)) fails Refusal.no_room
  expect night.act(:drop(:log, 11)) fails Refusal.no_room
  expect night.stock(:log) == 8
}

test "the woodpile runs out" {
  var night = Night.new(1)
  for index in 0..9 {
    night.act(:drop(:log, index % 2 * 10))
    night.wait_until(night.tick + 10)
  }

  expect night.act(:drop(:log, 5)) fails Refusal.out_of_wood
}

test "there are three matches, and none is wasted on thin air" {
  var night = Night.new(1)
  expect night.act(:strike_match(0, 3)) fails Refusal.nothing_to_light
  for _ in 0..3 { night.act(:strike_match(7, 1)) }
  expect night.act(:strike_match(7, 1)) fails Refusal.out_of_matches
}

test "nothing can be done after bedtime, and time stops at dawn" (action: Action) {
  var night = Night { ..Night.new(1), tick: hours.dawn - 1 }
  expect night.act(action) fails Refusal.asleep
  for _ in 0..3 { night.advance() }
  expect night.is_over() and night.tick == hours.dawn
}

test "the shower soaks wood that lies in the open, but not the wood under it" {
  var night = Night { ..Night.new(1), tick: weather.shower_start - 20 }
  for _ in 0..2 {
    night.act(:drop(:twig, 0))
    night.wait_until(night.tick + 3)
    night.act(:drop(:log, 0))
    night.wait_until(night.tick + 3)
  }

  night.wait_until(weather.shower_end)
  expect night.hearth.stack.segment_at(0, 3)?.water == 900
  expect night.hearth.stack.segment_at(0, 1)?.water == 100
}

test "a wet branch on the fire drives campers to the upwind seats" {
  var night = Night.new(each(1..=4))
  night.act(:drop(:branch, 4))
  night.wait_until(hours.at(20, 24))
  downwind =
    night.party.campers.count(camper => F64(campers.seat_x[camper.seat]) * night.wind.speed > 0.0)
  expect downwind == 1
}
