import ./air { air_in }

test "banked coals are cooler than open ones, and last five times as long" {
  air = air_in(["..#"])
  var coals = Coals.new()
  coals.add(2, 40)
  coals.add(9, 40)
  expect coals.glow(air, 2, false) == 170 and coals.glow(air, 9, false) == 380

  for tick in 1..=480 { coals.burn(air, tick) }
  expect coals.heaps[2] == 32 and coals.heaps[9] == 0
}

test "coals under a sealed gap are banked, though no wood lies on them" {
  air = air_in(["..#", ".#.#"])
  var coals = Coals.new()
  coals.add(2, 40)
  expect is_banked(air, 2) and coals.glow(air, 2, false) == 170
}

test "rain dims only the coals that it can reach" {
  air = air_in(["..#"])
  var coals = Coals.new()
  coals.add(2, 40)
  coals.add(9, 40)
  expect coals.glow(air, 2, true) == 170 and coals.glow(air, 9, true) == 190
}

test "a roof keeps the rain off coals that still have air" {
  rows_under_roof: List<Str> = List.filled(each(1..ring.rows), "")
  air = air_in(["..#"] + rows_under_roof)
  var coals = Coals.new()
  coals.add(2, 40)
  coals.add(3, 40)
  expect coals.glow(air, 2, true) == 380 and coals.glow(air, 3, true) == 190
}

test "even a huge heap burns out within four minutes in the open" {
  air = air_in([])
  var coals = Coals.new()
  coals.add(7, 1000)
  for tick in 1..=2400 { coals.burn(air, tick) }
  expect coals.fuel() == 0
}

test "raking piles coals up, and stops at the stones" {
  var coals = Coals.new()
  coals.add(0, 5)
  coals.add(1, 7)
  expect coals.rake(1, :left) and coals.heaps[0] == 12
  expect not coals.rake(0, :left) and not coals.rake(1, :right) and coals.heaps[0] == 12
}
