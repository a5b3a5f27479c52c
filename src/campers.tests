fn Party.breathe(edit self, gusts: Haze, ticks: Size) {
  for _ in 0..ticks { @tick(gusts) }
}

fn Party.seats(self) -> List<Int> { @campers.map(camper => Int(camper.seat)) }

test "a passing whiff moves nobody" {
  var party = Party.new()
  party.breathe([0, 0, 0, 300, 300, 0], 6)
  expect not party.is_settled()
  party.breathe([0; 6], 100)
  expect party.is_settled() and party.seats() == [1, 2, 3, 4]
}

test "a camper shuffles to the nearest clear seat" {
  var party = Party.new()
  party.breathe([0, 0, 0, 0, 300, 0], 100)
  expect party.is_settled() and party.seats() == [1, 2, 3, 5]
}

test "with a clear seat on each side, a camper takes the nearer" {
  var party = Party.new()
  party.breathe([0, 300, 0, 0, 0, 0], 100)
  expect party.seats() == [0, 2, 3, 4]
}

test "a camper by the fire shuffles along, and doesn't walk around it for a seat that's no better" {
  var party = Party { campers: [seated(0), seated(1), seated(3), seated(5)] }
  party.breathe([0, 0, 0, 300, 0, 0], 100)
  expect party.seats() == [0, 1, 4, 5]
}

test "a camper coughs for two seconds before getting up" {
  var party = Party.new()
  party.breathe([0, 0, 0, 0, 3000, 0], 20)
  expect party.seats() == [1, 2, 3, 4]
  party.breathe([0, 0, 0, 0, 3000, 0], 1)
  expect party.seats() == [1, 2, 3, 5]
}

test "the party isn't settled while someone walks, even in clear air" {
  var party = Party.new()
  while party.seats() == [1, 2, 3, 4] { party.tick([0, 0, 0, 0, 300, 0]) }
  party.breathe([0; 6], 6)
  expect not party.is_settled() and party.campers.all(camper => not camper.is_coughing())
  party.tick([0; 6])
  expect party.is_settled()
}

test "campers cross to the upwind side, and cross back when the smoke turns" {
  var party = Party.new()
  party.breathe([0, 0, 0, 400, 300, 150], 300)
  expect party.seats().sorted() == [0, 1, 2, 5]
  expect party.campers.count(camper => camper.is_coughing()) == 1

  party.breathe([150, 300, 400, 0, 0, 0], 300)
  expect party.seats().sorted() == [0, 3, 4, 5]
}

test "if every seat is as smoky, they stay and cough" {
  var party = Party.new()
  party.breathe([300; 6], 200)
  expect party.seats() == [1, 2, 3, 4] and party.campers.all(camper => camper.is_coughing())
}

test "a seat that's only a little better isn't worth the walk" {
  var party = Party.new()
  party.breathe([250, 300, 300, 300, 300, 250], 200)
  expect party.seats() == [1, 2, 3, 4]
}
