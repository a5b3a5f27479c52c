import ./hours
import ./ring
import ./wood { Kind }

test "without color, the letters show just the wood in the ring and in the hand" {
  (kind, letter) = each((Kind.twig, "x"), (Kind.log, "O"), (Kind.branch, "W"))
  var now = Night.new(1), held = Hand.new()
  held.pick_up(:wood(kind))

  // By now the ring is bare and cold, so each piece stays whole.
  while now.tick < hours.at(23) { now.advance() }
  for dropped in 1..=now.stock(kind) {
    now.act(:drop(kind, dropped % (ring.columns / kind.length) * kind.length))
    for _ in 0..ring.rows { now.advance() }

    var frame = Frame.new((min_columns, min_rows))
    draw(edit frame, now, held, false)
    pieces = dropped + min(now.stock(kind), 1)
    expect frame.text().count(letter) == 2 * kind.length * pieces
  }
}

test "the picture shows which way the gale blows, with or without color" {
  (day, has_color) = (each(hours.Day.saturday, hours.Day.sunday), each(false, true))
  size = each((min_columns, min_rows), (160, 41), (240, 61))
  var now = night.staged(day, 0, Night.new(1).hearth)
  for (sign, label) in [(1.0, ">>> gale >>>"), (-1.0, "<<< gale <<<")] {
    while now.wind.speed * sign <= 0.0 { now.advance() }
    var frame = Frame.new(size)
    draw(edit frame, now, Hand.new(), has_color)
    expect frame.text().contains(label) == (day == :sunday)
  }
}

test "without color, held wood is labeled, and its landing place is as long as it is" {
  var frame = Frame.new((min_columns, min_rows))
  draw(edit frame, Night.new(1), Hand.new(), false)
  lines = frame.text().lines()
  expect lines[5][37..43] == "(held)" and lines[6][36..44] == "[xxxxxx]"
  expect lines[10][37..43] == "~~~~~~" and frame.text().count("~") == 6
}
