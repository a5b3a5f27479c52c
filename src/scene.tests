import ./hours
import ./ring
import ./wood { Kind }

test "without color, the letters show just the wood in the ring and in the hand" {
  (kind, letter) = each((Kind.twig, "x"), (Kind.log, "O"), (Kind.branch, "W"))
  var now = Night.new(1), held = Hand.new()
  held.pick_up(:wood(kind))

  // By now the ring is bare and cold, so each piece stays whole.
  while now.tick < hours.at(23) { now.advance() }
  for dropped in 1..=now.stock(kind) {
    now.act(:drop(kind, dropped % (ring.columns / kind.length) * kind.length))
    for _ in 0..ring.rows { now.advance() }

    var frame = Frame.new((min_columns, min_rows))
    draw(edit frame, now, held, false)
    pieces = dropped + min(now.stock(kind), 1)
    expect frame.text().count(letter) == 2 * kind.length * pieces
  }
}
