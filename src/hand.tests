test "a piece can be dropped against either side of the ring, and no further" {
  kind = each(Kind.all)
  var hand = Hand.new()
  hand.pick_up(:wood(kind))
  for _ in 0..20 { hand.move(:left) }
  expect hand.use_tool() == Action.drop(kind, 0)
  for _ in 0..20 { hand.move(:right) }
  expect hand.use_tool() == Action.drop(kind, 15 - kind.length)
}

test "picking up a long piece at the edge moves the hand in" {
  var hand = Hand { tool: :poker, column: 0 }
  hand.pick_up(:wood(:branch))
  expect hand.use_tool() == Action.drop(:branch, 0)
}

test "reaching down picks up the poker, which goes as low as the coals" {
  var hand = Hand.new()
  hand.reach(-1)
  expect hand.tool == :poker and hand.push(:left) == :nudge(7, 0, :left)
  for _ in 0..3 { hand.reach(-1) }
  expect hand.push(:right) == :rake(7, :right)

  hand.pick_up(:matches)
  expect hand.use_tool() == Action.strike_match(7, 0)
}
