import ./hours
import ./night { untended_until, wait }
import ./player { Player, down, left, right }

fn poker_at(row: Int) -> Hand {
  var held = Hand.new()
  held.pick_up(:poker)
  for _ in 0..row.abs() { held.reach(row.sign()) }
  held
}

test "only the poker and the match inspect what they touch" {
  now = Night.new(1)
  expect inspect(now, poker_at(1)) is some(text) and text.starts_with("split log: burning")
  expect inspect(now, poker_at(5)) is none and inspect(now, Hand.new()) is none
}

test "the poker's words show on the screen" {
  var player = Player.new()
  player.press(down.repeat(2))
  expect player.screen().contains("coals, in the open")
}

test "the poker finds banked coals under a steaming branch" {
  var now = untended_until(hours.at(21, 20))
  now.act(:drop(:branch, 4))
  wait(edit now, 10)
  expect inspect(now, poker_at(-1)) is some(text) and text.ends_with("coals, banked")
  expect inspect(now, poker_at(0)) == "wet branch: steaming dry, 90 fuel"
}

test "the poker finds cold ash, wood that has no air, and a sealed gap" {
  var player = Player.at_cold_ring()
  player.press("4{down}")
  player.expect_to_see(["cold ash"])
  player.press("d")
  player.expect_to_see(["There are no coals to rake that way."])

  for keys in ["1 ", "2{left.repeat(4)} ", "{right.repeat(8)} ", "{left.repeat(4)} "] {
    player.press(keys)
    player.wait(10)
  }

  player.press("4")
  player.expect_to_see(["twig: dry, but it has no air, 36 fuel"])
  player.press("t")
  player.expect_to_see(["a sealed gap, with no air"])
}

test "the poker says whether a flame is exposed, but only on Sunday" {
  day = each(hours.Day.all)
  var now = night.staged(day, 0, Night.new(1).hearth), low = poker_at(0)
  wait(edit now, 30)
  low.move(:left)
  (twig, log) = (inspect(now, low) else "", inspect(now, poker_at(1)) else "")
  expect twig.starts_with("twig: burning") and log.starts_with("split log: burning")
  expect twig.contains("sheltered") == (day == :sunday)
    and log.contains("exposed") == (day == :sunday)
}
