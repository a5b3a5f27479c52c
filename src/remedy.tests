// These read each remedy in the hint's own words, and many then follow it to see that it works.
import ./advice { next_step }
import ./careful_player
import ./hand { Hand }
import ./hearth { ring_with }
import ./hours { Day }
import ./night { Stores, untended_until, wait }
import ./player { Player, down, left, right }

const wait_out_rain = "With nothing left for a roof, wait out the rain."

// Presses each key that the hint names, in its order and a second and a half apart.
pub fn follow(edit now: Night, hint: Str) {
  var held = Hand.new()
  for step in hint.split('(').list()[1..] {
    held.pick_up(match step[0] {
      '1' => :wood(:twig)
      '2' => :wood(:log)
      '5' => :matches
      else => panic("it can't follow {hint}")
    })

    now.act(held.use_tool() else panic("it isn't the poker"))
    wait(edit now, 15)
  }
}

// Whether anything flames in the next ten seconds.
pub fn catches(edit now: Night) -> Bool {
  for _ in 0..100 {
    now.advance()
    if now.hearth.flame_count() > 0 { return true }
  }

  false
}

fn saturday_after(fire: Hearth) -> Night {
  night.staged(:friday, hours.dawn, fire).after_errand(:logs)
}

// Burns 15 bundles from Friday's dusk, which leaves one.
fn with_last_bundle() -> Player {
  var player = Player.new((80, 20))
  for _ in 0..15 {
    player.press(" ")
    player.wait_until(player.game.night.tick + 40)
  }

  player.wait_until(hours.at(23, 30))
  player.expect_to_see(["twig ×1 ", "log ×7", "branch ×8", "match ×3"])
  expect player.game.night.hearth.stack.pieces.is_empty()
    and not player.game.night.hearth.has_ember()
  player
}

// Strikes a match where the hand is, which has to light a flame and leave two matches.
fn Player.expect_to_light(edit self) {
  @press("5 ")
  @wait_until(@game.night.tick + 25)
  expect @game.night.hearth.flame_count() > 0 and @game.night.matches == 2
}

// --- Lighting new twigs ---

test "in the rain, the hint for a dead fire asks for a roof" {
  expect next_step(untended_until(hours.at(0, 30))).contains("roof")
}

test "following the hint lights a dead fire with one match, in any weather" {
  var idle = untended_until(hours.at(23))
  while idle.tick < hours.at(1, 55) {
    var tended = copy idle
    follow(edit tended, next_step(idle))
    expect tended.hearth.flame_count() > 0 and tended.matches == 2
    idle.advance()
  }
}

test "the hint still asks for the match once the last twigs or the last roof have been laid" {
  var now = night.staged(:saturday, hours.at(21, 45), ring_with(), Stores {
    twigs: each(1, 2),
    logs: each(1, 2),
    branches: 0,
    matches: 1,
  })

  follow(edit now, "(1) (2)")
  expect next_step(now).contains("(5)")
  follow(edit now, "(5)")
  expect catches(edit now)
}

test "with nothing left for a roof, the hint waits out the rain unless roofed twigs would light" {
  var fire = ring_with(pieces: [(:twig, 6)])
  (rain, has_roof) = (each(10, 100), each(false, true))
  for _ in 0..rain { fire.tick(true, 1) }
  if has_roof { hearth.lay(edit fire, :log, 5) }

  hint = next_step(night.staged(:friday, hours.at(0, 30), fire, Stores {
    twigs: 1,
    logs: 0,
    branches: 0,
  }))

  expect hint.ends_with(if has_roof and rain == 10 { "under the roof." } else { wait_out_rain })
}

// --- Lighting what's in the ring, with no twigs in the woodpile ---

test "with no twigs, a match is asked for on a dry bundle, but not on a wet branch or nothing" {
  var fire = ring_with()
  kind: Kind? = each(none, some(Kind.branch), some(Kind.twig))
  if kind is some(laid) { expect fire.drop(laid, 0) }
  hint = next_step(night.staged(:friday, 0, fire, Stores { twigs: 0 }))
  expect hint.contains("Try a match (5) on whatever is dry") == (kind == :twig)
}

test "a match is to wait for twigs that are still falling" {
  var now = night.staged(:friday, hours.at(23), ring_with(), Stores { twigs: 1 })
  now.act(:drop(:twig, 6))
  for _ in 0..6 {
    expect next_step(now) == "The fire is out. Try a match (5) on whatever is dry, once it lands."
    now.advance()
  }

  expect next_step(now) == "The fire is out. Try a match (5) on whatever is dry."
}

test "under a clear sky, the last bundle only needs a match" {
  var player = with_last_bundle()
  player.lay("1")
  player.expect_to_see(["The fire is out. Try a match (5) on whatever is dry."])
  player.expect_to_light()
}

test "under clouds, the last bundle is to be roofed before it gets a match" {
  var player = with_last_bundle()
  player.wait_until(each(hours.at(0, 5), hours.at(0, 14), hours.at(0, 30)))
  player.press(" ")
  player.wait(10)
  expect player.hint()
    == "The fire is out. Add a roof (2 or 3), and then hold a match (5) to the twigs."

  player.press("2 ")
  expect player.hint().contains("a match (5)") and player.hint().count("(") == 1
  player.expect_to_light()
}

test "the last bundle is to be taken back once it's soaked, roof or no roof, and then lights" {
  var player = with_last_bundle()
  player.wait_until(hours.at(0, 20))
  player.press(" ")
  player.wait_until(hours.at(0, 35))
  take_back = "The fire is out. Take the wet twigs back with the poker (4, then t)."
  player.expect_to_see([take_back])
  player.lay("2")
  player.expect_to_see([take_back])

  player.press("4t")
  player.wait(1)
  player.press("t1 ")
  player.wait(15)
  player.lay("2")
  expect player.hint() == "The fire is out. Hold a match (5) to the twigs under the roof."
  player.expect_to_light()
}

test "no match is asked for when the only dry wood is the end of a cold log" {
  var player = with_last_bundle()
  player.wait_until(hours.dawn)
  player.press("2 ")
  player.lay("1")
  player.press("5 ")
  player.wait(30)
  player.lay("2{right.repeat(4)}")
  player.wait_until(hours.at(20, 35))
  expect not player.game.night.hearth.has_ember()
  expect player.game.night.hearth.stack.segment_at(9, 0)?.water == 0
  player.expect_to_see([
    "The fire is out. There's nothing left that a match would light.",
    "match ×2",
  ])
}

// --- Waking coals with twigs ---

test "Friday's heap of 66 lights Saturday's twigs, but a heap of 5 takes a match" {
  heap = each(66, 5)
  banked = ring_with([(7, heap)], [(:branch, 4)])
  var now = saturday_after(banked)
  expect now.hearth.coals.heaps[7] == heap and now.hearth.stack == banked.stack
  match_hint = "Too few coals. Drop some twigs (1), and hold a match to them (5)."
  covered = "Wake the coals: uncover them (4), drop twigs (1) where they glow most."
  expect next_step(now) == if heap == 66 { covered } else { match_hint }

  for _ in 0..4 { now.act(:nudge(4, 0, :left)) }
  now.advance()
  uncovered = "Wake the coals: drop twigs (1) where they glow most."
  expect next_step(now) == if heap == 66 { uncovered } else { match_hint }

  now.act(:drop(:twig, 7))
  expect catches(edit now) == (heap == 66) and now.matches == 3
}

test "the hint asks for a match exactly if a heap wouldn't light twigs" {
  var now =
    night.staged(each(Day.saturday, Day.sunday), each(0, 5, 11), ring_with([(5, each(1..=30))]))
  hint = next_step(now)
  now.act(:drop(:twig, 6))
  expect catches(edit now) == not hint.contains("match")
}

test "scattered coals are worth heaping up before a match is spent" {
  var now = saturday_after(ring_with([(5, 12), (8, 12)]))
  expect next_step(now).starts_with("Wake the coals: heap them up (4)")
  is_raked = each(false, true)
  if is_raked {
    for column in 5..8 { now.act(:rake(column, :right)) }
  }

  now.act(:drop(:twig, 6))
  expect catches(edit now) == is_raked
}

test "scattered coals under a branch have to be both heaped and uncovered" {
  fire = ring_with([(5, 12), (8, 12)], [(:branch, 4)])
  start = "Wake the coals: heap and uncover them (4), drop twigs (1)"
  expect next_step(night.staged(:saturday, 0, fire)) == "{start} where they glow most."
  expect next_step(night.staged(:saturday, hours.at(21, 45), fire))
    == "{start}, add a roof (2 or 3)."
}

test "twigs that were dropped as the hint asked aren't called a cover" {
  var now = night.staged(:saturday, 0, ring_with([(5, each(20, 66))]))
  now.act(:drop(:twig, 4))
  while now.hearth.flame_count() == 0 {
    expect next_step(now) == "Wake the coals: drop twigs (1) where they glow most."
    now.advance()
  }
}

test "the stub that a careful player banks with has to come off on Sunday" {
  var now = Night.new(1)
  for _ in 0..2 {
    careful_player.play_carefully(edit now)
    now = now.after_errand(:logs)
  }

  expect next_step(now).starts_with("Wake the coals: uncover them (4)")
}

test "coals under the end of a log have to be uncovered, and then light twigs without a match" {
  var player = Player.new((80, 20))
  player.skip_to(:saturday)
  for key in ["1", "1", "5"] { player.lay(key) }
  player.wait_until(hours.at(20, 17))
  player.press("4{down}{left}d{right}a")
  player.lay("2{left}{left}")
  player.expect_to_see(["Wake the coals: uncover them (4), drop twigs (1) where they glow most."])

  player.press("4a")
  player.expect_to_see(["Wake the coals: drop twigs (1) where they glow most."])
  player.lay("1{right.repeat(4)}")
  expect player.game.night.hearth.stack.segment_at(7, 0)?.kind == :twig
  player.wait(20)
  expect player.game.night.hearth.flame_count() > 0 and player.game.night.matches == 2
}

test "following the hint wakes the coals, or lights a dead fire, in Saturday's shower" {
  var now =
    night.staged(:saturday, hours.at(21, 30) + each(-20, 0, 200), ring_with([(7, each(0, 66))]))
  follow(edit now, next_step(now))
  expect catches(edit now)
}

// --- Waking coals without twigs ---

test "soaked twigs are worth taking back for live coals too, unless they've partly burned" {
  var fire = ring_with([(5, 66)], [(:twig, 12)])
  is_burned = each(false, true)
  if is_burned {
    fire.hold_match(14, 0)
    while fire.count(segment => segment.fuel < Kind.twig.fuel) == 0 { fire.tick(false, 5) }
  }

  for _ in 0..300 { fire.tick(true, 1) }
  expect fire.flame_count() == 0 and fire.stack.pieces.size == 1
  hint = next_step(night.staged(:saturday, 0, fire, Stores { twigs: 0 }))
  take_back = "The coals still glow. Take the wet twigs back with the poker (4, then t)."
  expect (hint == take_back) == not is_burned
}

test "in the rain, the last twigs on the coals are to be roofed, and then catch by themselves" {
  var now = night.staged(:saturday, hours.at(21, 35), ring_with([(5, 66)]), Stores {
    twigs: 1,
    matches: each(0, 3),
  })

  now.act(:drop(:twig, 4))
  wait(edit now, 15)
  expect next_step(now) == "Wake the coals: add a roof (2 or 3) over the twigs."
  now.act(:drop(:log, 3))
  expect catches(edit now)
}

test "with no twigs, a log that has dried beside the coals takes one match" {
  var now = night.staged(:saturday, 0, ring_with([(5, 66)]), Stores { twigs: 0 })
  expect next_step(now).contains("dry a log (2) beside them")
  now.act(:drop(:log, 6))
  expect not catches(edit now)
  now.act(:strike_match(6, 0))
  expect catches(edit now)
}

test "in the rain, a log that's dried beside the coals is to be roofed, and then takes one match" {
  var now = night.staged(:saturday, hours.at(21, 35), ring_with([(5, 66)]), Stores {
    twigs: 0,
    logs: 2,
    branches: 0,
  })

  recipe = "Bare the coals (4), dry a log (2) beside them, roof it (2), light it (5)."
  expect next_step(now) == recipe
  now.act(:drop(:log, 6))
  wait(edit now, 15)
  expect next_step(now)
    == "Bare the coals (4), add a roof (2) to the wood by them, dry it, light it (5)."
  now.act(:drop(:log, 5))
  expect not catches(edit now)
  expect next_step(now)
    == "Bare the coals (4), let the wood under the roof dry, and then light it (5)."
  now.act(:strike_match(6, 0))
  expect catches(edit now)
}

test "in the rain, one log can't be both the fuel and its roof" {
  branches = each(0, 1)
  hint = next_step(night.staged(:saturday, hours.at(21, 35), ring_with([(5, 66)]), Stores {
    twigs: 0,
    logs: 1,
    branches,
  }))

  expect hint.ends_with(if branches == 0 { wait_out_rain } else { "roof it (3), light it (5)." })
}

// --- When the matches are gone ---

test "while the last match burns, the hint waits to see whether it catches" {
  var now = untended_until(hours.at(23))
  now.act(:drop(:branch, 0))
  now.act(:drop(:twig, 10))
  for column in [0, 0, 10] {
    wait(edit now, 30)
    now.act(:strike_match(column, 0))
  }

  expect now.matches == 0 and next_step(now) == "The match is burning. Will it catch?"
  wait(edit now, 30)
  expect now.hearth.flame_count() > 0
}

test "a dead fire is out for the night only once the last match has gone" {
  var now = untended_until(hours.at(23))
  now.act(:drop(:branch, 0))
  for _ in 0..3 {
    wait(edit now, 30)
    expect next_step(now).starts_with("The fire is out. Drop some twigs")
    now.act(:strike_match(0, 0))
  }

  wait(edit now, 30)
  expect next_step(now) == "The fire is out for tonight."
}

test "with no match left, a fire of a few coals is dying, and then out for tonight" {
  var player = Player.new()
  player.skip_to(:saturday)
  player.press(" ")
  player.wait(10)
  for _ in 0..3 {
    player.press("5 ")
    player.wait(30)
  }

  player.wait_until(hours.at(20, 24))
  player.expect_to_see(["Too few coals to wake. The fire is dying."])
  player.wait_until(hours.at(20, 30))
  player.expect_to_see(["The fire is out for tonight."])
}

test "once the matches are gone, the fire is out for tonight, or on Sunday for good" {
  day = each(Day.all)
  var player = Player.new((80, 20))
  player.skip_to(day)
  player.wait_until(hours.at(23))
  player.lay("2")
  for _ in 0..3 {
    player.press("5 ")
    player.wait_until(player.game.night.tick + 200)
  }

  expect player.game.night.matches == 0
  expect player.hint() == "The fire is out for {if day == :sunday { "good" } else { "tonight" }}."
}
