// The hints for a fire without flames are tested in remedy.tests and drawn_hints.tests.
import ./hearth { Hearth, ring_with }
import ./night { Stores, untended_until, wait }
import ./player { Player }

// One heap under a wet branch.
fn banked(heap: Size) -> Hearth { ring_with([(7, heap)], [(:branch, 4)]) }

fn bedtime_hint(fire: Hearth, tick: Size) -> Text {
  banking_advice(night.staged(:friday, tick, fire)) else going_well(:ember)
}

// Every mix of what has run out and what hasn't.
fn each_stores() -> Stores {
  Stores { twigs: each(0, 1), logs: each(0, 1), branches: each(0, 1), matches: each(0, 1) }
}

// Leaves Friday alone until this tick, then drops one bundle, and lights it a second later.
fn relit_at(tick: Size) -> Player {
  var player = Player.new()
  player.wait_until(tick)
  player.press(" ")
  player.wait(10)
  player.press("5 ")
  player
}

// --- Working toward a goal ---

test "the advice follows an untended fire as it dies" {
  expect next_step(untended_until(10)).starts_with("The kettle is heating")
  expect next_step(untended_until(hours.at(21, 20))).starts_with("The kettle needs tall flames")
  expect next_step(untended_until(hours.at(23))).starts_with("The fire is out. Drop some twigs")
  expect next_step(untended_until(hours.at(3))) == "Everyone sleeps. The ring is cold."
}

test "it says when the coals are smothered" {
  var now = untended_until(hours.at(21, 20))
  now.act(:drop(:branch, 4))
  wait(edit now, 10)
  expect next_step(now).starts_with("The coals are smothered")
}

test "with no logs, the kettle's hint asks for branches" {
  now = night.staged(:friday, 0, ring_with([(5, 40)]), Stores { logs: 0 })
  expect next_step(now) == "The kettle needs tall flames right under it. Lay branches on twigs."
}

test "the marshmallows' hint asks for coals, and then for lower flames" {
  var player = Player.new()
  player.wait_until(hours.at(22))
  player.expect_to_see(["Toasting takes a wide, open bed of coals. Let some logs burn down."])
  for keys in [" ", " ", " ", "5 "] {
    player.press(keys)
    player.wait(10)
  }

  player.wait_until(hours.at(22, 10))
  player.expect_to_see(["The flames would scorch the marshmallows. Let them die down."])
}

test "the story's hint asks for flames once one bundle has burned down" {
  var player = relit_at(hours.at(23))
  player.wait_until(hours.at(23, 20))
  player.expect_to_see(["It's too dark for a story. Get some flames going."])
}

// --- Banking the coals ---

test "a heap that's called lasting does last, and a smaller one isn't praised" {
  (heap, lasts) = each((52, false), (53, true), (lasting_heap, true))
  var fire = banked(heap)
  expect bedtime_hint(fire, Goal.ember.start(:friday)).starts_with("That heap should last") == lasts

  for tick in Goal.ember.start(:friday) + 1..=hours.dawn { fire.tick(false, tick) }
  expect fire.has_ember() == lasts
}

test "the heap that the hint asks for is still called lasting at bedtime" {
  var fire = banked(lasting_heap)
  for tick in Goal.ember.start(:friday) + 1..hours.bedtime {
    fire.tick(false, tick)
    expect bedtime_hint(fire, tick).starts_with("That heap should last")
  }
}

type Heap = Int where 1 <= it <= 70
type TicksToBed = Int where 1 <= it <= 600

test "a covered heap is called lasting exactly if it does last" (heap: Heap, early: TicksToBed) {
  now = hours.bedtime - early
  var fire = banked(heap)
  is_praised = bedtime_hint(fire, now).starts_with("That heap should last")
  for tick in now + 1..=hours.dawn { fire.tick(false, tick) }
  expect is_praised == fire.has_ember()
}

test "a large heap isn't called lasting until it's covered" {
  fire = ring_with([(7, 2 * lasting_heap)])
  expect bedtime_hint(fire, Goal.ember.start(:friday)).starts_with("Before bed")
}

test "with no branches, the hint covers the heap with a log, which does keep it" {
  var now =
    night.staged(:friday, hours.at(1, 20), ring_with([(5, lasting_heap)]), Stores { branches: 0 })
  expect next_step(now).ends_with("and cover it (2).")
  now.act(:drop(:log, 3))
  while not now.is_over() { now.advance() }
  expect now.progress.is_met(:ember)
}

test "a fire that's lit just before bed is to be banked, and then glows while everyone sleeps" {
  var player = relit_at(hours.at(1, 50))
  player.wait_until(hours.at(1, 55))
  player.expect_to_see(["Before bed at 2:00 am, rake 60 coals into a heap (4), and cover it (3)."])
  player.wait_until(hours.at(2, 2))
  player.expect_to_see(["Everyone sleeps. Something still glows."])
}

// --- Every hint ---

test "the hint for each obstacle, and for each goal that's going well, fits on a line" {
  now = night.staged(:friday, 0, ring_with(), each_stores())
  expect obstacle_advice(each(Obstacle.all), now).char_count() < 79
  expect going_well(each(Goal.all)).char_count() < 79
}

test "no hint asks for what has run out, and each fits on a line" {
  stores = each_stores()
  mentions = [
    (stores.twigs, ["twig", "(1"]),
    (stores.logs, ["log", "(2"]),
    (stores.branches, ["branch", "3)"]),
    (stores.matches, ["match", "(5"]),
  ]
  for fire in [
    ring_with(),
    ring_with([(5, 5)]),
    ring_with([(5, 66)]),
    ring_with([(5, 12), (8, 12)]),
    ring_with([(5, 12), (8, 12)], [(:branch, 4)]),
    banked(5),
    banked(66),
    Night.new(1).hearth,
  ] {
    for day in hours.Day.all {
      for tick in 0..=hours.bedtime by 70 {
        hint = next_step(night.staged(day, tick, fire, stores))
        expect hint.char_count() < 80
        for (left, words) in mentions {
          expect left > 0 or not words.any(word => hint.contains(word))
        }

        expect stores.logs + stores.branches > 0 or not hint.contains("Wood on top")
      }
    }
  }
}
