fn night_at(tick: Size) -> Night {
  var now = Night.new(1)
  while now.tick < tick { now.advance() }
  now
}

fn poker_at(row: Int) -> Hand {
  var held = Hand.new()
  held.pick_up(:poker)
  for _ in 0..row.abs() { held.reach(row.sign()) }
  held
}

test "the advice follows an untended fire as it dies" {
  expect next_step(night_at(10)).starts_with("The kettle is heating")
  expect next_step(night_at(hours.at(21, 20))).starts_with("The kettle needs tall flames")
  expect next_step(night_at(hours.at(23))).starts_with("The fire is out. Drop some twigs")
  expect next_step(night_at(hours.at(3))) == "Everyone sleeps. The ring is cold."
}

test "it says when the coals are smothered" {
  var now = night_at(hours.at(21, 20))
  now.act(:drop(:branch, 4))
  for _ in 0..10 { now.advance() }
  expect next_step(now).starts_with("The coals are smothered")
  expect inspect(now, poker_at(-1)) is some(text) and text.ends_with("coals, banked")
  expect inspect(now, poker_at(0)) == "wet branch: steaming dry, 90 fuel"
}

// One heap under a wet branch. No coals burn in tick 1, so the heap is still whole.
fn banked(heap: Size) -> Hearth {
  var bed = coals.Coals.new()
  bed.add(7, heap)
  var fire = Hearth.new(bed)
  expect fire.drop(:branch, 4)
  for _ in 0..7 { fire.tick(false, 1) }
  fire
}

test "a heap that's called lasting does last, and a smaller one isn't praised" {
  (heap, lasts) = each((52, false), (53, true), (lasting_heap, true))
  var fire = banked(heap)
  expect banking_advice(fire, Goal.ember.start(:friday)).starts_with("That heap should last")
    == lasts

  for tick in Goal.ember.start(:friday) + 1..=hours.dawn { fire.tick(false, tick) }
  expect fire.has_ember() == lasts
}

test "the heap that the hint asks for is still called lasting at bedtime" {
  var fire = banked(lasting_heap)
  for tick in Goal.ember.start(:friday) + 1..hours.bedtime {
    fire.tick(false, tick)
    expect banking_advice(fire, tick).starts_with("That heap should last")
  }
}

type Heap = Int where 1 <= it <= 70
type TicksToBed = Int where 1 <= it <= 600

test "a covered heap is called lasting exactly if it does last" (heap: Heap, early: TicksToBed) {
  now = hours.bedtime - early
  var fire = banked(heap)
  is_praised = banking_advice(fire, now).starts_with("That heap should last")
  for tick in now + 1..=hours.dawn { fire.tick(false, tick) }
  expect is_praised == fire.has_ember()
}

test "a large heap isn't called lasting until it's covered" {
  var bed = coals.Coals.new()
  bed.add(7, 2 * lasting_heap)
  expect banking_advice(Hearth.new(bed), Goal.ember.start(:friday)).starts_with("Before bed")
}

test "a dead fire is out for good only once the last match has gone" {
  var now = night_at(hours.at(23))
  now.act(:drop(:branch, 0))
  for _ in 0..3 {
    for _ in 0..30 { now.advance() }
    expect next_step(now).starts_with("The fire is out. Drop some twigs")
    now.act(:strike_match(0, 0))
  }

  for _ in 0..30 { now.advance() }
  expect next_step(now) == "The fire is out for good."
}

test "the fire isn't called out for good while the last match is still burning" {
  var now = night_at(hours.at(23))
  now.act(:drop(:branch, 0))
  now.act(:drop(:twig, 10))
  for column in [0, 0, 10] {
    for _ in 0..30 { now.advance() }
    now.act(:strike_match(column, 0))
  }

  expect now.matches == 0 and next_step(now) == "The match is burning. Will it catch?"
  for _ in 0..30 { now.advance() }
  expect now.hearth.flame_count() > 0
}

test "in the rain, the hint for a dead fire asks for a roof" {
  expect next_step(night_at(hours.at(0, 30))).contains("roof")
}

// Presses each key that the hint names, in its order and a second and a half apart.
fn follow(edit now: Night, hint: Str) {
  var held = Hand.new()
  for step in hint.split('(').list()[1..] {
    held.pick_up(match step[0] {
      '1' => :wood(:twig)
      '2' => :wood(:log)
      '5' => :matches
      else => panic("it can't follow {hint}")
    })

    now.act(held.use_tool() else panic("it isn't the poker"))
    for _ in 0..15 { now.advance() }
  }
}

test "following the hint lights a dead fire with one match, in any weather" {
  var idle = night_at(hours.at(23))
  while idle.tick < hours.at(1, 55) {
    var tended = copy idle
    follow(edit tended, next_step(idle))
    expect tended.hearth.flame_count() > 0 and tended.matches == 2
    idle.advance()
  }
}

test "only the poker and the match inspect what they touch" {
  now = Night.new(1)
  expect inspect(now, poker_at(1)) is some(text) and text.starts_with("split log: burning")
  expect inspect(now, poker_at(5)) is none and inspect(now, Hand.new()) is none
}

test "every piece of advice fits on a line" {
  expect each(goals.Obstacle.all).advice.char_count() < 79
  expect going_well(each(Goal.all)).char_count() < 79
}

test "the poker says whether a flame is exposed, but only on Sunday" {
  day = each(hours.Day.all)
  var now = night.staged(day, 0, Night.new(1).hearth), low = poker_at(0)
  for _ in 0..30 { now.advance() }
  low.move(:left)
  (twig, log) = (inspect(now, low) else "", inspect(now, poker_at(1)) else "")
  expect twig.starts_with("twig: burning") and log.starts_with("split log: burning")
  expect twig.contains("sheltered") == (day == :sunday)
    and log.contains("exposed") == (day == :sunday)
}
