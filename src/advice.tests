import random
import ./careful_player
import ./hand { Hand }
import ./hearth { Hearth, ring_with }
import ./inspection { inspect }
import ./night { Stores, untended_until, wait }
import ./ring { Column }
import ./stack
import ./weather
import ./wood { Segment }

fn poker_at(row: Int) -> Hand {
  var held = Hand.new()
  held.pick_up(:poker)
  for _ in 0..row.abs() { held.reach(row.sign()) }
  held
}

test "the advice follows an untended fire as it dies" {
  expect next_step(untended_until(10)).starts_with("The kettle is heating")
  expect next_step(untended_until(hours.at(21, 20))).starts_with("The kettle needs tall flames")
  expect next_step(untended_until(hours.at(23))).starts_with("The fire is out. Drop some twigs")
  expect next_step(untended_until(hours.at(3))) == "Everyone sleeps. The ring is cold."
}

test "it says when the coals are smothered" {
  var now = untended_until(hours.at(21, 20))
  now.act(:drop(:branch, 4))
  wait(edit now, 10)
  expect next_step(now).starts_with("The coals are smothered")
  expect inspect(now, poker_at(-1)) is some(text) and text.ends_with("coals, banked")
  expect inspect(now, poker_at(0)) == "wet branch: steaming dry, 90 fuel"
}

fn bedtime_hint(fire: Hearth, tick: Size) -> Text {
  banking_advice(night.staged(:friday, tick, fire)) else going_well(:ember)
}

// One heap under a wet branch.
fn banked(heap: Size) -> Hearth { ring_with([(7, heap)], [(:branch, 4)]) }

test "a heap that's called lasting does last, and a smaller one isn't praised" {
  (heap, lasts) = each((52, false), (53, true), (lasting_heap, true))
  var fire = banked(heap)
  expect bedtime_hint(fire, Goal.ember.start(:friday)).starts_with("That heap should last") == lasts

  for tick in Goal.ember.start(:friday) + 1..=hours.dawn { fire.tick(false, tick) }
  expect fire.has_ember() == lasts
}

test "the heap that the hint asks for is still called lasting at bedtime" {
  var fire = banked(lasting_heap)
  for tick in Goal.ember.start(:friday) + 1..hours.bedtime {
    fire.tick(false, tick)
    expect bedtime_hint(fire, tick).starts_with("That heap should last")
  }
}

type Heap = Int where 1 <= it <= 70
type TicksToBed = Int where 1 <= it <= 600

test "a covered heap is called lasting exactly if it does last" (heap: Heap, early: TicksToBed) {
  now = hours.bedtime - early
  var fire = banked(heap)
  is_praised = bedtime_hint(fire, now).starts_with("That heap should last")
  for tick in now + 1..=hours.dawn { fire.tick(false, tick) }
  expect is_praised == fire.has_ember()
}

test "a large heap isn't called lasting until it's covered" {
  fire = ring_with([(7, 2 * lasting_heap)])
  expect bedtime_hint(fire, Goal.ember.start(:friday)).starts_with("Before bed")
}

test "a dead fire is out for the night only once the last match has gone" {
  var now = untended_until(hours.at(23))
  now.act(:drop(:branch, 0))
  for _ in 0..3 {
    wait(edit now, 30)
    expect next_step(now).starts_with("The fire is out. Drop some twigs")
    now.act(:strike_match(0, 0))
  }

  wait(edit now, 30)
  expect next_step(now) == "The fire is out for tonight."
}

test "the fire isn't called out for good while the last match is still burning" {
  var now = untended_until(hours.at(23))
  now.act(:drop(:branch, 0))
  now.act(:drop(:twig, 10))
  for column in [0, 0, 10] {
    wait(edit now, 30)
    now.act(:strike_match(column, 0))
  }

  expect now.matches == 0 and next_step(now) == "The match is burning. Will it catch?"
  wait(edit now, 30)
  expect now.hearth.flame_count() > 0
}

test "in the rain, the hint for a dead fire asks for a roof" {
  expect next_step(untended_until(hours.at(0, 30))).contains("roof")
}

// Presses each key that the hint names, in its order and a second and a half apart.
fn follow(edit now: Night, hint: Str) {
  var held = Hand.new()
  for step in hint.split('(').list()[1..] {
    held.pick_up(match step[0] {
      '1' => :wood(:twig)
      '2' => :wood(:log)
      '5' => :matches
      else => panic("it can't follow {hint}")
    })

    now.act(held.use_tool() else panic("it isn't the poker"))
    wait(edit now, 15)
  }
}

test "following the hint lights a dead fire with one match, in any weather" {
  var idle = untended_until(hours.at(23))
  while idle.tick < hours.at(1, 55) {
    var tended = copy idle
    follow(edit tended, next_step(idle))
    expect tended.hearth.flame_count() > 0 and tended.matches == 2
    idle.advance()
  }
}

test "only the poker and the match inspect what they touch" {
  now = Night.new(1)
  expect inspect(now, poker_at(1)) is some(text) and text.starts_with("split log: burning")
  expect inspect(now, poker_at(5)) is none and inspect(now, Hand.new()) is none
}

test "every piece of advice fits on a line" {
  now = night.staged(:friday, 0, ring_with(), each_stores())
  expect obstacle_advice(each(Obstacle.all), now).char_count() < 79
  expect going_well(each(Goal.all)).char_count() < 79
}

test "the poker says whether a flame is exposed, but only on Sunday" {
  day = each(hours.Day.all)
  var now = night.staged(day, 0, Night.new(1).hearth), low = poker_at(0)
  wait(edit now, 30)
  low.move(:left)
  (twig, log) = (inspect(now, low) else "", inspect(now, poker_at(1)) else "")
  expect twig.starts_with("twig: burning") and log.starts_with("split log: burning")
  expect twig.contains("sheltered") == (day == :sunday)
    and log.contains("exposed") == (day == :sunday)
}

// Every mix of what has run out and what hasn't.
fn each_stores() -> Stores {
  Stores { twigs: each(0, 1), logs: each(0, 1), branches: each(0, 1), matches: each(0, 1) }
}

test "with no logs, the kettle's hint asks for branches" {
  now = night.staged(:friday, 0, ring_with([(5, 40)]), Stores { logs: 0 })
  expect next_step(now) == "The kettle needs tall flames right under it. Lay branches on twigs."
}

test "with no branches, the hint covers the heap with a log, which does keep it" {
  var now =
    night.staged(:friday, hours.at(1, 20), ring_with([(5, lasting_heap)]), Stores { branches: 0 })
  expect next_step(now).ends_with("and cover it (2).")
  now.act(:drop(:log, 3))
  while not now.is_over() { now.advance() }
  expect now.progress.is_met(:ember)
}

test "with no twigs, the hint asks for a match only if the ring has dry wood" {
  var fire = ring_with()
  kind: Kind? = each(none, some(Kind.branch), some(Kind.twig))
  if kind is some(laid) { expect fire.drop(laid, 0) }
  hint = next_step(night.staged(:friday, 0, fire, Stores { twigs: 0 }))
  expect hint.contains("Try a match (5) on whatever is dry") == (kind == :twig)
}

test "no hint asks for what has run out, and each fits on a line" {
  stores = each_stores()
  mentions = [
    (stores.twigs, ["twig", "(1"]),
    (stores.logs, ["log", "(2"]),
    (stores.branches, ["branch", "3)"]),
    (stores.matches, ["match", "(5"]),
  ]
  for fire in [
    ring_with(),
    ring_with([(5, 5)]),
    ring_with([(5, 66)]),
    ring_with([(5, 12), (8, 12)]),
    ring_with([(5, 12), (8, 12)], [(:branch, 4)]),
    banked(5),
    banked(66),
    Night.new(1).hearth,
  ] {
    for day in hours.Day.all {
      for tick in 0..=hours.bedtime by 70 {
        hint = next_step(night.staged(day, tick, fire, stores))
        expect hint.char_count() < 80
        for (left, words) in mentions {
          expect left > 0 or not words.any(word => hint.contains(word))
        }

        expect stores.logs + stores.branches > 0 or not hint.contains("Wood on top")
      }
    }
  }
}

fn saturday_after(fire: Hearth) -> Night {
  night.staged(:friday, hours.dawn, fire).after_errand(:logs)
}

// Whether anything flames in the next ten seconds.
fn catches(edit now: Night) -> Bool {
  for _ in 0..100 {
    now.advance()
    if now.hearth.flame_count() > 0 { return true }
  }

  false
}

test "Friday's heap of 66 lights Saturday's twigs, but a heap of 5 takes a match" {
  heap = each(66, 5)
  var now = saturday_after(banked(heap))
  expect now.hearth.coals.heaps[7] == heap and now.hearth.stack == banked(heap).stack
  match_hint = "Too few coals. Drop some twigs (1), and hold a match to them (5)."
  covered = "Wake the coals: uncover them (4), drop twigs (1) where they glow most."
  expect next_step(now) == if heap == 66 { covered } else { match_hint }

  for _ in 0..4 { now.act(:nudge(4, 0, :left)) }
  now.advance()
  uncovered = "Wake the coals: drop twigs (1) where they glow most."
  expect next_step(now) == if heap == 66 { uncovered } else { match_hint }

  now.act(:drop(:twig, 7))
  expect catches(edit now) == (heap == 66) and now.matches == 3
}

test "the hint asks for a match exactly if a heap wouldn't light twigs" {
  var now = night.staged(
    each(hours.Day.saturday, hours.Day.sunday),
    each(0, 5, 11),
    ring_with([(5, each(1..=30))]),
  )
  hint = next_step(now)
  now.act(:drop(:twig, 6))
  expect catches(edit now) == not hint.contains("match")
}

test "scattered coals are worth heaping up before a match is spent" {
  var now = saturday_after(ring_with([(5, 12), (8, 12)]))
  expect next_step(now).starts_with("Wake the coals: heap them up (4)")
  is_raked = each(false, true)
  if is_raked {
    for column in 5..8 { now.act(:rake(column, :right)) }
  }

  now.act(:drop(:twig, 6))
  expect catches(edit now) == is_raked
}

test "following the hint wakes the coals, or lights a dead fire, in Saturday's shower" {
  var now =
    night.staged(:saturday, hours.at(21, 30) + each(-20, 0, 200), ring_with([(7, each(0, 66))]))
  follow(edit now, next_step(now))
  expect catches(edit now)
}

test "with no twigs, a log that has dried beside the coals takes one match" {
  var now = night.staged(:saturday, 0, ring_with([(5, 66)]), Stores { twigs: 0 })
  expect next_step(now).contains("dry a log (2) beside them")
  now.act(:drop(:log, 6))
  expect not catches(edit now)
  now.act(:strike_match(6, 0))
  expect catches(edit now)
}

test "the hint still asks for the match once the last twigs or the last roof have been laid" {
  var now = night.staged(:saturday, hours.at(21, 45), ring_with(), Stores {
    twigs: each(1, 2),
    logs: each(1, 2),
    branches: 0,
    matches: 1,
  })

  follow(edit now, "(1) (2)")
  expect next_step(now).contains("(5)")
  follow(edit now, "(5)")
  expect catches(edit now)
}

// No coals, a few, one or two heaps, or a thin bed.
fn drawn_coals(edit rng: random.Rng) -> Hearth {
  (heaps, most) = [(0, 0), (0, 0), (1, 15), (1, 70), (2, 40), (5, 12)][rng.below(6)]
  ring_with(List.filled_by(heaps, _ => (rng.between(3, 11), rng.between(1, most))))
}

// A log or a branch beside a heap, which has dried its end and may have gone cold since.
fn dried_wood(edit rng: random.Rng) -> Hearth {
  var fire = ring_with([(5, rng.between(15, 30))])
  expect fire.drop([Kind.log, :log, :branch][rng.below(3)], 6)
  for tick in 0..rng.between(50, 450) { fire.tick(false, tick) }
  fire
}

fn drawn_action(edit rng: random.Rng, fire: Hearth) -> night.Action {
  kind = [Kind.twig, :twig, :log, :log, :branch][rng.below(5)]
  drop: night.Action = :drop(kind, rng.between(0, ring.columns - kind.length))
  piece = rng.choice(fire.stack.pieces) else return drop
  side = ring.Side.all[rng.below(2)]
  match rng.below(10) {
    0 => :strike_match(piece.column, piece.row)
    1 => :take_back(piece.column, piece.row)
    2 => :rake(rng.between(3, 11), side)
    3 | 4 => :nudge(piece.column, piece.row, side)
    else => drop
  }
}

// The moments after each move of a player who acts at random, with little in the stores. Most are
// in or near a shower, and in some the wood is still falling.
fn muddled_moments(seed: Int) -> List<Night> {
  var rng = random.new(seed), moments = List<Night>()
  for _ in 0..4 {
    day = [hours.Day.friday, :saturday, :saturday, :sunday][rng.below(4)]
    tick = weather.shower_start(day) + rng.between(-500, 550)
    stores = Stores {
      twigs: rng.below(4),
      logs: rng.below(4),
      branches: rng.below(3),
      matches: rng.below(4),
    }

    fire = if rng.chance(0.2) { dried_wood(edit rng) } else { drawn_coals(edit rng) }
    var now = night.staged(day, tick, fire, stores)
    for _ in 0..8 {
      now.act(drawn_action(edit rng, now.hearth)) catch _ {}
      wait(edit now, [0, 1, 3, 7, 15, 45][rng.below(6)])
      moments.push(now)
    }
  }

  moments
}

// Whether twigs that are dropped over this column can catch. The rain is left out, since what it
// does to them depends on how soon they get their roof.
fn twigs_catch_over(now: Night, column: Int) -> Bool {
  dry_day: hours.Day = if now.tick < hours.at(23) { :friday } else { :saturday }
  for start in max(column - 2, 0)..=min(column, ring.columns - 3) {
    var tried = night.staged(dry_day, now.tick, now.hearth)
    for _ in 0..ring.rows {
      if not tried.hearth.stack.is_clear(start, start + 3, ring.rows - 1) { tried.advance() }
    }

    tried.act(:drop(:twig, start)) catch _ { continue }
    if catches(edit tried) { return true }
  }

  false
}

fn raked_to(now: Night, heap: Int) -> Night {
  var raked = copy now
  for column in 0..heap {
    raked.act(:rake(column, :right)) catch _ {}
  }

  for column in reverse heap + 1..ring.columns {
    raked.act(:rake(column, :left)) catch _ {}
  }

  raked
}

fn uncovered(now: Night) -> Night {
  night.staged(now.day, now.tick, Hearth.new(now.hearth.coals))
}

test "a hint to drop twigs on coals says to uncover them, if that's what it takes" (seed: u32) {
  set_time_limit(120s)
  for moment in muddled_moments(seed) {
    now = night.staged(moment.day, moment.tick, moment.hearth)
    hint = next_step(now)
    if not hint.starts_with("Wake the coals") or hint.contains("uncover") { continue }

    glows = List.filled_by(ring.columns, column => {
      now.hearth.coals.glow(now.hearth.stack.air(), column, false)
    })

    heaps = List.filled_by(ring.columns, column => column).filter(column => glows[column] > 0)
    if hint.contains("heap") {
      for heap in heaps {
        raked = raked_to(now, heap)
        expect twigs_catch_over(raked, heap) or not twigs_catch_over(uncovered(raked), heap)
      }
    } else {
      brightest = heaps.filter(heap => glows[heap] == glows.max())
      expect brightest.any(heap => twigs_catch_over(now, heap))
        or not brightest.any(heap => twigs_catch_over(uncovered(now), heap))
    }
  }
}

test "scattered coals under a branch have to be both heaped and uncovered" {
  fire = ring_with([(5, 12), (8, 12)], [(:branch, 4)])
  start = "Wake the coals: heap and uncover them (4), drop twigs (1)"
  expect next_step(night.staged(:saturday, 0, fire)) == "{start} where they glow most."
  expect next_step(night.staged(:saturday, hours.at(21, 45), fire))
    == "{start}, add a roof (2 or 3)."
}

test "twigs that were dropped as the hint asked aren't called a cover" {
  var now = night.staged(:saturday, 0, ring_with([(5, each(20, 66))]))
  now.act(:drop(:twig, 4))
  while now.hearth.flame_count() == 0 {
    expect next_step(now) == "Wake the coals: drop twigs (1) where they glow most."
    now.advance()
  }
}

test "the stub that a careful player banks with has to come off on Sunday" {
  var now = Night.new(1)
  for _ in 0..2 {
    careful_player.play_carefully(edit now)
    now = now.after_errand(:logs)
  }

  expect next_step(now).starts_with("Wake the coals: uncover them (4)")
}

test "in the rain, a log that's dried beside the coals is to be roofed, and then takes one match" {
  var now = night.staged(:saturday, hours.at(21, 35), ring_with([(5, 66)]), Stores {
    twigs: 0,
    logs: 2,
    branches: 0,
  })

  recipe = "Bare the coals (4), dry a log (2) beside them, roof it (2), light it (5)."
  expect next_step(now) == recipe
  now.act(:drop(:log, 6))
  wait(edit now, 15)
  expect next_step(now)
    == "Bare the coals (4), add a roof (2) to the wood by them, dry it, light it (5)."
  now.act(:drop(:log, 5))
  expect not catches(edit now)
  expect next_step(now)
    == "Bare the coals (4), let the wood under the roof dry, and then light it (5)."
  now.act(:strike_match(6, 0))
  expect catches(edit now)
}

// The same moments, each with its own stores and then with no twigs and a match.
fn moments_without_twigs_too(seed: Int) -> List<Night> {
  muddled_moments(seed).flat_map(now => {
    stores = Stores { twigs: 0, logs: now.stock(:log), branches: now.stock(:branch), matches: 1 }
    [now, night.staged(now.day, now.tick, now.hearth, stores)]
  })
}

// Whether some segment that passes the test flames, by the time that a match on it has burned out.
fn one_match_lights(now: Night, is_meant: fn(Segment) -> Bool) -> Bool {
  for piece in now.hearth.stack.pieces {
    for at, segment in piece.segments {
      if not is_meant(segment) { continue }
      var tried = copy now
      tried.act(:strike_match(piece.column + at, piece.row))
      while tried.hearth.lit_match is not none { tried.advance() }
      if tried.hearth.flame_count() > 0 { return true }
    }
  }

  false
}

fn landed(now: Night) -> Night {
  var later = copy now
  loop {
    rows = later.hearth.stack.pieces.map(piece => piece.row)
    var next = copy later
    next.advance()
    if next.hearth.stack.pieces.map(piece => piece.row) == rows { return later }
    later = next
  }
}

test "when a hint says just to strike a match, one match lights the wood that it names" (
  seed: u32,
) {
  set_time_limit(120s)
  for now in moments_without_twigs_too(seed) {
    hint = next_step(now)
    if not hint.contains("(5)") or hint.count("(") > 1 { continue }

    expect one_match_lights(if hint.contains("once") { landed(now) } else { now }, segment => {
      if hint.contains("is dry") {
        segment.water <= Kind.twig.water
      } else {
        segment.kind.title.words().any(word => hint.contains(word))
      }
    })
  }
}

fn gives_up(hint: Str) -> Bool {
  hint.contains("There's nothing") and hint.ends_with("light.")
}

test "the hint gives up on the wood in the ring only if no match would light it" (seed: u32) {
  set_time_limit(120s)
  for now in moments_without_twigs_too(seed) {
    if gives_up(next_step(now)) { expect not one_match_lights(now, _ => true) }
  }
}

fn has_roofed_wood(fire: Hearth) -> Bool {
  around = fire.stack.air()
  fire.stack.pieces.any(piece => any column in piece.column..piece.end() {
    not around.is_under_sky(column, piece.row)
  })
}

// Whether one match lights twigs or dried wood, once a log has been dropped over them.
fn roof_and_match_light(now: Night) -> Bool {
  for start in 0..ring.columns by Kind.log.length {
    var roofed = night.staged(now.day, now.tick, now.hearth)
    roofed.act(:drop(:log, start)) catch _ { continue }
    is_lit = one_match_lights(roofed, segment => {
      segment.kind == :twig or segment.water < Kind.log.water
    })

    if is_lit { return true }
  }

  false
}

test "under clouds, a hint asks for a match only with a roof, and for a roof if that would do" (
  seed: u32,
) {
  set_time_limit(120s)
  for now in moments_without_twigs_too(seed) {
    if weather.cloud_cover(now.day, now.tick) == 0.0 { continue }
    hint = next_step(now)
    can_roof = now.stock(:log) + now.stock(:branch) > 0
    asks_for_roof = ["a roof (", "roof it (", "roof them ("].any(words => hint.contains(words))
    if hint.contains("(5)") and not asks_for_roof and now.tick < weather.shower_end(now.day) {
      expect not hint.contains("(1)") and not hint.contains("beside them")
      expect has_roofed_wood(now.hearth)
    }

    if gives_up(hint) and can_roof { expect not roof_and_match_light(now) }
  }
}

test "a roof is asked for if it would brighten a few coals enough for a match to light a log" {
  var fire = ring_with([(5, 25)], [(:log, 6)])
  for tick in 0..190 { fire.tick(false, tick) }
  var now = night.staged(:saturday, hours.at(21, 45), fire, Stores { twigs: 0 })
  for _ in 0..20 {
    now.advance()
    expect next_step(now).contains("Add a roof (2 or 3)") == roof_and_match_light(now)
  }
}

test "a match is to wait for twigs that are still falling" {
  var now = night.staged(:friday, hours.at(23), ring_with(), Stores { twigs: 1 })
  now.act(:drop(:twig, 6))
  for _ in 0..6 {
    expect next_step(now) == "The fire is out. Try a match (5) on whatever is dry, once it lands."
    now.advance()
  }

  expect next_step(now) == "The fire is out. Try a match (5) on whatever is dry."
}

test "with nothing left for a roof, the hint waits out the rain unless roofed twigs would light" {
  var fire = ring_with(pieces: [(:twig, 6)])
  (rain, has_roof) = (each(10, 100), each(false, true))
  for _ in 0..rain { fire.tick(true, 1) }
  if has_roof { hearth.lay(edit fire, :log, 5) }

  hint = next_step(night.staged(:friday, hours.at(0, 30), fire, Stores {
    twigs: 1,
    logs: 0,
    branches: 0,
  }))

  expect hint.ends_with(if has_roof and rain == 10 { "under the roof." } else { wait_out_rain })
}

// Whether one match would light this bundle, if it lay by itself in dry weather.
fn would_light_alone(bundle: stack.Piece) -> Bool {
  for segment in bundle.segments {
    var struck = segment
    for tick in 0..25 {
      struck.tick(wood.Surroundings { warmth: 400, open_faces: 3 }, tick)
    }

    if struck.is_burning { return true }
  }

  false
}

test "the hint says to take twigs back just when the woodpile has none, and a bundle is soaked" (
  seed: u32,
) {
  set_time_limit(120s)
  for now in moments_without_twigs_too(seed) {
    hint = next_step(now)
    has_soaked = now.hearth.stack.pieces.any(piece => {
      var tried = copy now
      tried.act(:take_back(piece.column, piece.row)) catch _ { return false }
      tried.stock(:twig) > now.stock(:twig) and not would_light_alone(piece)
    })

    is_wanted = has_soaked and now.stock(:twig) == 0 and now.matches > 0
    is_said = hint.contains("back with the poker (4, then t)")
    expect is_wanted or not is_said

    // Coals can dry a bundle that a match alone wouldn't.
    if not now.hearth.has_ember() and now.hearth.lit_match is none { expect is_said == is_wanted }
  }
}

test "soaked twigs are worth taking back for live coals too, unless they've partly burned" {
  var fire = ring_with([(5, 66)], [(:twig, 12)])
  is_burned = each(false, true)
  if is_burned {
    fire.hold_match(14, 0)
    while fire.count(segment => segment.fuel < Kind.twig.fuel) == 0 { fire.tick(false, 5) }
  }

  for _ in 0..300 { fire.tick(true, 1) }
  expect fire.flame_count() == 0 and fire.stack.pieces.size == 1
  hint = next_step(night.staged(:saturday, 0, fire, Stores { twigs: 0 }))
  expect (hint == "The coals still glow. {take_back_twigs}") == not is_burned
}

test "in the rain, the last twigs on the coals are to be roofed, and then catch by themselves" {
  var now = night.staged(:saturday, hours.at(21, 35), ring_with([(5, 66)]), Stores {
    twigs: 1,
    matches: each(0, 3),
  })

  now.act(:drop(:twig, 4))
  wait(edit now, 15)
  expect next_step(now) == "Wake the coals: add a roof (2 or 3) over the twigs."
  now.act(:drop(:log, 3))
  expect catches(edit now)
}

test "in the rain, one log can't be both the fuel and its roof" {
  branches = each(0, 1)
  hint = next_step(night.staged(:saturday, hours.at(21, 35), ring_with([(5, 66)]), Stores {
    twigs: 0,
    logs: 1,
    branches,
  }))

  expect hint.ends_with(if branches == 0 { wait_out_rain } else { "roof it (3), light it (5)." })
}

test "every drawn moment's hint fits on a line" (seed: u32) {
  for now in moments_without_twigs_too(seed) { expect next_step(now).char_count() < 80 }
}

// Whether fetching matches at dawn, and then doing as the hint says, lights the next night's fire.
fn can_be_saved(now: Night) -> Bool {
  if now.day.next() is none { return false }
  var later = night.staged(now.day, hours.dawn, ring_with(), Stores {
    twigs: 1,
    logs: 0,
    branches: 0,
    matches: 0,
  }).after_errand(:matches)

  follow(edit later, next_step(later))
  catches(edit later)
}

test "no hint calls the fire out for good while a later night could light it" (seed: u32) {
  for now in muddled_moments(seed) {
    hint = next_step(now)
    if hint.contains("for good") { expect not can_be_saved(now) }
    if hint.contains("for tonight") { expect can_be_saved(now) }
  }
}
