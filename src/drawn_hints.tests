// Checks what the hints promise against the real fire, on the rings that random moves leave.
import random
import ./advice { next_step }
import ./hearth { Hearth, ring_with }
import ./hours
import ./night { Night, Stores, wait }
import ./remedy { catches, follow }
import ./ring
import ./stack
import ./weather
import ./wood { Kind, Segment }

// --- Drawing the rings ---

// No coals, a few, one or two heaps, or a thin bed.
fn drawn_coals(edit rng: random.Rng) -> Hearth {
  (heaps, most) = [(0, 0), (0, 0), (1, 15), (1, 70), (2, 40), (5, 12)][rng.below(6)]
  ring_with(List.filled_by(heaps, _ => (rng.between(3, 11), rng.between(1, most))))
}

// A log or a branch beside a heap, which has dried its end and may have gone cold since.
fn dried_wood(edit rng: random.Rng) -> Hearth {
  var fire = ring_with([(5, rng.between(15, 30))])
  expect fire.drop([Kind.log, :log, :branch][rng.below(3)], 6)
  for tick in 0..rng.between(50, 450) { fire.tick(false, tick) }
  fire
}

fn drawn_action(edit rng: random.Rng, fire: Hearth) -> night.Action {
  kind = [Kind.twig, :twig, :log, :log, :branch][rng.below(5)]
  drop: night.Action = :drop(kind, rng.between(0, ring.columns - kind.length))
  piece = rng.choice(fire.stack.pieces) else return drop
  side = ring.Side.all[rng.below(2)]
  match rng.below(10) {
    0 => :strike_match(piece.column, piece.row)
    1 => :take_back(piece.column, piece.row)
    2 => :rake(rng.between(3, 11), side)
    3 | 4 => :nudge(piece.column, piece.row, side)
    else => drop
  }
}

// The moments after each move of a player who acts at random, with little in the stores. Most are
// in or near a shower, and in some the wood is still falling.
fn muddled_moments(seed: Int) -> List<Night> {
  var rng = random.new(seed), moments = List<Night>()
  for _ in 0..4 {
    day = [hours.Day.friday, :saturday, :saturday, :sunday][rng.below(4)]
    tick = weather.shower_start(day) + rng.between(-500, 550)
    stores = Stores {
      twigs: rng.below(4),
      logs: rng.below(4),
      branches: rng.below(3),
      matches: rng.below(4),
    }

    fire = if rng.chance(0.2) { dried_wood(edit rng) } else { drawn_coals(edit rng) }
    var now = night.staged(day, tick, fire, stores)
    for _ in 0..8 {
      now.act(drawn_action(edit rng, now.hearth)) catch _ {}
      wait(edit now, [0, 1, 3, 7, 15, 45][rng.below(6)])
      moments.push(now)
    }
  }

  moments
}

// The same moments, each with its own stores and then with no twigs and a match.
fn moments_without_twigs_too(seed: Int) -> List<Night> {
  muddled_moments(seed).flat_map(now => {
    stores = Stores { twigs: 0, logs: now.stock(:log), branches: now.stock(:branch), matches: 1 }
    [now, night.staged(now.day, now.tick, now.hearth, stores)]
  })
}

// --- Dropping twigs on coals ---

// Whether twigs that are dropped over this column can catch. The rain is left out, since what it
// does to them depends on how soon they get their roof.
fn twigs_catch_over(now: Night, column: Int) -> Bool {
  dry_day: hours.Day = if now.tick < hours.at(23) { :friday } else { :saturday }
  for start in max(column - 2, 0)..=min(column, ring.columns - 3) {
    var tried = night.staged(dry_day, now.tick, now.hearth)
    for _ in 0..ring.rows {
      if not tried.hearth.stack.is_clear(start, start + 3, ring.rows - 1) { tried.advance() }
    }

    tried.act(:drop(:twig, start)) catch _ { continue }
    if catches(edit tried) { return true }
  }

  false
}

fn raked_to(now: Night, heap: Int) -> Night {
  var raked = copy now
  for column in 0..heap {
    raked.act(:rake(column, :right)) catch _ {}
  }

  for column in reverse heap + 1..ring.columns {
    raked.act(:rake(column, :left)) catch _ {}
  }

  raked
}

fn uncovered(now: Night) -> Night {
  night.staged(now.day, now.tick, Hearth.new(now.hearth.coals))
}

test "a hint to drop twigs on coals says to uncover them, if that's what it takes" (seed: u32) {
  set_time_limit(120s)
  for moment in muddled_moments(seed) {
    now = night.staged(moment.day, moment.tick, moment.hearth)
    hint = next_step(now)
    if not hint.starts_with("Wake the coals") or hint.contains("uncover") { continue }

    glows = List.filled_by(ring.columns, column => {
      now.hearth.coals.glow(now.hearth.stack.air(), column, false)
    })

    heaps = List.filled_by(ring.columns, column => column).filter(column => glows[column] > 0)
    if hint.contains("heap") {
      for heap in heaps {
        raked = raked_to(now, heap)
        expect twigs_catch_over(raked, heap) or not twigs_catch_over(uncovered(raked), heap)
      }
    } else {
      brightest = heaps.filter(heap => glows[heap] == glows.max())
      expect brightest.any(heap => twigs_catch_over(now, heap))
        or not brightest.any(heap => twigs_catch_over(uncovered(now), heap))
    }
  }
}

// --- Striking a match ---

// Whether some segment that passes the test flames, by the time that a match on it has burned out.
fn one_match_lights(now: Night, is_meant: fn(Segment) -> Bool) -> Bool {
  for piece in now.hearth.stack.pieces {
    for at, segment in piece.segments {
      if not is_meant(segment) { continue }
      var tried = copy now
      tried.act(:strike_match(piece.column + at, piece.row))
      while tried.hearth.lit_match is not none { tried.advance() }
      if tried.hearth.flame_count() > 0 { return true }
    }
  }

  false
}

fn landed(now: Night) -> Night {
  var later = copy now
  loop {
    rows = later.hearth.stack.pieces.map(piece => piece.row)
    var next = copy later
    next.advance()
    if next.hearth.stack.pieces.map(piece => piece.row) == rows { return later }
    later = next
  }
}

fn gives_up(hint: Str) -> Bool {
  hint.contains("There's nothing") and hint.ends_with("light.")
}

test "when a hint says just to strike a match, one match lights the wood that it names" (
  seed: u32,
) {
  set_time_limit(120s)
  for now in moments_without_twigs_too(seed) {
    hint = next_step(now)
    if not hint.contains("(5)") or hint.count("(") > 1 { continue }

    expect one_match_lights(if hint.contains("once") { landed(now) } else { now }, segment => {
      if hint.contains("is dry") {
        segment.water <= Kind.twig.water
      } else {
        segment.kind.title.words().any(word => hint.contains(word))
      }
    })
  }
}

test "the hint gives up on the wood in the ring only if no match would light it" (seed: u32) {
  set_time_limit(120s)
  for now in moments_without_twigs_too(seed) {
    if gives_up(next_step(now)) { expect not one_match_lights(now, _ => true) }
  }
}

// --- Asking for a roof ---

fn has_roofed_wood(fire: Hearth) -> Bool {
  around = fire.stack.air()
  fire.stack.pieces.any(piece => any column in piece.column..piece.end() {
    not around.is_under_sky(column, piece.row)
  })
}

// Whether one match lights twigs or dried wood, once a log has been dropped over them.
fn roof_and_match_light(now: Night) -> Bool {
  for start in 0..ring.columns by Kind.log.length {
    var roofed = night.staged(now.day, now.tick, now.hearth)
    roofed.act(:drop(:log, start)) catch _ { continue }
    is_lit = one_match_lights(roofed, segment => {
      segment.kind == :twig or segment.water < Kind.log.water
    })

    if is_lit { return true }
  }

  false
}

test "under clouds, a hint asks for a match only with a roof, and for a roof if that would do" (
  seed: u32,
) {
  set_time_limit(120s)
  for now in moments_without_twigs_too(seed) {
    if weather.cloud_cover(now.day, now.tick) == 0.0 { continue }
    hint = next_step(now)
    can_roof = now.stock(:log) + now.stock(:branch) > 0
    asks_for_roof = ["a roof (", "roof it (", "roof them ("].any(words => hint.contains(words))
    if hint.contains("(5)") and not asks_for_roof and now.tick < weather.shower_end(now.day) {
      expect not hint.contains("(1)") and not hint.contains("beside them")
      expect has_roofed_wood(now.hearth)
    }

    if gives_up(hint) and can_roof { expect not roof_and_match_light(now) }
  }
}

test "a roof is asked for if it would brighten a few coals enough for a match to light a log" {
  var fire = ring_with([(5, 25)], [(:log, 6)])
  for tick in 0..190 { fire.tick(false, tick) }
  var now = night.staged(:saturday, hours.at(21, 45), fire, Stores { twigs: 0 })
  for _ in 0..20 {
    now.advance()
    expect next_step(now).contains("Add a roof (2 or 3)") == roof_and_match_light(now)
  }
}

// --- Taking twigs back ---

// Whether one match would light this bundle, if it lay by itself in dry weather.
fn would_light_alone(bundle: stack.Piece) -> Bool {
  for segment in bundle.segments {
    var struck = segment
    for tick in 0..25 {
      struck.tick(wood.Surroundings { warmth: 400, open_faces: 3 }, tick)
    }

    if struck.is_burning { return true }
  }

  false
}

test "the hint says to take twigs back just when the woodpile has none, and a bundle is soaked" (
  seed: u32,
) {
  set_time_limit(120s)
  for now in moments_without_twigs_too(seed) {
    hint = next_step(now)
    has_soaked = now.hearth.stack.pieces.any(piece => {
      var tried = copy now
      tried.act(:take_back(piece.column, piece.row)) catch _ { return false }
      tried.stock(:twig) > now.stock(:twig) and not would_light_alone(piece)
    })

    is_wanted = has_soaked and now.stock(:twig) == 0 and now.matches > 0
    is_said = hint.contains("back with the poker (4, then t)")
    expect is_wanted or not is_said

    // Coals can dry a bundle that a match alone wouldn't.
    if not now.hearth.has_ember() and now.hearth.lit_match is none { expect is_said == is_wanted }
  }
}

// --- Every hint ---

// Whether fetching matches at dawn, and then doing as the hint says, lights the next night's fire.
fn can_be_saved(now: Night) -> Bool {
  if now.day.next() is none { return false }
  var later = night.staged(now.day, hours.dawn, ring_with(), Stores {
    twigs: 1,
    logs: 0,
    branches: 0,
    matches: 0,
  }).after_errand(:matches)

  follow(edit later, next_step(later))
  catches(edit later)
}

test "no hint calls the fire out for good while a later night could light it" (seed: u32) {
  for now in muddled_moments(seed) {
    hint = next_step(now)
    if hint.contains("for good") { expect not can_be_saved(now) }
    if hint.contains("for tonight") { expect can_be_saved(now) }
  }
}

test "every drawn moment's hint fits on a line" (seed: u32) {
  for now in moments_without_twigs_too(seed) { expect next_step(now).char_count() < 80 }
}
