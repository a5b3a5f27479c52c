const blaze = Surroundings { warmth: 500, open_faces: 2 }

fn after(take segment: Segment, around: Surroundings, ticks: Size) -> Segment {
  var changed = segment
  for tick in 0..ticks { changed.tick(around, tick) }
  changed
}

fn ticks_to_catch(kind: Kind) -> Int {
  var segment = Segment.new(kind)
  for tick in 0..1000 {
    if segment.is_burning { return tick }
    segment.tick(blaze, tick)
  }

  panic("it never caught")
}

test "a twig catches in a second, a log in several and a wet branch in twenty" {
  expect ticks_to_catch(:twig) <= 10
  expect 40 <= ticks_to_catch(:log) <= 80
  expect 180 <= ticks_to_catch(:branch) <= 240
}

test "a wet branch steams at boiling point, and loses no fuel" {
  branch = after(Segment.new(:branch), blaze, 100)
  expect branch.is_steaming() and branch.heat == 100 and branch.fuel == 90
}

test "gentle warmth dries a log without lighting it" {
  log = after(Segment.new(:log), Surroundings { warmth: 150, open_faces: 4 }, 1000)
  expect log.water == 0 and not log.is_burning
}

test "wood with no air only smolders" {
  segment = after(Segment.new(each(Kind.all)), Surroundings { warmth: 900, open_faces: 0 }, 1000)
  expect segment.is_smoldering() and segment.fuel == segment.kind.fuel
}

test "a flame goes out when it loses its air or its warmth" {
  log = after(Segment.new(:log), blaze, 100)
  expect log.is_burning
  expect not after(log, Surroundings { ..blaze, open_faces: 0 }, 1).is_burning
  expect not after(log, Surroundings { ..blaze, warmth: 0 }, 30).is_burning
}

test "each kind catches at its own heat, and its flame survives 30 degrees below that" {
  (kind, catches_at) = each((Kind.twig, 150), (Kind.log, 270), (Kind.branch, 240))
  held_at = Surroundings { warmth: catches_at - night_air, open_faces: 1 }
  too_cool = Surroundings { ..held_at, warmth: held_at.warmth - 1 }
  expect not after(Segment.new(kind), too_cool, 2000).is_burning

  lit = after(Segment.new(kind), held_at, 2000)
  expect lit.is_burning
  expect after(lit, Surroundings { ..held_at, warmth: held_at.warmth - 30 }, 100).is_burning
  expect not after(lit, Surroundings { ..held_at, warmth: held_at.warmth - 31 }, 100).is_burning
}

test "more air burns hotter and faster" {
  cramped = after(Segment.new(:log), Surroundings { ..blaze, open_faces: 1 }, 300)
  airy = after(Segment.new(:log), Surroundings { ..blaze, open_faces: 3 }, 300)
  expect airy.flame(3) > cramped.flame(1) and airy.fuel < cramped.fuel
}

test "each further open face, up to three, makes a flame hotter and hungrier" {
  faces = each(1, 2)
  log = after(Segment.new(:log), blaze, 100)
  cramped = after(log, Surroundings { ..blaze, open_faces: faces }, 210)
  airy = after(log, Surroundings { ..blaze, open_faces: faces + 1 }, 210)
  expect airy.flame(faces + 1) > cramped.flame(faces) and airy.fuel < cramped.fuel
}

test "rain soaks cold wood and puts out a weak flame, but not a strong one" {
  rain = Surroundings { warmth: 0, open_faces: 1, is_rained_on: true }
  expect after(Segment.new(:twig), rain, 50).water == 106

  log = after(Segment.new(:log), blaze, 100)
  expect not after(log, Surroundings { ..rain, warmth: 350 }, 100).is_burning
  expect after(log, Surroundings { ..rain, warmth: 500 }, 100).is_burning
}

test "an exposed flame uses fuel exactly twice as fast, for no more heat" (start: u16) {
  sheltered = Surroundings { ..blaze, open_faces: each(1..=4) }
  lit = after(Segment.new(:log), blaze, 100)
  var calm = copy lit, blown = copy lit
  for tick in Int(start)..Int(start) + 210 {
    calm.tick(sheltered, tick)
    blown.tick(Surroundings { ..sheltered, is_exposed: true }, tick)
    expect blown.heat == calm.heat
    expect blown.flame(sheltered.open_faces) == calm.flame(sheltered.open_faces)
  }

  expect calm.fuel < lit.fuel and lit.fuel - blown.fuel == 2 * (lit.fuel - calm.fuel)
}
