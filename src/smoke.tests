import ./hearth { bed_across, ring_with }
import ./wood { Kind }

// Lays these pieces by a bed of coals, and adds up the smoke 25 pixels to the left and the right.
fn smoke_from(pieces: [(Kind, ring.Column)], wind: F64, seed: u64) -> (Int, Int) {
  var fire = ring_with(bed_across(4, 10))
  var smoke = Smoke.new(), rng = random.new(seed), left = 0, right = 0
  for (kind, column) in pieces { expect fire.drop(kind, column) }
  for tick in 0..400 {
    fire.tick(false, tick)
    smoke.tick(fire, wind, edit rng)
    left += smoke.thickness_at(-25)
    right += smoke.thickness_at(25)
  }

  (left, right)
}

test "smoke goes where the wind blows it" {
  (left, right) = smoke_from([(:branch, 4)], 0.7, 1)
  expect left == 0 and right > 0
  (turned_left, turned_right) = smoke_from([(:branch, 4)], -0.7, 1)
  expect turned_left > 0 and turned_right == 0
}

test "a wet branch smokes far more than dry logs, and bare coals don't smoke" {
  seed = each(u64(1), 2, 3)
  expect smoke_from([(:branch, 4)], 0.7, seed).1
    > 2 * smoke_from([(:log, 2), (:log, 8)], 0.7, seed).1
  expect smoke_from([], 0.7, seed) == (0, 0)
}

fn thickness_of(fume: Fume, x: F64, y: F64) -> Size {
  Smoke { puffs: [Puff { fume, x, y, lift: 0.0 }] }.thickness_at(23)
}

test "only smoke that's around someone's head bothers them" {
  expect thickness_of(:thick, 23.0, 10.0) == 100 and thickness_of(:clean, 23.0, 10.0) == 50
  expect thickness_of(:thick, 30.0, 10.0) == 0 and thickness_of(:thick, 23.0, 20.0) == 0
  expect thickness_of(:spark, 23.0, 10.0) == 0
}

test "hot, dry wood with no air gives off thick smoke" {
  var segment = Segment.new(:log)
  for tick in 0..200 {
    segment.tick(wood.Surroundings { warmth: 900, open_faces: 0 }, tick)
  }

  expect segment.water == 0 and chance_of(:thick, segment) > 0.0
}
