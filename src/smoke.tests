import ./coals { Coals }
import ./wood { Kind }

// Lays these pieces by a bed of coals, and adds up the smoke 25 pixels to the left and the right.
fn smoke_from(pieces: [(Kind, ring.Column)], wind: F64, seed: u64) -> (Int, Int) {
  var bed = Coals.new()
  for column in 4..=10 { bed.add(column, 60) }
  var fire = Hearth.new(bed), smoke = Smoke.new(), rng = random.new(seed), left = 0, right = 0
  for (kind, column) in pieces { expect fire.drop(kind, column) }
  for tick in 0..400 {
    fire.tick(false, tick)
    smoke.tick(fire, wind, edit rng)
    left += smoke.thickness_at(-25)
    right += smoke.thickness_at(25)
  }

  (left, right)
}

test "smoke goes where the wind blows it" {
  (left, right) = smoke_from([(:branch, 4)], 0.7, 1)
  expect left == 0 and right > 0
  (turned_left, turned_right) = smoke_from([(:branch, 4)], -0.7, 1)
  expect turned_left > 0 and turned_right == 0
}

test "a wet branch smokes far more than dry logs, and bare coals don't smoke" {
  seed = each(u64(1), 2, 3)
  expect smoke_from([(:branch, 4)], 0.7, seed).1
    > 2 * smoke_from([(:log, 2), (:log, 8)], 0.7, seed).1
  expect smoke_from([], 0.7, seed) == (0, 0)
}
