import ./hearth { ring_with }
import ./wood { Kind }

type Heaps = List<(Column, u8)> where it.size <= 5
type Pieces = List<(Kind, Column)> where it.size <= 8

// A fire without flames, whose wood is still falling, and may have a match on it.
fn unlit_fire(heaps: Heaps, pieces: Pieces, struck: (Column, Row)?) -> Hearth {
  var fire = ring_with(heaps.map(((column, heap)) => (column, Size(heap))))
  for (kind, column) in pieces {
    fire.tick(false, 1)
    _ = fire.drop(kind, column)
  }

  if struck is some((column, row)) { fire.hold_match(column, row) }
  fire
}

test "until the first flame, a trial goes just as the real fire does" (
  heaps: Heaps,
  pieces: Pieces,
  struck: (Column, Row)?,
  start: u16,
) {
  var real = unlit_fire(heaps, pieces, struck), trial = Trial { fire: real, tick: start }
  while real.flame_count() == 0 and trial.tick < Int(start) + kindling_ticks {
    trial.advance((now, _) => warmth_without_flames(now, false))
    real.tick(false, trial.tick)
    expect trial.fire.stack == real.stack and trial.fire.coals == real.coals
    expect trial.fire.air == real.air and trial.fire.lit_match == real.lit_match
  }
}

test "a trial of twigs finds a flame exactly if the real fire gets one" (
  heaps: Heaps,
  pieces: Pieces,
  struck: (Column, Row)?,
  place: Column,
  start: u16,
) {
  var real = unlit_fire(heaps, pieces, struck), is_dropped = false
  if real.flame_count() > 0 { return }
  is_promised = kindling_columns(real, [place], start).has(true)
  for later in 1..=kindling_ticks {
    is_dropped = is_dropped or real.drop(:twig, place)
    real.tick(false, Int(start) + later)
    if real.flame_count() > 0 { break }
  }

  expect is_promised == (real.flame_count() > 0)
}
