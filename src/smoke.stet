// The smoke and sparks that drift from the fire. Places are in the scene's pixels.
import random { Rng }
import ./hearth { Hearth }
import ./ring
import ./wood { Segment }

// `lift` is in pixels per tick, and `drift` is how much of the wind's speed it picks up. The cool
// smoke from wet or smothered wood stays low, where the campers' faces are.
pub table Fume | life: Int | lift: F64 | drift: F64 | sting: F64 {
  clean        | 70        | 0.26      | 1.0        | 0.5
  thick        | 80        | 0.15      | 1.0        | 1.0
  spark        | 22        | 0.9       | 0.5        | 0.0
}

pub data Puff { fume: Fume, x: F64, y: F64, lift: F64, age: Size = 0 }

// From 1 when it's new to 0 when it's gone.
pub fn Puff.freshness(self) -> F64 { 1.0 - F64(@age) / F64(@fume.life) }

pub type Smoke { pub readonly puffs: List<Puff> = [] }

pub fn Smoke.new() -> Smoke { Smoke {} }

// The chance in each tick that this segment gives off this fume.
fn chance_of(fume: Fume, segment: Segment) -> F64 {
  match fume {
    :clean => if segment.is_burning { 0.06 } else { 0.0 }
    :thick => if segment.is_steaming() {
      0.14
    } else if segment.is_smoldering() {
      0.08
    } else {
      0.0
    }
    :spark => if segment.is_burning { 0.015 } else { 0.0 }
  }
}

const sparks_per_crumble = 4

pub fn Smoke.tick(edit self, fire: Hearth, wind: F64, edit rng: Rng) {
  for edit puff in @puffs {
    puff.x += wind * puff.fume.drift + 0.6 * (rng.float() - 0.5)
    puff.y += puff.lift
    puff.age += 1
  }

  @puffs.retain(puff => puff.age < puff.fume.life)

  for piece in fire.stack.pieces {
    for at, segment in piece.segments {
      for fume in Fume.all {
        if rng.chance(chance_of(fume, segment)) {
          @release(fume, piece.column + at, piece.row, edit rng)
        }
      }
    }
  }

  for (column, row) in fire.crumbled {
    for _ in 0..sparks_per_crumble { @release(:spark, column, row, edit rng) }
  }
}

fn Smoke.release(edit self, fume: Fume, column: Int, row: Int, edit rng: Rng) {
  x = F64(ring.x_of(column)) + 2.0 * rng.float()
  @puffs.push(Puff { fume, x, y: F64(2 * row + 2), lift: fume.lift * (0.4 + 1.2 * rng.float()) })
}

// How thick the smoke is around the head of someone who sits here.
pub fn Smoke.thickness_at(self, x: Int) -> Size {
  var total = 0.0
  for puff in @puffs {
    if (puff.x - F64(x)).abs() < 4.0 and puff.y < 15.0 {
      total += puff.fume.sting * puff.freshness()
    }
  }

  (100.0 * total).to_int() else panic("a sum of fractions is finite")
}
