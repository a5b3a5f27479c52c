// The wind, which turns now and then, and the one shower that falls each night.
import random { Rng }
import ./hours

pub const shower_start = hours.at(0, 15)
pub const shower_end = hours.at(1)

// Like a goal, the shower has the ticks after its start, up to and including its end.
pub fn is_raining(tick: Size) -> Bool { shower_start < tick <= shower_end }

const clouding_time = 15 * hours.ticks_per_minute

// From 0 for a clear sky to 1 during the shower.
pub fn cloud_cover(tick: Size) -> F64 {
  ticks_from_rain = max(shower_start - tick, tick - shower_end)
  (1.0 - F64(ticks_from_rain) / F64(clouding_time)).clamp(0.0, 1.0)
}

// How much the wind's speed can change in one tick.
const easing = 0.02

// `speed` is in pixels per tick, and is positive toward the right.
pub type Wind { pub readonly speed: F64 = 0.0, target: F64 = 0.0, ticks_until_turn: Size = 0 }

pub fn Wind.new() -> Wind { Wind {} }

pub fn Wind.tick(edit self, edit rng: Rng) {
  if @ticks_until_turn == 0 {
    is_to_right = if @target == 0.0 { rng.chance(0.5) } else { @target < 0.0 }
    strength = 0.5 + 0.4 * rng.float()
    @target = if is_to_right { strength } else { -strength }
    @ticks_until_turn = rng.between(25, 50) * hours.ticks_per_minute
  }

  @ticks_until_turn -= 1
  @speed += (@target - @speed).clamp(-easing, easing)
}

test "the wind blows both ways within an hour and a half, and never jumps" (seed: u64) {
  var wind = Wind.new(), rng = random.new(seed), lowest = 0.0, highest = 0.0
  for _ in 0..hours.at(21, 30) {
    before = wind.speed
    wind.tick(edit rng)
    expect (wind.speed - before).abs() < 0.021
    (lowest, highest) = (min(lowest, wind.speed), max(highest, wind.speed))
  }

  expect -0.9 <= lowest <= -0.5 and 0.5 <= highest <= 0.9
}

test is_raining {
  hours.at(0, 15)     => false
  hours.at(0, 15) + 1 => true
  hours.at(1)         => true
  hours.at(1) + 1     => false
}

test "clouds gather before the shower, and clear after it" {
  expect cloud_cover(each(0, hours.at(0), hours.at(1, 15), hours.dawn)) == 0.0
  expect cloud_cover(each(shower_start, shower_end)) == 1.0
}
