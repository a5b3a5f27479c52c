// The wind, which turns now and then, Sunday's gale, and the one shower that falls each night.
import random { Rng }
import ./hours { Day }
import ./ring { Side }

pub fn has_gale(day: Day) -> Bool { day == :sunday }

pub table shower_start(day: Day) -> Size {
  :friday or :sunday => hours.at(0, 15)
  :saturday          => hours.at(21, 30)
}

pub fn shower_end(day: Day) -> Size { shower_start(day) + 45 * hours.ticks_per_minute }

// Like a goal, the shower has the ticks after its start, up to and including its end.
pub fn is_raining(day: Day, tick: Size) -> Bool { shower_start(day) < tick <= shower_end(day) }

const clouding_time = 15 * hours.ticks_per_minute

// From 0 for a clear sky to 1 during the shower.
pub fn cloud_cover(day: Day, tick: Size) -> F64 {
  ticks_from_rain = max(shower_start(day) - tick, tick - shower_end(day))
  (1.0 - F64(ticks_from_rain) / F64(clouding_time)).clamp(0.0, 1.0)
}

// How much the wind's speed can change in one tick.
const easing = 0.02

// `speed` is in pixels per tick, and is positive toward the right.
pub type Wind { pub readonly speed: F64 = 0.0, target: F64 = 0.0, ticks_until_turn: Size = 0 }

pub fn Wind.new() -> Wind { Wind {} }

// The side that it blows toward, which is none in still air.
pub fn Wind.direction(self) -> Side? {
  if @speed > 0.0 { :right } else if @speed < 0.0 { :left } else { none }
}

pub fn Wind.tick(edit self, edit rng: Rng) {
  if @ticks_until_turn == 0 {
    is_to_right = if @target == 0.0 { rng.chance(0.5) } else { @target < 0.0 }
    strength = 0.5 + 0.4 * rng.float()
    @target = if is_to_right { strength } else { -strength }
    @ticks_until_turn = rng.between(25, 50) * hours.ticks_per_minute
  }

  @ticks_until_turn -= 1
  @speed += (@target - @speed).clamp(-easing, easing)
}

test "the wind blows both ways within an hour and a half, and never jumps" (seed: u64) {
  var wind = Wind.new(), rng = random.new(seed), lowest = 0.0, highest = 0.0
  for _ in 0..hours.at(21, 30) {
    before = wind.speed
    wind.tick(edit rng)
    expect (wind.speed - before).abs() < 0.021
    (lowest, highest) = (min(lowest, wind.speed), max(highest, wind.speed))
  }

  expect -0.9 <= lowest <= -0.5 and 0.5 <= highest <= 0.9
}

test is_raining {
  :friday, hours.at(0, 15)        => false
  :friday, hours.at(0, 15) + 1    => true
  :friday, hours.at(1)            => true
  :friday, hours.at(1) + 1        => false
  :saturday, hours.at(21, 30)     => false
  :saturday, hours.at(21, 30) + 1 => true
  :saturday, hours.at(22, 15)     => true
  :saturday, hours.at(22, 15) + 1 => false
  :saturday, hours.at(0, 30)      => false
  :sunday, hours.at(22)           => false
  :sunday, hours.at(0, 30)        => true
}

test "clouds gather before the shower, and clear after it" {
  day = each(Day.friday, Day.sunday)
  expect cloud_cover(day, each(0, hours.at(0), hours.at(1, 15), hours.dawn)) == 0.0
  expect cloud_cover(day, each(shower_start(day), shower_end(day))) == 1.0
}

test "on Saturday, clouds gather from 9:15 pm" {
  expect cloud_cover(:saturday, each(hours.at(21, 15), hours.at(22, 30), hours.at(0, 30))) == 0.0
  expect cloud_cover(:saturday, hours.at(21, 15) + 1) > 0.0
  expect cloud_cover(:saturday, hours.at(21, 30)) == 1.0
}
