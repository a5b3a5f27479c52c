// The trip's three nights, and the time in each, in ticks since dusk. A second of play is ten
// ticks, and a minute by the camp's clock.

// A night is named for the day on which it begins.
pub table Day | title: Str {
  friday      | "Friday"
  saturday    | "Saturday"
  sunday      | "Sunday"
}

pub fn Day.next(self) -> Day? {
  match self {
    :friday => :saturday
    :saturday => :sunday
    :sunday => none
  }
}

pub const tick_length = 100ms
pub const ticks_per_minute = 10

const dusk_hour = 20

// The tick at which the camp's clock shows this time.
pub fn at(hour: Int, minute: Int = 0) -> Size {
  require 0 <= hour < 24 and 0 <= minute < 60

  ((hour - dusk_hour).floor_mod(24) * 60 + minute) * ticks_per_minute
}

pub const bedtime = at(2)
pub const dawn = at(6)

pub fn clock_text(tick: Size) -> Text {
  minutes = tick / ticks_per_minute
  hour = (dusk_hour + minutes / 60) % 24
  "{(hour + 11) % 12 + 1}:{(minutes % 60).zero_pad(2)} {if hour < 12 { "am" } else { "pm" }}"
}

test clock_text {
  0          => "8:00 pm"
  at(23, 59) => "11:59 pm"
  at(0, 5)   => "12:05 am"
  dawn       => "6:00 am"
}
