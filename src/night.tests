import ./hearth { ring_with }

// What a night has in store. The defaults are what a trip starts with.
pub data Stores { twigs: Size = 16, logs: Size = 7, branches: Size = 8, matches: Size = 3 }

pub fn stores_of(night: Night) -> Stores {
  [twigs, logs, branches] = night.woodpile
  Stores { twigs, logs, branches, matches: night.matches }
}

// A night that's set up for a test, here or in another module.
pub fn staged(day: Day, tick: Size, take fire: Hearth, stores: Stores = Stores {}) -> Night {
  woodpile: Woodpile = [stores.twigs, stores.logs, stores.branches]
  Night { day, tick, hearth: fire, woodpile, matches: stores.matches, rng: random.new(1) }
}

pub fn wait(edit night: Night, ticks: Size) {
  for _ in 0..ticks { night.advance() }
}

pub fn wait_until(edit night: Night, tick: Size) {
  while night.tick < tick { night.advance() }
}

// Friday at this tick, if nobody has touched the fire.
pub fn untended_until(tick: Size) -> Night {
  var night = Night.new(1)
  wait_until(edit night, tick)
  night
}

test "the night starts with a small fire, which dies if nobody tends it" {
  var night = Night.new(1)
  expect night.hearth.flame_count() > 0
  wait_until(edit night, hours.at(23))
  expect not night.hearth.has_ember()
}

test "wood comes out of the woodpile, unless there's no room for it" {
  var night = Night.new(1)
  night.act(:drop(:log, 0))
  expect night.act(:drop(:log, 2)) fails Refusal.no_room
  expect night.act(:drop(:log, 11)) fails Refusal.no_room
  expect night.stock(:log) == 6
}

test "the camp starts with 16 bundles of twigs, 7 logs and 8 branches" {
  expect Kind.all.map(kind => Int(Night.new(1).stock(kind))) == [16, 7, 8]
}

test "the poker says why it did nothing" {
  var night = Night.new(1)
  night.act(:drop(:twig, 0))
  wait_until(edit night, 10)
  expect night.act(:nudge(0, 0, :left)) fails Refusal.wedged
  expect night.act(:nudge(0, 1, :left)) fails Refusal.nothing_to_poke
  expect night.act(:rake(0, :right)) fails Refusal.nothing_to_rake
}

test "nights differ in their wind, but not in their fire" {
  var first = Night.new(1), second = Night.new(2)
  wait_until(edit first, 300)
  wait_until(edit second, 300)
  expect first.wind.speed != second.wind.speed
  expect first.hearth.stack.pieces == second.hearth.stack.pieces
}

test "the woodpile runs out" {
  var night = Night.new(1)
  for index in 0..7 {
    night.act(:drop(:log, index % 2 * 10))
    wait(edit night, 10)
  }

  expect night.act(:drop(:log, 5)) fails Refusal.out_of_wood
}

test "there are three matches, and none is wasted on thin air or by a double press" {
  var night = Night.new(1)
  night.act(:drop(:twig, 0))
  wait_until(edit night, 10)
  expect night.act(:strike_match(0, 3)) fails Refusal.nothing_to_light
  for _ in 0..3 {
    night.act(:strike_match(0, 0))
    expect night.act(:strike_match(0, 0)) fails Refusal.match_is_lit
    wait(edit night, 25)
  }

  expect night.act(:strike_match(0, 0)) fails Refusal.out_of_matches
}

test "nothing can be done after bedtime, and time stops at dawn" (action: Action) {
  var night = Night { ..Night.new(1), tick: hours.dawn - 1 }
  expect night.act(action) fails Refusal.asleep
  wait(edit night, 3)
  expect night.is_over() and night.tick == hours.dawn
}

test "bedtime is at 2:00 am sharp" {
  var night = Night { ..Night.new(1), tick: hours.at(2) - 1 }
  night.act(:drop(:twig, 0))
  night.advance()
  expect night.act(:drop(:twig, 12)) fails Refusal.asleep
}

test "the shower soaks wood that lies in the open, but not the wood under it" {
  day = each(Day.all)
  var night = Night { ..Night.new(1), day, tick: weather.shower_start(day) - 20 }
  for _ in 0..2 {
    night.act(:drop(:twig, 0))
    wait(edit night, 3)
    night.act(:drop(:log, 0))
    wait(edit night, 3)
  }

  wait_until(edit night, weather.shower_end(day))
  expect night.hearth.stack.segment_at(0, 3)?.water == 900
  expect night.hearth.stack.segment_at(0, 1)?.water == 100
}

test "a flame counts toward the shower in its first and last ticks of rain, and not beside them" {
  day = each(Day.all)
  (edge, offset) = (each(weather.shower_start(day), weather.shower_end(day)), each(-1..=1))
  var night = Night { ..Night.new(1), day, tick: edge + offset - 1 }
  night.advance()
  expect night.hearth.flame_count() > 0
  expect (night.progress.share(:shower) > 0.0) == weather.is_raining(day, night.tick)
}

test "a wet branch on the fire drives campers to the upwind seats" {
  var night = Night.new(each(1..=4))
  night.act(:drop(:branch, 4))
  wait_until(edit night, hours.at(20, 24))
  downwind =
    night.party.campers.count(camper => F64(campers.seat_x[camper.seat]) * night.wind.speed > 0.0)
  expect downwind == 1
}

test "sleepers stay where they are, however the fire smokes" {
  var night = Night { ..Night.new(each(1..=4)), tick: hours.bedtime - 1 }
  night.act(:drop(:branch, 4))
  wait_until(edit night, hours.at(2, 24))
  expect night.party.campers == Party.new().campers
}

test "the story stops while anyone coughs or changes seats" {
  var night = Night { ..Night.new(each(1..=4)), tick: goals.Goal.story.start(:friday) }
  night.act(:drop(:branch, 4))
  var told = 0, interrupted = 0
  while night.tick < hours.at(23, 30) {
    before = night.progress.share(:story)
    night.advance()
    if night.hearth.flame_count() < 3 { continue }

    is_walking = night.party.campers.any(camper => camper.x != campers.seat_x[camper.seat])
    is_coughing = night.party.campers.any(camper => camper.coughs > 0)
    expect (night.progress.share(:story) > before) == not (is_walking or is_coughing)
    if is_walking or is_coughing { interrupted += 1 } else { told += 1 }
  }

  expect told > 0 and interrupted > 0
}

test "a flame with no coals under it is an ember at dawn" {
  var fire = ring_with()
  expect fire.drop(:twig, 6)
  fire.hold_match(6, 0)
  var night = Night { ..Night.new(1), tick: hours.dawn - 20, hearth: fire }
  wait_until(edit night, hours.dawn)
  expect night.hearth.coals.fuel() == 0 and night.progress.is_met(:ember)
}

fn stores_after(chosen: Errand) -> Stores {
  stores_of(Night { ..Night.new(1), tick: hours.dawn }.after_errand(chosen))
}

test stores_after {
  :twigs    => Stores { twigs: 22, logs: 7, branches: 8, matches: 3 }
  :logs     => Stores { twigs: 16, logs: 10, branches: 8, matches: 3 }
  :branches => Stores { twigs: 16, logs: 7, branches: 13, matches: 3 }
  :matches  => Stores { twigs: 16, logs: 7, branches: 8, matches: 5 }
}

test "a piece that's taken back adds one to its own kind's count, and leaves the camp as it was" {
  kind = each(Kind.all)
  before = Night.new(1)
  var night = copy before
  night.act(:drop(kind, 0))
  night.act(:take_back(kind.length - 1, ring.rows - 1))
  expect stores_of(night) == Stores {} and night.hearth == before.hearth
}

test "a match burns on where it was struck, after its wood is taken" {
  var night = staged(:friday, 0, ring_with())
  night.act(:drop(:log, 0))
  wait_until(edit night, 10)
  night.act(:strike_match(2, 0))
  night.act(:take_back(2, 0))
  expect night.hearth.lit_match is some(lit) and (lit.column, lit.row) == (2, 0)
  expect stores_of(night) == Stores { matches: 2 }
}

// All the fuel in the camp, as if each piece in the woodpile were laid in the ring.
fn Night.counted_fuel(self) -> Int {
  Kind.all.sum(kind => @stock(kind) * kind.length * kind.fuel)
    + @hearth.stack.pieces.sum(piece => piece.segments.sum(segment => segment.fuel))
    + @hearth.coals.fuel()
}

test "at no moment of a fire's life does taking wood bring fuel back" {
  var night = Night.new(1), refusals = List<Refusal>(), taken = 0
  night.act(:drop(:branch, 0))
  while night.tick < hours.at(23) {
    wait(edit night, 5)
    for piece in night.hearth.stack.pieces {
      var tried = copy night
      tried.act(:take_back(piece.column, piece.row)) catch refusal {
        refusals.push_unique(refusal)
        expect tried.hearth == night.hearth and stores_of(tried) == stores_of(night)
        continue
      }

      expect tried.counted_fuel() == night.counted_fuel()
      taken += 1
    }
  }

  expect taken > 0 and refusals == [:too_hot, :partly_burned]
}

test "a day leaves the ring as it was, flames and all, and the goals and campers start afresh" {
  var night = Night { ..Night.new(1), day: each(Day.friday, Day.saturday) }
  night.act(:drop(:branch, 4))
  wait_until(edit night, hours.at(20, 24))
  night = Night { ..night, tick: hours.dawn - 1 }
  night.advance()
  expect night.hearth.flame_count() > 0 and night.progress.is_met(:ember)
  expect night.party != Party.new()

  dusk = night.after_errand(:matches)
  expect dusk.day == night.day.next()
    and dusk.tick == 0
    and stores_of(dusk) == Stores { branches: 7, matches: 5 }
  expect dusk.hearth == night.hearth
  expect dusk.progress == Progress.new() and dusk.party == Party.new()
}

test "only Sunday's wind eats the wood, and it leaves the heat and the coals alone" {
  day = each(Day.all)
  var friday = Night.new(1), night = Night { ..Night.new(1), day }
  expect night.gale() is none
  wait_until(edit friday, 30)
  wait_until(edit night, 30)
  expect (night.hearth.stack.pieces != friday.hearth.stack.pieces) == (day == :sunday)
  expect night.hearth.escaping == friday.hearth.escaping
    and night.hearth.coals == friday.hearth.coals
}
