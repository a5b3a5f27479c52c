import ./hearth { bed_across, ring_with }

// What a night has in store. The defaults are what a trip starts with.
pub data Stores { twigs: Size = 16, logs: Size = 7, branches: Size = 8, matches: Size = 3 }

pub fn stores_of(night: Night) -> Stores {
  [twigs, logs, branches] = night.woodpile
  Stores { twigs, logs, branches, matches: night.matches }
}

// A night that's set up for a test, here or in another module.
pub fn staged(day: Day, tick: Size, take fire: Hearth, stores: Stores = Stores {}) -> Night {
  woodpile: Woodpile = [stores.twigs, stores.logs, stores.branches]
  Night { day, tick, hearth: fire, woodpile, matches: stores.matches, rng: random.new(1) }
}

pub fn wait(edit night: Night, ticks: Size) {
  for _ in 0..ticks { night.advance() }
}

pub fn wait_until(edit night: Night, tick: Size) {
  while night.tick < tick { night.advance() }
}

// Friday at this tick, if nobody has touched the fire.
pub fn untended_until(tick: Size) -> Night {
  var night = Night.new(1)
  wait_until(edit night, tick)
  night
}

test "the night starts with a small fire, which dies if nobody tends it" {
  var night = Night.new(1)
  expect night.hearth.flame_count() > 0
  wait_until(edit night, hours.at(23))
  expect not night.hearth.has_ember()
}

test "wood comes out of the woodpile, unless there's no room for it" {
  var night = Night.new(1)
  night.act(:drop(:log, 0))
  expect night.act(:drop(:log, 2)) fails Refusal.no_room
  expect night.act(:drop(:log, 11)) fails Refusal.no_room
  expect night.stock(:log) == 6
}

test "the camp starts with 16 bundles of twigs, 7 logs and 8 branches" {
  expect Kind.all.map(kind => Int(Night.new(1).stock(kind))) == [16, 7, 8]
}

test "the poker says why it did nothing" {
  var night = Night.new(1)
  night.act(:drop(:twig, 0))
  wait_until(edit night, 10)
  expect night.act(:nudge(0, 0, :left)) fails Refusal.wedged
  expect night.act(:nudge(0, 1, :left)) fails Refusal.nothing_to_poke
  expect night.act(:rake(0, :right)) fails Refusal.nothing_to_rake
}

test "nights differ in their wind, but not in their fire" {
  var first = Night.new(1), second = Night.new(2)
  wait_until(edit first, 300)
  wait_until(edit second, 300)
  expect first.wind.speed != second.wind.speed
  expect first.hearth.stack.pieces == second.hearth.stack.pieces
}

test "the woodpile runs out" {
  var night = Night.new(1)
  for index in 0..7 {
    night.act(:drop(:log, index % 2 * 10))
    wait(edit night, 10)
  }

  expect night.act(:drop(:log, 5)) fails Refusal.out_of_wood
}

test "there are three matches, and none is wasted on thin air or by a double press" {
  var night = Night.new(1)
  night.act(:drop(:twig, 0))
  wait_until(edit night, 10)
  expect night.act(:strike_match(0, 3)) fails Refusal.nothing_to_light
  for _ in 0..3 {
    night.act(:strike_match(0, 0))
    expect night.act(:strike_match(0, 0)) fails Refusal.match_is_lit
    wait(edit night, 25)
  }

  expect night.act(:strike_match(0, 0)) fails Refusal.out_of_matches
}

test "nothing can be done after bedtime, and time stops at dawn" (action: Action) {
  var night = Night { ..Night.new(1), tick: hours.dawn - 1 }
  expect night.act(action) fails Refusal.asleep
  wait(edit night, 3)
  expect night.is_over() and night.tick == hours.dawn
}

test "bedtime is at 2:00 am sharp" {
  var night = Night { ..Night.new(1), tick: hours.at(2) - 1 }
  night.act(:drop(:twig, 0))
  night.advance()
  expect night.act(:drop(:twig, 12)) fails Refusal.asleep
}

test "the shower soaks wood that lies in the open, but not the wood under it" {
  day = each(Day.all)
  var night = Night { ..Night.new(1), day, tick: weather.shower_start(day) - 20 }
  for _ in 0..2 {
    night.act(:drop(:twig, 0))
    wait(edit night, 3)
    night.act(:drop(:log, 0))
    wait(edit night, 3)
  }

  wait_until(edit night, weather.shower_end(day))
  expect night.hearth.stack.segment_at(0, 3)?.water == 900
  expect night.hearth.stack.segment_at(0, 1)?.water == 100
}

test "a flame counts toward the shower in its first and last ticks of rain, and not beside them" {
  day = each(Day.all)
  (edge, offset) = (each(weather.shower_start(day), weather.shower_end(day)), each(-1..=1))
  var night = Night { ..Night.new(1), day, tick: edge + offset - 1 }
  night.advance()
  expect night.hearth.flame_count() > 0
  expect (night.progress.share(:shower) > 0.0) == weather.is_raining(day, night.tick)
}

test "a wet branch on the fire drives campers to the upwind seats" {
  var night = Night.new(each(1..=4))
  night.act(:drop(:branch, 4))
  wait_until(edit night, hours.at(20, 24))
  downwind =
    night.party.campers.count(camper => F64(campers.seat_x[camper.seat]) * night.wind.speed > 0.0)
  expect downwind == 1
}

test "sleepers stay where they are, however the fire smokes" {
  var night = Night { ..Night.new(each(1..=4)), tick: hours.bedtime - 1 }
  night.act(:drop(:branch, 4))
  wait_until(edit night, hours.at(2, 24))
  expect night.party.campers == Party.new().campers
}

test "the story stops while anyone coughs or changes seats" {
  var night = Night { ..Night.new(each(1..=4)), tick: goals.Goal.story.start(:friday) }
  night.act(:drop(:branch, 4))
  var told = 0, interrupted = 0
  while night.tick < hours.at(23, 30) {
    before = night.progress.share(:story)
    night.advance()
    if night.hearth.flame_count() < 3 { continue }

    is_walking = night.party.campers.any(camper => camper.x != campers.seat_x[camper.seat])
    is_coughing = night.party.campers.any(camper => camper.coughs > 0)
    expect (night.progress.share(:story) > before) == not (is_walking or is_coughing)
    if is_walking or is_coughing { interrupted += 1 } else { told += 1 }
  }

  expect told > 0 and interrupted > 0
}

test "a flame with no coals under it is an ember at dawn" {
  var fire = ring_with()
  expect fire.drop(:twig, 6)
  fire.hold_match(6, 0)
  var night = Night { ..Night.new(1), tick: hours.dawn - 20, hearth: fire }
  wait_until(edit night, hours.dawn)
  expect night.hearth.coals.fuel() == 0 and night.progress.is_met(:ember)
}

fn Night.goals_met(self) -> List<goals.Goal> {
  goals.Goal.all.filter(goal => @progress.is_met(goal))
}

// Does it at a person's pace, and returns whether it could be done.
fn Night.attempt(edit self, action: Action) -> Bool {
  wait(edit self, 3)
  @act(action) catch _ { return false }
  true
}

// Uncovers the coals if nothing flames, and lays a bundle of twigs in the middle with a log over
// it.
fn Night.feed(edit self) {
  if @hearth.flame_count() == 0 {
    while @hearth.air.is_solid[0][7] and @attempt(:nudge(7, 0, :left)) {}
  }

  is_crowded = @hearth.stack.landing_row(6, 9) > @hearth.stack.landing_row(7, 10)
  expect @attempt(:drop(:twig, if is_crowded { 7 } else { 6 }))
  wait(edit self, 10)
  expect @attempt(:drop(:log, 5))
}

// Plays a night that has no gale, at a person's pace, and only by what the screen shows.
pub fn tend_carefully(edit night: Night, until: Size) {
  while night.tick < until {
    lead = if night.progress.is_met(night.goal()) { 10 * hours.ticks_per_minute } else { 0 }
    goal = goals.current(night.day, night.tick + lead)
    wanted = match goal {
      _ if night.progress.is_met(goal) => 0
      :kettle => 8
      :story | :shower => 3
      :marshmallows | :ember => 0
    }

    if night.hearth.flame_count() < wanted {
      night.feed()
      wait(edit night, 130)
    }

    wait(edit night, 10)
  }
}

// That way of playing runs out of wood in the gale, so Sunday has a plan of what to drop, and when.
// It lays its first logs on two bundles each, so that they leave a wide bed of coals.
const gale_plan: [(Size, Kind, Column)] = [
  (hours.at(20, 5), :twig, 4),
  (hours.at(20, 6), :twig, 7),
  (hours.at(20, 9), :log, 5),
  (hours.at(20, 11), :branch, 0),
  (hours.at(20, 14), :twig, 4),
  (hours.at(20, 16), :twig, 8),
  (hours.at(20, 16), :log, 5),
  (hours.at(20, 44), :twig, 5),
  (hours.at(21, 19), :twig, 6),
  (hours.at(21, 34), :twig, 4),
  (hours.at(21, 37), :log, 5),
  (hours.at(23, 30), :log, 6),
  (hours.at(0, 15), :branch, 4),
]

fn Night.tend_in_gale(edit self) {
  while @hearth.air.is_solid[0][7] and @attempt(:nudge(7, 0, :left)) {}
  for (tick, kind, column) in gale_plan {
    wait_until(edit self, tick)
    expect @attempt(:drop(kind, column))
  }
}

// Rakes the coals into one heap, and covers it with the nearest stub of wood, or else a wet branch.
fn Night.bank(edit self) {
  for column in 0..7 {
    if @hearth.coals.heaps[column] > 0 { @act(:rake(column, :right)) }
  }

  for column in reverse 8..15 {
    if @hearth.coals.heaps[column] > 0 { @act(:rake(column, :left)) }
  }

  stubs = @hearth.stack.pieces.filter(piece => piece.row == 0 and piece.segments[0].kind.is_solid)
  stub = stubs.min_by(piece => (piece.column - 7).abs()) else return @act(:drop(:branch, 4))
  side: Side = if stub.column < 7 { :right } else { :left }
  var column = stub.column
  while @hearth.stack.is_clear(7, 8, 0) and @attempt(:nudge(column, 0, side)) {
    column += side.step
  }
}

pub fn play_carefully(edit night: Night) {
  if night.day == :sunday { night.tend_in_gale() } else { tend_carefully(edit night, hours.at(1)) }
  wait_until(edit night, hours.at(1))
  while night.hearth.flame_count() > 0 and night.tick < hours.at(1, 50) { night.advance() }
  night.bank()
  wait_until(edit night, hours.dawn)
}

test "a careful player meets all fifteen goals" (seed: u32) {
  set_time_limit(120s)
  var night = Night.new(seed)
  for day in Day.all {
    if day != :friday { night = night.after_errand(:logs) }
    play_carefully(edit night)
    expect night.goals_met() == goals.Goal.all
  }
}

test "a player who does nothing meets no goal" {
  var night = Night.new(1)
  for day in Day.all {
    if day != :friday { night = night.after_errand(:twigs) }
    wait_until(edit night, hours.dawn)
    expect night.goals_met().is_empty()
  }
}

test "coals that are left in the open don't last until dawn" {
  var night = Night { ..Night.new(1), tick: hours.bedtime - 1, hearth: ring_with(bed_across(5, 9)) }
  is_banked = each(false, true)
  if is_banked { night.bank() }
  wait_until(edit night, hours.dawn)
  expect night.progress.is_met(:ember) == is_banked
}

fn stores_after(chosen: Errand) -> Stores {
  stores_of(Night { ..Night.new(1), tick: hours.dawn }.after_errand(chosen))
}

test stores_after {
  :twigs    => Stores { twigs: 22, logs: 7, branches: 8, matches: 3 }
  :logs     => Stores { twigs: 16, logs: 10, branches: 8, matches: 3 }
  :branches => Stores { twigs: 16, logs: 7, branches: 13, matches: 3 }
  :matches  => Stores { twigs: 16, logs: 7, branches: 8, matches: 5 }
}

test "a piece that's taken back adds one to its own kind's count, and leaves the camp as it was" {
  kind = each(Kind.all)
  before = Night.new(1)
  var night = copy before
  night.act(:drop(kind, 0))
  night.act(:take_back(kind.length - 1, ring.rows - 1))
  expect stores_of(night) == Stores {} and night.hearth == before.hearth
}

test "a match burns on where it was struck, after its wood is taken" {
  var night = staged(:friday, 0, ring_with())
  night.act(:drop(:log, 0))
  wait_until(edit night, 10)
  night.act(:strike_match(2, 0))
  night.act(:take_back(2, 0))
  expect night.hearth.lit_match is some(lit) and (lit.column, lit.row) == (2, 0)
  expect stores_of(night) == Stores { matches: 2 }
}

// All the fuel in the camp, as if each piece in the woodpile were laid in the ring.
fn Night.counted_fuel(self) -> Int {
  Kind.all.sum(kind => @stock(kind) * kind.length * kind.fuel)
    + @hearth.stack.pieces.sum(piece => piece.segments.sum(segment => segment.fuel))
    + @hearth.coals.fuel()
}

test "at no moment of a fire's life does taking wood bring fuel back" {
  var night = Night.new(1), refusals = List<Refusal>(), taken = 0
  night.act(:drop(:branch, 0))
  while night.tick < hours.at(23) {
    wait(edit night, 5)
    for piece in night.hearth.stack.pieces {
      var tried = copy night
      tried.act(:take_back(piece.column, piece.row)) catch refusal {
        refusals.push_unique(refusal)
        expect tried.hearth == night.hearth and stores_of(tried) == stores_of(night)
        continue
      }

      expect tried.counted_fuel() == night.counted_fuel()
      taken += 1
    }
  }

  expect taken > 0 and refusals == [:too_hot, :partly_burned]
}

test "a day leaves the ring as it was, flames and all, and the goals and campers start afresh" {
  var night = Night { ..Night.new(1), day: each(Day.friday, Day.saturday) }
  night.act(:drop(:branch, 4))
  wait_until(edit night, hours.at(20, 24))
  night = Night { ..night, tick: hours.dawn - 1 }
  night.advance()
  expect night.hearth.flame_count() > 0 and night.progress.is_met(:ember)
  expect night.party != Party.new()

  dusk = night.after_errand(:matches)
  expect dusk.day == night.day.next()
    and dusk.tick == 0
    and stores_of(dusk) == Stores { branches: 7, matches: 5 }
  expect dusk.hearth == night.hearth
  expect dusk.progress == Progress.new() and dusk.party == Party.new()
}

test "only Sunday's wind eats the wood, and it leaves the heat and the coals alone" {
  day = each(Day.all)
  var friday = Night.new(1), night = Night { ..Night.new(1), day }
  expect night.gale() is none
  wait_until(edit friday, 30)
  wait_until(edit night, 30)
  expect (night.hearth.stack.pieces != friday.hearth.stack.pieces) == (day == :sunday)
  expect night.hearth.escaping == friday.hearth.escaping
    and night.hearth.coals == friday.hearth.coals
}
