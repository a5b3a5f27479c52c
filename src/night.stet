// One night at the camp, from dusk to dawn, and all that the player can do in it.
import random { Rng }
import ./campers { Party }
import ./coals { Coals }
import ./errand { Errand }
import ./goals { Conditions, Goal, Progress }
import ./hearth { Hearth }
import ./hours { Day }
import ./ring { Column, Reach, Row, Side }
import ./smoke { Smoke }
import ./stack { Piece }
import ./weather { Wind }
import ./wood { Kind }

// How many pieces of each kind are left, in the order of `Kind`.
type Woodpile = [Size; 3]

// There are too few logs to last the trip, so some wet branches have to be dried.
const full_woodpile: Woodpile = [16, 7, 8]
const full_matchbox = 3

pub type Action =
  | drop(Kind, Column)
  | nudge(Column, Row, Side)
  | rake(Column, Side)
  | take_back(Column, Reach)
  | strike_match(Column, Row)

pub type Refusal =
  | asleep
  | out_of_wood
  | no_room
  | nothing_to_poke
  | wedged
  | nothing_to_rake
  | too_hot
  | partly_burned
  | only_coals
  | match_is_lit
  | out_of_matches
  | nothing_to_light

pub type Night {
  pub readonly day: Day = :friday,
  pub readonly tick: Size = 0,
  pub readonly hearth: Hearth,
  pub readonly woodpile: Woodpile = full_woodpile,
  pub readonly matches: Size = full_matchbox,
  pub readonly wind: Wind = Wind.new(),
  pub readonly smoke: Smoke = Smoke.new(),
  pub readonly party: Party = Party.new(),
  pub readonly progress: Progress = Progress.new(),
  rng: Rng,
}
  // Fuel never comes back.
  claim every method { @fuel() <= (old self).fuel() }
  // A goal that's met stays met.
  claim every method { goals.keeps_met_goals(old @progress, @progress) }
  // The stores only grow between nights, or by a piece that the player takes back.
  claim every method { @day == old @day and @matches <= old @matches }
  claim every method except [act] { @has_gained_no_stores(old self) }

pub spec fn Night.has_gained_no_stores(self, before: Night) -> Bool {
  @matches <= before.matches
    and every kind: Kind { @woodpile[Int(kind)] <= before.woodpile[Int(kind)] }
}

// All the fuel in the camp: in the woodpile, in the stack and in the coals.
pub spec fn Night.fuel(self) -> Int {
  fuel_of(:twig, @woodpile)
    + fuel_of(:log, @woodpile)
    + fuel_of(:branch, @woodpile)
    + @hearth.fuel()
}

spec fn fuel_of(kind: Kind, woodpile: Woodpile) -> Int {
  woodpile[Int(kind)] * kind.length * kind.fuel
}

// The first night of a trip. The seed decides the wind and the smoke.
pub fn Night.new(seed: Int) -> Night {
  claim result.day == :friday
  claim result.tick == 0 and every goal: Goal { result.progress.earned(goal) == 0 }

  Night { hearth: small_fire(), rng: random.new(seed) }
}

// Someone lit this before dusk: a log on two bundles of twigs, over a few coals.
fn small_fire() -> Hearth {
  var bed = Coals.new()
  for column in 5..=9 { bed.add(column, 45) }

  var fire = Hearth.new(bed)
  for (kind, column) in [(Kind.twig, 4), (:twig, 8), (:log, 5)] {
    if not fire.drop(kind, column) { panic("the last piece should have left the top row") }
    for tick in 0..20 { fire.tick(false, tick) }
  }

  // By now the log has just caught.
  for tick in 0..60 { fire.tick(false, tick) }
  fire
}

// Whether this is the dusk after `dawn`, with the same ring, and with just this errand's load added
// to the stores. The loads are written out again, so that a slip in errand.stet can't change them
// too.
pub spec fn Night.follows(self, dawn: Night, chosen: Errand) -> Bool {
  Int(@day) == Int(dawn.day) + 1
    and @tick == 0
    and identical(@hearth, dawn.hearth)
    and @stock(:twig) == dawn.stock(:twig) + (if chosen == :twigs { 6 } else { 0 })
    and @stock(:log) == dawn.stock(:log) + (if chosen == :logs { 3 } else { 0 })
    and @stock(:branch) == dawn.stock(:branch) + (if chosen == :branches { 5 } else { 0 })
    and @matches == dawn.matches + (if chosen == :matches { 2 } else { 0 })
    and every goal: Goal { @progress.earned(goal) == 0 }
}

// The next dusk, after a day that's spent on this errand.
pub fn Night.after_errand(self, chosen: Errand) -> Night {
  require @is_over() and @day != :sunday
  claim result.follows(self, chosen)

  var woodpile = @woodpile, matches = @matches
  if chosen.kind is some(kind) {
    woodpile[Int(kind)] += chosen.load
  } else {
    matches += chosen.load
  }

  day = @day.next() else panic("only Sunday has no next day")
  Night { day, hearth: @hearth, woodpile, matches, rng: @rng }
}

pub fn Night.stock(self, kind: Kind) -> Size { @woodpile[Int(kind)] }

// The first of these kinds that hasn't run out.
pub fn Night.first_in_stock(self, kinds: [Kind]) -> Kind? {
  kinds.first_where(kind => @stock(kind) > 0)
}

pub fn Night.goal(self) -> Goal { goals.current(@day, @tick) }

// The side that the gale blows toward. It's none on other nights, and in still air.
pub fn Night.gale(self) -> Side? {
  if weather.has_gale(@day) { @wind.direction() } else { none }
}

pub fn Night.is_asleep(self) -> Bool { @tick >= hours.bedtime }

pub fn Night.is_over(self) -> Bool { @tick >= hours.dawn }

spec fn Night.allows(self, action: Action) -> Bool {
  pieces = @hearth.stack.pieces
  @tick < hours.bedtime and match action {
    :drop(kind, column) =>
      @woodpile[Int(kind)] > 0 and stack.has_room_for(pieces, kind, column, ring.rows - 1)
    :nudge(column, row, side) => stack.can_slide(pieces, column, row, side)
    :rake(column, side) =>
      @hearth.coals.heaps[column] > 0 and 0 <= column + side.step < ring.columns
    :take_back(column, row) => any kind: Kind { stack.can_take_back(pieces, column, row, kind) }
    :strike_match(column, row) =>
      @hearth.lit_match is none and @matches > 0 and stack.has_wood_at(pieces, column, row)
  }
}

// All that an action does to the wood in the ring. None of them lights, dries or mends it.
spec fn has_handled(before: [Piece], after: [Piece], action: Action) -> Bool {
  match action {
    :drop(kind, column) => stack.has_added(before, after, kind, column, ring.rows - 1)
    :nudge(column, row, side) => stack.has_slid(before, after, column, row, side)
    :take_back(column, row) => stack.has_taken_back(before, after, column, row)
    :rake(_, _) | :strike_match(_, _) => after == before
  }
}

// How many pieces of this kind an action adds to the woodpile.
spec fn stock_change(before: [Piece], action: Action, kind: Kind) -> Int {
  match action {
    :drop(dropped, _) if dropped == kind => -1
    :take_back(column, row) if stack.can_take_back(before, column, row, kind) => 1
    else => 0
  }
}

// How many coals this column has after an action. Only a rake moves any: one whole heap, by one
// column.
spec fn heap_after(before: Coals, action: Action, column: Int) -> Int {
  heap = before.heaps.get(column) else 0
  :rake(from, side) = action else return heap
  if column == from {
    0
  } else if column == from + side.step {
    heap + before.heaps[from]
  } else {
    heap
  }
}

// Fails with a Refusal if it can't be done.
pub fn Night.act(edit self, action: Action) {
  // The player only moves fuel around. None is lost, even when an action is refused.
  claim @fuel() == (old self).fuel()

  // An action is refused only for a reason, and then it changes nothing.
  claim succeeds == (old self).allows(action)
  claim if fails { identical(self, old self) }
  claim if succeeds {
    has_handled((old @hearth).stack.pieces, @hearth.stack.pieces, action)
      and (every column, heap in @hearth.coals.heaps {
        heap == heap_after((old @hearth).coals, action, column)
      })
      and every kind: Kind {
        change = stock_change((old @hearth).stack.pieces, action, kind)
        @woodpile[Int(kind)] == (old @woodpile)[Int(kind)] + change
      }
  }

  claim identical(self, Night {
    ..old self,
    hearth: @hearth,
    woodpile: @woodpile,
    matches: @matches,
  })

  claim if succeeds and action is :strike_match(column, row) {
    @matches == old @matches - 1
      and @hearth.lit_match is some(lit)
      and (lit.column, lit.row) == (column, row)
  } else {
    @matches == old @matches and @hearth.lit_match == (old @hearth).lit_match
  }

  if @is_asleep() { fail Refusal.asleep }
  match action {
    :drop(kind, column) => {
      if @stock(kind) == 0 { fail Refusal.out_of_wood }
      if not @hearth.drop(kind, column) { fail Refusal.no_room }
      @woodpile[Int(kind)] -= 1
    }
    :nudge(column, row, side) => match @hearth.nudge(column, row, side) {
      :moved => {}
      :missed => fail Refusal.nothing_to_poke
      :blocked => fail Refusal.wedged
    }
    :rake(column, side) => if not @hearth.rake(column, side) { fail Refusal.nothing_to_rake }
    :take_back(_, row) if row == ring.in_coals => fail Refusal.only_coals
    :take_back(column, row) => match @hearth.take_back(column, row) {
      :taken(kind) => @woodpile[Int(kind)] += 1
      :missed => fail Refusal.nothing_to_poke
      :burning => fail Refusal.too_hot
      :partly_burned => fail Refusal.partly_burned
    }
    :strike_match(column, row) => {
      if @hearth.lit_match is not none { fail Refusal.match_is_lit }
      if @matches == 0 { fail Refusal.out_of_matches }
      if @hearth.stack.segment_at(column, row) is none { fail Refusal.nothing_to_light }
      @hearth.hold_match(column, row)
      @matches -= 1
    }
  }
}

// What each goal takes, in terms of the camp itself. The numbers are written out again here, so
// that a slip in goals.stet or in `conditions` can't change this too.
spec fn Night.serves(self, goal: Goal) -> Bool {
  flames = @hearth.stack.pieces.sum(piece => piece.segments.count(segment => segment.is_burning))
  match goal {
    :kettle => @hearth.escaping[6..9].sum() >= 300
    :marshmallows => flames <= 4 and @hearth.open_glow() >= 1200
    :story => flames >= 3 and every camper in @party.campers {
      camper.x == campers.seat_x[camper.seat] and camper.coughs == 0
    }
    :shower => flames > 0
    :ember => @tick == hours.dawn and (flames > 0 or @hearth.coals.heaps.sum() > 0)
  }
}

// Runs one tick. Time stops at dawn.
pub fn Night.advance(edit self) {
  claim if old @tick < hours.dawn { Hearth.tick.calls.size == 1 and Party.tick.calls.size == 1 }
  claim if old @tick < hours.dawn {
    @tick == old @tick + 1
      and hearth.has_ticked(old @hearth, @hearth)
      and hearth.coals_are_fed(old @hearth, @hearth)
      and hearth.loose_pieces_fell((old @hearth).stack.pieces, @hearth.stack.pieces)
  } else {
    identical(self, old self)
  }

  // Only the player changes the stores.
  claim @woodpile == old @woodpile and @matches == old @matches

  // It rains on the fire in just those ticks that count toward the shower.
  claim before Hearth.tick(_, is_raining, tick, _) {
    is_raining == (Goal.shower.start(old @day) < tick <= Goal.shower.end(old @day))
      and tick == old @tick + 1
  }

  // The fire feels a gale only on Sunday, and the way that the wind was blowing.
  claim before Hearth.tick(_, _, _, gale) {
    (gale == :right) == (old @day == :sunday and (old @wind).speed > 0.0)
      and (gale == :left) == (old @day == :sunday and (old @wind).speed < 0.0)
  }

  // A goal comes nearer exactly when it's open and the camp has what it takes.
  claim if old @tick < hours.dawn {
    every goal: Goal {
      is_open = goal.start(@day) < @tick <= goal.end(@day) and not (old @progress).is_met(goal)
      (@progress.earned(goal) > (old @progress).earned(goal)) == (is_open and @serves(goal))
    }
  }

  // Apart from the kettle, a goal gains one point in a tick at most, and never loses any.
  claim every goal: Goal {
    goal == :kettle or 0 <= @progress.earned(goal) - (old @progress).earned(goal) <= 1
  }

  if @is_over() { return }
  @tick += 1
  @hearth.tick(weather.is_raining(@day, @tick), @tick, @gale())
  @wind.tick(edit @rng)
  @smoke.tick(@hearth, @wind.speed, edit @rng)

  // Sleepers don't notice smoke.
  var haze: campers.Haze = [0; campers.seat_count]
  if not @is_asleep() {
    for seat, x in campers.seat_x { haze[seat] = @smoke.thickness_at(x) }
  }

  @party.tick(haze)
  now = @conditions()
  prove every goal: Goal { (goal.points_for(now, @tick) > 0) == @serves(goal) }
  @progress.tick(now, @day, @tick)
}

// The kettle hangs over the three middle columns.
pub fn Night.conditions(self) -> Conditions {
  Conditions {
    kettle_heat: @hearth.escaping[6..9].sum(),
    flames: @hearth.flame_count(),
    open_glow: @hearth.open_glow(),
    is_settled: @party.is_settled(),
    has_ember: @hearth.has_ember(),
  }
}
