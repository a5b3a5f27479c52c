// A scripted player who meets every goal, which shows that the game can be won. Other modules'
// tests use it to reach the later nights with a fire that has been played.
import ./goals { Goal }
import ./hearth { bed_across, ring_with }
import ./hours { Day }
import ./night { Action, Night, staged, wait, wait_until }
import ./ring { Column, Side }
import ./wood { Kind }

// Does it at a person's pace, and returns whether it could be done.
fn Night.attempt(edit self, action: Action) -> Bool {
  wait(edit self, 3)
  @act(action) catch _ { return false }
  true
}

// Uncovers the coals if nothing flames, and lays a bundle of twigs in the middle with a log over
// it.
fn Night.feed(edit self) {
  if @hearth.flame_count() == 0 {
    while @hearth.air.is_solid[0][7] and @attempt(:nudge(7, 0, :left)) {}
  }

  is_crowded = @hearth.stack.landing_row(6, 9) > @hearth.stack.landing_row(7, 10)
  expect @attempt(:drop(:twig, if is_crowded { 7 } else { 6 }))
  wait(edit self, 10)
  expect @attempt(:drop(:log, 5))
}

// Plays a night that has no gale, at a person's pace, and only by what the screen shows.
pub fn tend_carefully(edit now: Night, until: Size) {
  while now.tick < until {
    lead = if now.progress.is_met(now.goal()) { 10 * hours.ticks_per_minute } else { 0 }
    goal = goals.current(now.day, now.tick + lead)
    wanted = match goal {
      _ if now.progress.is_met(goal) => 0
      :kettle => 8
      :story | :shower => 3
      :marshmallows | :ember => 0
    }

    if now.hearth.flame_count() < wanted {
      now.feed()
      wait(edit now, 130)
    }

    wait(edit now, 10)
  }
}

// That way of playing runs out of wood in the gale, so Sunday has a plan of what to drop, and when.
// It lays its first logs on two bundles each, so that they leave a wide bed of coals.
const gale_plan: [(Size, Kind, Column)] = [
  (hours.at(20, 5), :twig, 4),
  (hours.at(20, 6), :twig, 7),
  (hours.at(20, 9), :log, 5),
  (hours.at(20, 11), :branch, 0),
  (hours.at(20, 14), :twig, 4),
  (hours.at(20, 16), :twig, 8),
  (hours.at(20, 16), :log, 5),
  (hours.at(20, 44), :twig, 5),
  (hours.at(21, 19), :twig, 6),
  (hours.at(21, 34), :twig, 4),
  (hours.at(21, 37), :log, 5),
  (hours.at(23, 30), :log, 6),
  (hours.at(0, 15), :branch, 4),
]

fn Night.tend_in_gale(edit self) {
  while @hearth.air.is_solid[0][7] and @attempt(:nudge(7, 0, :left)) {}
  for (tick, kind, column) in gale_plan {
    wait_until(edit self, tick)
    expect @attempt(:drop(kind, column))
  }
}

// Rakes the coals into one heap, and covers it with the nearest stub of wood, or else a wet branch.
fn Night.bank(edit self) {
  for column in 0..7 {
    if @hearth.coals.heaps[column] > 0 { @act(:rake(column, :right)) }
  }

  for column in reverse 8..15 {
    if @hearth.coals.heaps[column] > 0 { @act(:rake(column, :left)) }
  }

  stubs = @hearth.stack.pieces.filter(piece => piece.row == 0 and piece.segments[0].kind.is_solid)
  stub = stubs.min_by(piece => (piece.column - 7).abs()) else return @act(:drop(:branch, 4))
  side: Side = if stub.column < 7 { :right } else { :left }
  var column = stub.column
  while @hearth.stack.is_clear(7, 8, 0) and @attempt(:nudge(column, 0, side)) {
    column += side.step
  }
}

pub fn play_carefully(edit now: Night) {
  if now.day == :sunday { now.tend_in_gale() } else { tend_carefully(edit now, hours.at(1)) }
  wait_until(edit now, hours.at(1))
  while now.hearth.flame_count() > 0 and now.tick < hours.at(1, 50) { now.advance() }
  now.bank()
  wait_until(edit now, hours.dawn)
}

fn Night.goals_met(self) -> List<Goal> { Goal.all.filter(goal => @progress.is_met(goal)) }

test "a careful player meets all fifteen goals" (seed: u32) {
  set_time_limit(120s)
  var now = Night.new(seed)
  for day in Day.all {
    if day != :friday { now = now.after_errand(:logs) }
    play_carefully(edit now)
    expect now.goals_met() == Goal.all
  }
}

test "a player who does nothing meets no goal" {
  var now = Night.new(1)
  for day in Day.all {
    if day != :friday { now = now.after_errand(:twigs) }
    wait_until(edit now, hours.dawn)
    expect now.goals_met().is_empty()
  }
}

test "coals that are left in the open don't last until dawn" {
  var now = staged(:friday, hours.bedtime - 1, ring_with(bed_across(5, 9)))
  is_banked = each(false, true)
  if is_banked { now.bank() }
  wait_until(edit now, hours.dawn)
  expect now.progress.is_met(:ember) == is_banked
}
