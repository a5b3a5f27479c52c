// The state of the game around the night itself: the trip so far, the hand, and what the player is
// being told.
import ./errand { Errand }
import ./goals { Goal, Progress }
import ./hand { Hand }
import ./hours
import ./night { Action, Night, Refusal }
import ./picture { Palette }
import ./ring { Side }
import ./stack
import ./wood { Kind }

// How long a notice stays up, in beats of the game's timer.
const notice_beats = 30

// Time runs this many times as fast while the player sleeps.
const sleep_speed = 10

// And this many while they hurry it along.
const hurry_speed = 4

// Time only passes while the player is tending the fire.
pub type Screen = help | tending | paused | sunrise

data Notice { text: Text, beats_left: Size }

// `earlier` has the results of the nights before this one, and `picked` is this dawn's errand.
pub type App {
  pub readonly night: Night,
  pub readonly earlier: List<Progress> = [],
  pub readonly picked: Errand? = none,
  pub hand: Hand = Hand.new(),
  pub readonly palette: Palette,
  pub readonly screen: Screen = :help,
  pub readonly is_hurrying: Bool = false,
  notice: Notice? = none,
}
  claim @earlier.size == Int(@night.day)
  // Short of a new night or trip, no key brings fuel or matches back, takes a goal away or turns
  // the clock back.
  claim every method except [start_new_trip, start_next_night] {
    @night.fuel() <= (old @night).fuel()
      and @night.matches <= (old @night).matches
      and goals.keeps_met_goals((old @night).progress, @night.progress)
      and @night.day == (old @night).day
      and @night.tick >= (old @night).tick
  }
  // Nor does the woodpile grow, unless a piece is taken back.
  claim every method except [start_new_trip, start_next_night, attempt, take_back] {
    @night.has_gained_no_stores(old @night)
  }
  // A finished night's results never change.
  claim every method except [start_new_trip, start_next_night] {
    @earlier == old @earlier
      and ((old @night).tick < hours.dawn or @night.progress == (old @night).progress)
  }

pub fn App.new(seed: Int, palette: Palette) -> App { App { night: Night.new(seed), palette } }

pub fn App.show_help(edit self) { @screen = :help }

pub fn App.pause(edit self) { @screen = :paused }

pub fn App.resume(edit self) { @screen = :tending }

pub fn App.toggle_hurry(edit self) { @is_hurrying = not @is_hurrying }

// The results of each night that has reached its dawn, from Friday on.
pub fn App.results(self) -> List<Progress> {
  if @night.is_over() { @earlier + [@night.progress] } else { @earlier }
}

pub fn App.offers_errand(self) -> Bool { @night.is_over() and @night.day.next() is not none }

pub fn App.pick(edit self, chosen: Errand) {
  if @offers_errand() { @picked = chosen }
}

pub fn App.start_next_night(edit self) {
  // An errand always moves the day on, and only from Friday's or Saturday's dawn. So a trip has
  // two.
  claim if (old @night).tick >= hours.dawn
      and (old @night).day != :sunday
      and old @picked is some(chosen) {
    @night.follows(old @night, chosen)
      and @earlier == old @earlier + [(old @night).progress]
      and @picked is none
  } else {
    identical(self, old self)
  }

  if not @offers_errand() { return }
  chosen = @picked else return
  self = App {
    night: @night.after_errand(chosen),
    earlier: @results(),
    palette: @palette,
    screen: :tending,
  }
}

pub fn App.start_new_trip(edit self, seed: Int) {
  self = App { ..App.new(seed, @palette), screen: :tending }
}

pub fn App.notice_text(self) -> Str? { (try @notice).text }

fn App.announce(edit self, text: Str) { @notice = Notice { text, beats_left: notice_beats } }

// Returns whether it was done. If it wasn't, a notice says why.
fn App.attempt(edit self, action: Action) -> Bool {
  @night.act(action) catch refusal {
    @announce(refused(refusal, has_twigs: @night.stock(:twig) > 0))
    return false
  }

  true
}

table refused(refusal: Refusal, has_twigs: Bool) -> Str {
  :asleep           | _     => "You're asleep. The fire is on its own now."
  :out_of_wood      | _     => "There are no more of those in the woodpile."
  :no_room          | _     => "The stack is too high there."
  :nothing_to_poke  | _     => "The poker isn't touching any wood."
  :wedged           | _     => "That piece is wedged, and won't go that way."
  :nothing_to_rake  | _     => "There are no coals to rake that way."
  :too_hot          | _     => "That piece has a flame on it, and is too hot to take."
  :partly_burned    | _     => "That piece has partly burned, so it can't go back in the woodpile."
  :only_coals       | _     => "Coals and ash can't be taken. Raise the poker to some wood."
  :match_is_lit     | _     => "The last match is still burning."
  :out_of_matches   | _     => "The matchbox is empty."
  :nothing_to_light | true  => "Hold the match to some wood first. Twigs work best."
  :nothing_to_light | false => "Hold the match to some wood first."
}

pub fn App.use_tool(edit self) {
  action = @hand.use_tool() else return @announce("Push with the poker by pressing a or d.")
  _ = @attempt(action)
}

// The poker follows what it has pushed, so that the next push moves the same thing. If the hand
// holds something else, this only picks the poker up, since the player couldn't see its tip.
pub fn App.push(edit self, side: Side) {
  if @hand.tool is not :poker { return @hand.pick_up(:poker) }
  if @attempt(@hand.push(side)) { @hand.move(side) }
}

// Puts the piece that the poker touches back in the woodpile. Like a push, it only picks the poker
// up if the hand holds something else.
pub fn App.take_back(edit self) {
  spec pieces = (old @night).hearth.stack.pieces
  spec is_able = (old @hand).tool == :poker and (old @night).tick < hours.bedtime
  claim every kind: Kind {
    is_taken = is_able and stack.can_take_back(pieces, (old @hand).column, (old @hand).row, kind)
    @night.stock(kind) == (old @night).stock(kind) + (if is_taken { 1 } else { 0 })
  }

  claim if is_able
      and any kind: Kind { stack.can_take_back(pieces, @hand.column, @hand.row, kind) } {
    stack.has_taken_back(pieces, @night.hearth.stack.pieces, @hand.column, @hand.row)
  } else {
    identical(@night, old @night)
  }

  claim @night.matches == (old @night).matches
  claim @hand.tool == :poker and @hand.column == (old @hand).column and @hand.row == (old @hand).row

  if @hand.tool is not :poker { return @hand.pick_up(:poker) }
  touched = @hand.touched_in(@night.hearth.stack)
  is_taken = @attempt(@hand.take_back())
  if is_taken and touched is some(segment) { @announce(taken_back(segment.kind)) }
}

table taken_back(kind: Kind) -> Str {
  :twig   => "The bundle of twigs is back in the woodpile."
  :log    => "The log is back in the woodpile."
  :branch => "The branch is back in the woodpile."
}

// One beat of the game's timer.
pub fn App.beat(edit self) {
  // Time moves on until dawn, but never past the end of a goal, where hurrying stops.
  claim @night.tick > (old @night).tick or @night.tick >= hours.dawn
  claim every goal: Goal { not ((old @night).tick < goal.end(@night.day) < @night.tick) }
  claim every goal: Goal {
    if (old @night).tick < goal.end(@night.day) == @night.tick { not @is_hurrying }
  }

  if edit @notice is some(shown) {
    if shown.beats_left > 0 { shown.beats_left -= 1 } else { @notice = none }
  }

  speed = if @night.is_asleep() { sleep_speed } else if @is_hurrying { hurry_speed } else { 1 }
  goal = goals.current(@night.day, @night.tick + 1)
  for _ in 0..min(speed, goal.end(@night.day) - @night.tick) { @advance(goal) }
  if @night.is_over() { @screen = :sunrise }
}

// Runs one tick of this goal's hours, and announces the goal if that settles it. Hurrying stops
// when a new goal begins, so that the player doesn't rush past it.
fn App.advance(edit self, goal: Goal) {
  was_met = @night.progress.is_met(goal)
  @night.advance()
  if @night.tick == goal.end(@night.day) { @is_hurrying = false }
  if @night.progress.is_met(goal) {
    if not was_met { @announce(success(goal)) }
  } else if @night.tick == goal.end(@night.day) {
    @announce(failure(goal))
  }
}

table success(goal: Goal) -> Str {
  :kettle       => "The kettle sings. Cocoa all round!"
  :marshmallows => "Golden outside and molten inside. Perfect!"
  :story        => "“…and it was RIGHT BEHIND YOU!” Everyone shrieks."
  :shower       => "The fire has outlasted the worst of the rain!"
  :ember        => "Under the ash, an ember is still glowing."
}

table failure(goal: Goal) -> Str {
  :kettle       => "The kettle never boiled. It's lukewarm cocoa tonight."
  :marshmallows => "The marshmallows are eaten raw."
  :story        => "Nobody will ever know how the story ends."
  :shower       => "The rain got the better of the fire."
  :ember        => "The ashes are cold."
}
