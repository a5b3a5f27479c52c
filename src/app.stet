// The state of the game around the night itself: the hand, and what the player is being told.
import ./hand { Hand }
import ./night { Action, Night }
import ./ring { Side }

// How long a notice stays up, in beats of the game's timer.
const notice_beats = 30

// Time runs this many times as fast while the player sleeps.
const sleep_speed = 10

data Notice { text: Text, beats_left: Size }

pub type App {
  pub readonly night: Night,
  pub hand: Hand = Hand.new(),
  pub readonly has_color: Bool,
  notice: Notice? = none,
}

pub fn App.new(seed: Int, has_color: Bool) -> App { App { night: Night.new(seed), has_color } }

pub fn App.notice_text(self) -> Str? { (try @notice).text }

fn App.announce(edit self, text: Str) { @notice = Notice { text, beats_left: notice_beats } }

// Returns whether it was done. If it wasn't, a notice says why.
fn App.attempt(edit self, action: Action) -> Bool {
  @night.act(action) catch refusal {
    @announce(refusal.message)
    return false
  }

  true
}

pub fn App.use_tool(edit self) {
  action = @hand.use_tool() else return @announce("Push with the poker by pressing a or d.")
  _ = @attempt(action)
}

// The poker follows what it has pushed, so that the next push moves the same thing. If the hand
// holds something else, this only picks the poker up, since the player couldn't see its tip.
pub fn App.push(edit self, side: Side) {
  if @hand.tool is not :poker { return @hand.pick_up(:poker) }
  if @attempt(@hand.push(side)) { @hand.move(side) }
}

// One beat of the game's timer.
pub fn App.beat(edit self) {
  if edit @notice is some(shown) {
    if shown.beats_left > 0 { shown.beats_left -= 1 } else { @notice = none }
  }

  speed = if @night.is_asleep() { sleep_speed } else { 1 }
  for _ in 0..speed { @night.advance() }
}
