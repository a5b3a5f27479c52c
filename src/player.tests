// Plays the game by its keys and reads its screen, with no terminal, for other modules' tests.
import extra/term_ui as ui
import ./advice
import ./app { App }
import ./hours { Day }
import ./picture { Palette }
import ./view

pub const left = "\x1b[D"
pub const right = "\x1b[C"
pub const up = "\x1b[A"
pub const down = "\x1b[B"
pub const escape = "\x1b"

pub data Player { game: App, session: ui.Session }

// A new trip, which opens on its help.
pub fn Player.at_help(palette: Palette, size: (Int, Int) = (80, 24)) -> Player {
  Player { game: App.new(1, palette), session: ui.Session.new(size) }
}

// A new trip, with the help closed.
pub fn Player.new(size: (Int, Int) = (80, 24)) -> Player {
  var player = Player.at_help(:full, size)
  player.game.resume()
  _ = player.screen()
  player
}

// Left alone, Friday's ring is cold and empty by 11:00 pm.
pub fn Player.at_cold_ring() -> Player {
  var player = Player.new((80, 20))
  player.wait_until(hours.at(23))
  expect player.game.night.hearth.stack.pieces.is_empty()
    and not player.game.night.hearth.has_ember()
  player
}

pub fn Player.screen(edit self) -> Text {
  @session.render((edit provider) => with ui.View = edit provider { view.show(edit @game) }).text()
}

pub fn Player.hint(self) -> Text { advice.next_step(@game.night) }

pub fn Player.expect_to_see(edit self, texts: [Str]) {
  screen = @screen()
  for text in texts { expect screen.contains(text) }
}

pub fn Player.press(edit self, keys: Str) {
  @session.send_keys(keys)
  _ = @screen()
}

// Runs the game's timer, and draws the screen after each beat.
pub fn Player.wait(edit self, beats: Size) {
  for _ in 0..beats {
    @session.advance(100ms)
    _ = @screen()
  }
}

// This only draws the screen at the end, so it suits long waits.
pub fn Player.wait_until(edit self, tick: Size) {
  while @game.night.tick < tick { @game.beat() }
  _ = @screen()
}

// Does nothing until that day's dusk, but fetch twigs.
pub fn Player.skip_to(edit self, day: Day) {
  while @game.night.day != day {
    @wait_until(hours.dawn)
    @press("1 ")
  }
}

// Drops the wood that has this key, and waits for it to land.
pub fn Player.lay(edit self, key: Str) {
  @press("{key} ")
  @wait_until(@game.night.tick + 7)
}
