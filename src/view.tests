// A Session runs the view with no terminal.
const left = "\x1b[D"
const down = "\x1b[B"

type Player { game: App, session: ui.Session }

fn Player.new(size: (Int, Int) = (80, 24)) -> Player {
  var player = Player { game: App.new(1, true), session: ui.Session.new(size) }
  _ = player.screen()
  player
}

fn Player.screen(edit self) -> Text {
  @session.render((edit provider) => with ui.View = edit provider { show(edit @game) }).text()
}

fn Player.press(edit self, keys: Str) {
  @session.send_keys(keys)
  _ = @screen()
}

fn Player.wait(edit self, beats: Size) {
  for _ in 0..beats {
    @session.advance(100ms)
    _ = @screen()
  }
}

test "the clock gains a minute each second" {
  var player = Player.new()
  expect player.screen().contains("8:00 pm")
  player.wait(10)
  expect player.screen().contains("8:01 pm")
}

test "a piece that's dropped leaves the woodpile and falls where it was aimed" {
  var player = Player.new()
  player.press("1{left.repeat(9)} ")
  player.wait(7)
  expect player.screen().contains("twig ×15")
  expect player.game.night.hearth.stack.segment_at(0, 0)?.kind == :twig
}

test "the poker follows the piece that it pushes" {
  var player = Player.new()
  player.press("{down}{left.repeat(3)}aaaa")
  expect player.game.hand.column == 0
  expect player.game.night.hearth.stack.segment_at(0, 0)?.kind == :twig
}

test "a refusal is explained for a few seconds" {
  var player = Player.new()
  player.press("  ")
  expect player.screen().contains("The stack is too high there.")
  player.wait(31)
  expect not player.screen().contains("too high")
}

test "the night waits while the terminal is too small" {
  var player = Player.new(each((79, 24), (80, 19)))
  player.wait(5)
  expect player.screen().contains("at least 80 by 20") and player.game.night.tick == 0
  player.session.resize((80, 20))
  player.wait(5)
  expect player.game.night.tick > 0
}
