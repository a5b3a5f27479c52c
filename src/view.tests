import ./careful_player
import ./player { Player, down, escape, left, right, up }

// --- The help, pausing and quitting ---

test "the game opens on its help, and the night waits until that's closed" {
  var player = Player.at_help(:full, (80, 20))
  player.wait(5)
  expect help.lines().all(text => player.screen().contains(text)) and player.game.night.tick == 0
  player.press(" ")
  player.wait(5)
  expect player.game.night.tick == 5 and player.game.night.stock(:twig) == 16
}

test "? shows the help again, and time stands still there" {
  var player = Player.new()
  player.press("?")
  player.wait(5)
  expect player.screen().contains("Meet the goals on the top line") and player.game.night.tick == 0
}

test "Enter or Escape closes the help, and Escape, Space or p ends a pause" {
  var player = Player.at_help(:full)
  player.wait(1)
  player.press("\r")
  player.wait(5)
  expect player.game.night.tick == 5

  player.press("?")
  expect player.game.screen == :help
  player.press(escape)
  expect player.game.screen == :tending

  player.press(escape)
  player.expect_to_see(["Paused"])
  player.press(each(escape, " ", "p"))
  player.wait(5)
  expect player.game.night.tick == 10 and player.game.night.stock(:twig) == 16
}

test "the help explains the trip and the gale, and still has room for its keys" {
  var player = Player.new((80, 20))
  player.press("?")
  player.expect_to_see(["Friday to Sunday", "errand", "gale", "tend the fire"])
}

test "the help and the poker's line give t, in 80 by 20" {
  var player = Player.new((80, 20))
  player.press("4f")
  player.expect_to_see([
    " ←→↑↓ aim   a d push   t take back   f slow down   p pause   ? help   q quit",
  ])
  player.press("?")
  player.expect_to_see([
    "t       put the unburned piece",
    "tend the fire",
    "╭ Keep the Campfire",
    "──╯",
  ])
}

test "nothing moves during a pause, and n starts a new trip from there" {
  var player = Player.new()
  player.press(" np")
  player.wait(5)
  expect player.game.night.tick == 0 and player.screen().contains("twig ×15")
  player.press("n")
  player.wait(5)
  expect player.game.night.tick == 5 and player.screen().contains("twig ×16")
}

test "q quits from every screen" {
  var player = Player.new(each((80, 24), (30, 5)))
  player.press(each("", "p", "?"))
  player.press("q")
  expect player.session.has_quit()
}

// --- The terminal's size and colors ---

test "the night waits while the terminal is too small" {
  var player = Player.new(each((79, 24), (80, 19)))
  player.wait(5)
  expect player.screen().contains("at least 80 by 20") and player.game.night.tick == 0
  player.session.resize((80, 20))
  player.wait(5)
  expect player.game.night.tick > 0
}

type Choices = List<u8> where it.size <= 40

test "no keys or size of terminal break the screen" (choices: Choices, columns: u8, rows: u8) {
  set_time_limit(120s)
  var player = Player.new()
  for choice in choices {
    events = player.session.active_events()
    player.session.send_event(events[choice % events.size])
    player.wait(1)
  }

  player.session.resize((Int(columns), Int(rows)))
  expect player.screen().contains(" pm ") == (columns >= 80 and rows >= 20)
}

test "without color, the wood, the coals and the poker are drawn in letters" {
  var player = Player.at_help(:letters)
  player.press(" 4")
  expect player.screen().contains("OOOOOOOOOO") and player.screen().contains("xxxxxx[]xxxxxx")
  expect player.screen().contains("__________oooooooooo__________")
}

test "without color, the hand is empty once the branches have run out" {
  var player = Player.at_help(:letters)
  player.wait_until(hours.at(23))
  player.press(" 3")
  for index in 0..8 {
    arrow = if index % 2 == 0 { left } else { right }
    player.press("{arrow.repeat(8)} ")
    player.wait(7)
  }

  expect player.screen().contains("wet branch ×0")
  expect player.screen().count("WWWWWWWWWWWWWW") == 8
}

// --- The clock ---

test "the clock gains a minute each second" {
  var player = Player.new()
  expect player.screen().contains("8:00 pm")
  player.wait(10)
  expect player.screen().contains("8:01 pm")
}

test "f hurries time along, until the next goal begins" {
  var player = Player.new()
  player.press("f")
  player.wait(5)
  expect player.game.night.tick == 20
  player.wait(230)
  expect player.game.night.tick == hours.at(21, 31)
}

test "hurrying stops on the dot, whenever it began" {
  var player = Player.new()
  player.wait(each(1..=3))
  player.press("f")
  while player.game.is_hurrying { player.game.beat() }
  expect player.game.night.tick == hours.at(21, 30)
}

test "from bedtime, time runs ten times as fast, hurried or not" {
  var player = Player.new()
  player.wait_until(hours.at(2))
  player.press(each("", "f"))
  player.wait(3)
  expect player.game.night.tick == hours.at(2) + 30
}

// --- Wood, the poker and matches ---

test "each number key takes its own tool" {
  var player = Player.new()
  in_order: [Tool; 5] = [:wood(:twig), :wood(:log), :wood(:branch), :poker, :matches]
  for index, tool in reverse in_order {
    player.press("{index + 1}")
    expect player.game.hand.tool == tool
  }
}

test "a piece that's dropped leaves the woodpile and falls where it was aimed" {
  var player = Player.new()
  player.press("1{left.repeat(9)} ")
  player.wait(7)
  expect player.screen().contains("twig ×15")
  expect player.game.night.hearth.stack.segment_at(0, 0)?.kind == :twig
}

test "a refusal is explained for a few seconds" {
  var player = Player.new()
  player.press("  ")
  expect player.screen().contains("The stack is too high there.")
  player.wait(31)
  expect not player.screen().contains("too high")
}

test "the poker follows the piece that it pushes" {
  var player = Player.new()
  player.press("{down}{left.repeat(3)}aaaa")
  expect player.game.hand.column == 0
  expect player.game.night.hearth.stack.segment_at(0, 0)?.kind == :twig
}

test "the first push only picks up the poker, and it stays put when a piece is wedged" {
  var player = Player.new()
  player.press("{right}d")
  expect player.game.hand.tool == :poker and player.game.hand.column == 8
  expect player.game.night.hearth.stack.segment_at(8, 0)?.kind == :twig

  player.press("ddddd")
  expect player.game.hand.column == 12 and player.screen().contains("That piece is wedged")
  expect player.game.night.hearth.stack.segment_at(14, 0)?.kind == :twig
}

test "a match is aimed with the arrows, and struck where it's held" {
  var player = Player.new()
  player.press("5{up}{right} ")
  expect player.game.night.hearth.lit_match is some(lit) and (lit.column, lit.row) == (8, 1)
  expect player.screen().contains("match ×2")
}

test "Space doesn't push with the poker, or strike a match while the last one burns" {
  var player = Player.new()
  player.press("4 ")
  player.expect_to_see(["Push with the poker by pressing a or d."])
  player.press("5{up}  ")
  player.expect_to_see(["The last match is still burning.", "match ×2"])
}

test "a match that's struck on nothing suggests twigs, until they run out" {
  var player = Player.new()
  player.wait_until(hours.at(23))
  for index in 0..16 {
    player.press("1{left.repeat(12)}{right.repeat(index % 4 * 3)} ")
    player.wait_until(player.game.night.tick + 7)
    player.press("5{up.repeat(6)} ")
    expect player.screen().contains("Hold the match to some wood first.")
    expect player.screen().contains("first. Twigs work best.") == (index < 15)
  }
}

// --- Taking wood back ---

// Presses t, which has to give this reason and change nothing.
fn Player.expect_no_take(edit self, reason: Str) {
  before = copy @game
  @press("t")
  @expect_to_see([reason])
  expect @game.night.hearth == before.night.hearth and @game.hand == before.hand
  expect @game.night.woodpile == before.night.woodpile
    and @game.night.matches == before.night.matches
}

test "t takes a log back by either end or its middle, and the poker stays where it was" {
  var player = Player.at_cold_ring()
  player.lay("2")
  player.expect_to_see(["log ×6"])
  player.press("4{each(left, "", right).repeat(2)}")
  held = player.game.hand
  player.press("t")
  player.expect_to_see([
    "The log is back in the woodpile.",
    "twig ×16",
    "log ×7",
    "branch ×8",
    "match ×3",
  ])
  expect player.game.night.hearth.stack.pieces.is_empty() and player.game.hand == held
  player.expect_no_take("The poker isn't touching any wood.")
}

test "taking the top log off a full stack makes room for twigs" {
  var player = Player.at_cold_ring()
  for _ in 0..7 { player.lay("2") }
  player.lay("1")
  player.expect_to_see(["The stack is too high there.", "twig ×16", "log ×0"])
  lower = player.game.night.hearth.stack.pieces.filter(piece => piece.row < 6)

  player.press("4{up.repeat(6)}t")
  player.expect_to_see(["log ×1"])
  expect lower.size == 6 and player.game.night.hearth.stack.pieces == lower
  player.lay("1")
  player.expect_to_see(["twig ×15"])
  expect player.game.night.hearth.stack.segment_at(7, 6)?.kind == :twig
}

test "a burning log is too hot to take, and coals can't be taken" {
  var player = Player.new((80, 20))
  player.press("4{up}")
  player.expect_no_take("too hot to take")
  player.wait(5)
  player.expect_to_see(["split log: burning", "log ×7"])
  player.press(down.repeat(2))
  player.expect_no_take("Coals and ash can't be taken.")
}

test "with wood or a match in hand, t only picks up the poker" {
  var player = Player.at_cold_ring()
  player.lay("1")
  player.press("{each("", "5")}t")
  expect player.game.hand.tool == :poker and player.game.night.hearth.stack.pieces.size == 1
  player.expect_to_see(["twig ×15"])
  player.press("t")
  player.expect_to_see(["twig ×16", "The bundle of twigs is back in the woodpile."])
}

test "a log that the shower has soaked comes out of the woodpile only damp" {
  var player = Player.at_cold_ring()
  player.lay("2")
  player.wait_until(hours.at(1, 30))
  player.press("4")
  player.expect_to_see(["split log: wet"])
  player.press("t")
  player.lay("2")
  player.press("4")
  player.expect_to_see(["split log: damp", "log ×6"])
}

test "nothing is taken from bedtime on, but Friday's branch can be taken on Saturday" {
  var player = Player.at_cold_ring()
  player.lay("3")
  player.wait_until(hours.at(2))
  player.press("4")
  player.expect_no_take("You're asleep.")
  player.press(down)
  player.expect_no_take("You're asleep.")
  player.expect_to_see(["branch ×7"])

  player.wait_until(hours.dawn)
  player.press("3 ")
  player.expect_to_see([" Saturday  8:00 pm", "branch ×12"])
  player.press("4t")
  player.expect_to_see(["branch ×13", "The branch is back in the woodpile."])
}

test "a log that has charred and gone out can't be traded for a whole one" {
  var player = Player.at_cold_ring()
  player.lay("2")
  for _ in 0..3 {
    player.press("5 ")
    player.wait_until(player.game.night.tick + 25)
  }

  player.wait_until(hours.at(23, 45))
  player.press("4")
  expect player.game.night.hearth.stack.segment_at(7, 0) is some(lit) and lit.fuel < 140
  player.expect_no_take("That piece has partly burned, so it can't go back in the woodpile.")
}

// --- The goals ---

test "the top line follows the goals, and a miss is announced" {
  var player = Player.new()
  expect player.screen()
    .starts_with(" Friday  8:00 pm   · · · · ·   Boil the kettle by 9:30 pm  ░░░░░░░░░░░░")
  player.wait_until(hours.at(21, 31))
  expect player.screen()
    .starts_with(" Friday  9:31 pm   ✗ · · · ·   Toast marshmallows by 11:00 pm")
  expect player.screen().contains("The kettle never boiled.")
}

// This is README.md's example, at the paces that a reader might follow it.
test "twigs and a log boil the kettle, which is announced" {
  (delay, pause) = (each(0, 100), each(20, 30, 50))
  var player = Player.new()
  player.wait_until(delay)
  for keys in ["1 ", "2 ", "1 ", "2 "] {
    player.press(keys)
    player.wait_until(player.game.night.tick + pause)
  }

  while not player.game.night.progress.is_met(:kettle) and player.game.night.tick < 900 {
    player.game.beat()
  }

  expect hours.at(21) <= player.game.night.tick <= hours.at(21, 20)
  player.expect_to_see(["✓ · · · ·", "The kettle sings. Cocoa all round!"])
  player.wait(31)
  player.expect_to_see(["Next, at 9:30 pm: Toast marshmallows. Don't let the fire go out."])
}

test "each goal that's missed is announced as its time runs out" {
  var player = Player.new()
  for (tick, notice) in [
    (hours.at(23), "The marshmallows are eaten raw."),
    (hours.at(0, 15), "Nobody will ever know how the story ends."),
    (hours.at(1), "The rain got the better of the fire."),
  ] {
    player.wait_until(tick)
    player.expect_to_see([notice])
  }
}

test "on Saturday, the top line and hurrying follow Saturday's timetable" {
  var player = Player.new((80, 20))
  player.skip_to(:saturday)
  player.wait_until(hours.at(22))
  player.expect_to_see(["Outlast the shower by 10:15 pm"])
  player.press("f")
  while player.game.is_hurrying { player.game.beat() }
  expect player.game.night.tick == hours.at(22, 15)

  player.wait(1)
  player.expect_to_see([
    " Saturday 10:15 pm   ✗ ✗ · · ·   Toast marshmallows by 11:45 pm  ░░░░░░░░░░░░",
  ])
  player.wait_until(hours.at(0, 30))
  player.expect_to_see(["Tell a ghost story by 1:00 am", "Drop some twigs"])
}

// --- Dawn ---

test "the night ends at dawn, with its results" {
  var player = Player.new()
  player.wait_until(hours.bedtime)
  player.wait(240)
  expect player.screen().contains("6:00 am")
    and player.screen().contains("✗ Keep one ember until dawn")
  expect player.screen().contains("A cold night.")
  player.press("n")
  expect player.screen().contains("8:00 pm")
}

test verdict {
  "night", 5, 5  => "A perfect night. You keep the fire."
  "night", 4, 5  => "A good night. They'll camp again."
  "night", 3, 5  => "A good night. They'll camp again."
  "night", 2, 5  => "A smoky night, but it had its moments."
  "night", 1, 5  => "A smoky night, but it had its moments."
  "night", 0, 5  => "A cold night. Try more twigs and gaps."
  "trip", 15, 15 => "A perfect trip. You keep the fire."
  "trip", 14, 15 => "A good trip. They'll camp again."
  "trip", 8, 15  => "A good trip. They'll camp again."
  "trip", 7, 15  => "A smoky trip, but it had its moments."
  "trip", 1, 15  => "A smoky trip, but it had its moments."
  "trip", 0, 15  => "A cold trip. Try more twigs and gaps."
}

test "Space does nothing at dawn until there's a pick, and only the last pick is fetched" {
  var player = Player.new()
  player.wait_until(hours.at(5))
  player.press("3")
  player.wait_until(hours.dawn)
  player.press(" 4 ")
  expect player.game.screen == :sunrise and player.game.night.day == :friday

  player.press("122")
  player.expect_to_see(["( ) 1 fetch 6 bundles of twigs", "(*) 2 fetch 3 logs", "7 logs"])
  player.press(" ")
  expect not player.game.night.hearth.has_ember()
  player.expect_to_see([
    " Saturday  8:00 pm   · · · · ·",
    "twig ×16",
    "log ×10",
    "branch ×8",
    "match ×3",
    "The fire is out. Drop some twigs (1), and hold a match to them (5).",
  ])
}

test "the first two dawns show the goals, the stores and the next night, in 80 by 20" {
  var player = Player.new((80, 20))
  player.wait_until(hours.dawn)
  player.press("5")
  player.expect_to_see([
    "Friday night",
    "✗ Boil the kettle               until  9:30 pm Boil the kettle",
    "✗ Toast marshmallows            until 10:15 pm Outlast the shower",
    "✗ Keep one ember until dawn     until  6:00 am Keep one ember until dawn",
    "Saturday's weather: a breeze, and rain from 9:30 pm to 10:15 pm.",
    "Stores left: 16 bundles of twigs, 7 logs, 8 branches and 3 matches.",
    "( ) 3 fetch 5 branches",
    "(*) 5 fetch 2 matches",
    "begin Saturday night",
    "new trip",
  ])

  player.press(" ")
  player.wait_until(hours.dawn)
  player.press(" ")
  player.expect_to_see([
    "✗ Outlast the shower            until 10:45 pm Tell a ghost story",
    "Sunday's weather: a gale all night, and rain from 12:15 am to 1:00 am.",
    "and 5 matches.",
    "( ) 5 fetch",
  ])

  player.press("2n")
  player.expect_to_see([" Friday  8:00 pm", "log ×7", "match ×3"])
  expect player.game.results().is_empty() and player.game.picked is none
}

test "Sunday's dawn ends the trip, and offers no errand" {
  var player = Player.new((80, 20))
  player.skip_to(:sunday)
  player.wait_until(hours.dawn)
  player.press("1 ")
  player.expect_to_see([
    "Friday    Saturday  Sunday",
    "0 of 15 goals. A cold trip. Try more twigs and gaps.",
  ])
  expect not player.screen().contains("errand") and player.game.night.stock(:twig) == 28
}

test "Sunday's dawn shows which goals were met on each night, and n starts again" {
  var player = Player.new((80, 20)), friday = Night.new(1)
  careful_player.play_carefully(edit friday)
  player.game = app.with_night(player.game, friday)
  player.wait(1)
  player.press("2 ")

  var saturday = player.game.night
  careful_player.tend_carefully(edit saturday, until: hours.at(23, 30))
  player.game = app.with_night(player.game, saturday)
  player.skip_to(:sunday)
  player.wait_until(hours.dawn)
  player.expect_to_see([
    "                            Friday    Saturday  Sunday",
    "Boil the kettle               ✓         ✓         ✗",
    "Toast marshmallows            ✓         ✓         ✗",
    "Tell a ghost story            ✓         ✗         ✗",
    "Outlast the shower            ✓         ✓         ✗",
    "Keep one ember until dawn     ✓         ✗         ✗",
    "8 of 15 goals. A good trip.",
  ])

  player.press("n")
  player.expect_to_see([
    " Friday  8:00 pm   · · · · ·",
    "twig ×16",
    "log ×7",
    "branch ×8",
    "match ×3",
  ])
  expect player.game.night.hearth == Night.new(1).hearth and player.game.results().is_empty()
}
