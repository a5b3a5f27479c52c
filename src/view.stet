// What the screen shows, and what each key does.
import extra/term_ui as ui
import extra/tui { Frame, Run, Style }
import ./advice
import ./app { App }
import ./errand { Errand }
import ./goals { Goal, Progress }
import ./hand { Tool }
import ./hours { Day }
import ./night { Night }
import ./scene
import ./weather

// The scene has a line of text above it, and three below.
const min_rows = scene.min_rows + 4

const strong = Style { bold: true }
const faint = Style { dim: true }
const good = Style { color: :green }
const bad = Style { color: :red }
const alert = Style { color: :yellow, bold: true }

// This runs again after every key or timer, so change the state only inside a handler, such as
// `if ui.is_pressed(…)` or `if ui.every(…)`.
pub fn show(edit game: App) {
  ui.with_size((columns, rows) => {
    if columns < scene.min_columns or rows < min_rows {
      ui.text("The night is paused. Make the terminal at least {scene.min_columns} by {min_rows}.")
    } else {
      camp(game)
      match game.screen {
        :tending => play(edit game)
        :help => help_dialog(edit game)
        :paused => pause_dialog(edit game)
        :sunrise => if game.night.day.next() is some(next) {
          sunrise_dialog(edit game, next)
        } else {
          trip_dialog(edit game)
        }
      }
    }
  })

  if ui.is_pressed(:char('q')) { ui.quit() }
}

const tools: [Tool] = [:wood(:twig), :wood(:log), :wood(:branch), :poker, :matches]

table tool_key(tool: Tool) -> Char {
  :wood(:twig)   => '1'
  :wood(:log)    => '2'
  :wood(:branch) => '3'
  :poker         => '4'
  :matches       => '5'
}

fn play(edit game: App) {
  if ui.every("beat", hours.tick_length) { game.beat() }
  for tool in tools {
    if ui.is_pressed(:char(tool_key(tool))) { game.hand.pick_up(tool) }
  }

  if ui.is_pressed(:left) { game.hand.move(:left) }
  if ui.is_pressed(:right) { game.hand.move(:right) }
  if ui.is_pressed(:up) { game.hand.reach(1) }
  if ui.is_pressed(:down) { game.hand.reach(-1) }
  if ui.is_pressed(:char(' ')) { game.use_tool() }
  if ui.is_pressed(:char('a')) { game.push(:left) }
  if ui.is_pressed(:char('d')) { game.push(:right) }
  if ui.is_pressed(:char('t')) { game.take_back() }
  if ui.is_pressed(:char('f')) { game.toggle_hurry() }
  if ui.is_pressed(:char('p')) or ui.is_pressed(:escape) { game.pause() }
  if ui.is_pressed(:char('?')) { game.show_help() }
}

const help = """
  Wood catches where it's dry, hot and touching open air. Twigs light at
  once, and let air through. Logs need twigs or bare coals under them.
  Wet branches must steam dry first, and smoke everyone out meanwhile.
  Leave gaps: wood packed over coals smothers them, but makes them last.

  1 2 3   take twigs, a log or a branch; ← → aim it, and Space drops it
  4       take the poker; the arrows aim it, and a and d push with it
          (below the wood, it rakes the coals)
  t       put the unburned piece at the poker's tip back in the woodpile
  5       take a match; the arrows aim it, and Space strikes it
  f  p    hurry time along, or pause

  Meet the goals on the top line, Friday to Sunday. The fire and stores
  carry over, and each day's one errand fetches more wood or matches.
  In Sunday's gale, exposed flames eat fuel twice as fast. Shelter them
  in the bottom row, or downwind of unlit log or branch in their row.
  """

fn help_dialog(edit game: App) {
  dialog("Keep the Campfire Going", 76, () => {
    for text in help.lines() { ui.label(text) }
    ui.label("")
    if ui.is_pressed(:char(' '), help: "tend the fire")
        or ui.is_pressed(:enter)
        or ui.is_pressed(:escape) {
      game.resume()
    }
  })
}

fn pause_dialog(edit game: App) {
  dialog("Paused", 44, () => {
    if ui.is_pressed(:char('p'), help: "carry on")
        or ui.is_pressed(:char(' '))
        or ui.is_pressed(:escape) {
      game.resume()
    }

    offer_new_trip(edit game)
  })
}

// Each errand has the key of the tool that it brings.
fn errand_key(offered: Errand) -> Char {
  tool_key(if offered.kind is some(kind) { :wood(kind) } else { :matches })
}

// Where the second column of the dawn's dialog starts.
const second_column = 32

fn sunrise_dialog(edit game: App, next: Day) {
  dialog("Dawn", 76, () => {
    goals_and_timetable(game.night, next)
    ui.label(verdict("night", game.night.progress.met_count(), Goal.all.size), style: strong)
    ui.label("")
    ui.label(forecast(next))
    ui.label(stores_left(game.night))
    ui.label("")
    offer_errands(edit game)
    ui.label("")
    if game.picked is not none and ui.is_pressed(:char(' '), help: "begin {next.title} night") {
      game.start_next_night()
    }

    offer_new_trip(edit game)
  })
}

fn goals_and_timetable(past: Night, next: Day) {
  ui.label("{past.day.title} night".pad_end(second_column) + "{next.title} night", style: strong)
  for index, goal in goals.timetable(past.day) {
    coming = goals.timetable(next)[index]
    line([
      goal_mark(past, goal),
      Run { text: goal.title.pad_end(second_column - mark_width) },
      Run { text: "until {hours.clock_text(coming.end(next)).pad_start(8)} {coming.title}" },
    ])
  }
}

fn forecast(day: Day) -> Text {
  start = hours.clock_text(weather.shower_start(day))
  end = hours.clock_text(weather.shower_end(day))
  wind = if weather.has_gale(day) { "a gale all night" } else { "a breeze" }
  "{day.title}'s weather: {wind}, and rain from {start} to {end}."
}

fn stores_left(now: Night) -> Text {
  twigs = now.stock(:twig).with_noun("bundle", "bundles")
  logs = now.stock(:log).with_noun("log", "logs")
  branches = now.stock(:branch).with_noun("branch", "branches")
  matches = now.matches.with_noun("match", "matches")
  "Stores left: {twigs} of twigs, {logs}, {branches} and {matches}."
}

fn offer_errands(edit game: App) {
  ui.label("Pick one errand for the day:", style: strong)
  for pair in Errand.all.chunks(2) {
    line(pair.map(offered => {
      is_picked = game.picked == offered
      mark = if is_picked { "*" } else { " " }
      text = "({mark}) {errand_key(offered)} fetch {offered.load} {offered.noun}"
      Run { text: text.pad_end(second_column), style: if is_picked { alert } else { Style {} } }
    }))
  }

  for offered in Errand.all {
    if ui.is_pressed(:char(errand_key(offered))) { game.pick(offered) }
  }
}

// Sums up a night or a trip, by how many of its goals were met.
fn verdict(outing: Str, met: Int, total: Int) -> Text {
  if met == total { return "A perfect {outing}. You keep the fire." }
  if 2 * met > total { return "A good {outing}. They'll camp again." }
  if met > 0 { return "A smoky {outing}, but it had its moments." }
  "A cold {outing}. Try more twigs and gaps."
}

// The trip's results have a column for the goals' titles, and then one for each day. A mark is
// indented, so that it lies near the middle of its day's name.
const goal_width = 28
const day_width = 10
const mark_indent = 2

fn trip_dialog(edit game: App) {
  dialog("Dawn, and the end of the trip", 62, () => {
    days = Day.all.map(day => day.title.pad_end(day_width)).join("")
    ui.label(" ".repeat(goal_width) + days, style: strong)
    for goal in Goal.all { line(result_row(goal, game.results())) }

    met = game.results().sum(progress => progress.met_count())
    total = Day.all.size * Goal.all.size
    ui.label("")
    ui.label("{met} of {total} goals. {verdict("trip", met, total)}", style: strong)
    ui.label("")
    offer_new_trip(edit game)
  })
}

fn result_row(goal: Goal, results: [Progress]) -> List<Run> {
  var runs: List<Run> = [Run { text: goal.title.pad_end(goal_width + mark_indent) }]
  for progress in results {
    runs += [result_mark(progress.is_met(goal)), Run { text: " ".repeat(day_width - mark_width) }]
  }

  runs
}

fn offer_new_trip(edit game: App) {
  if ui.is_pressed(:char('n'), help: "new trip") { game.start_new_trip(Random.below(1 << 32)) }
}

// A dialog takes every key, so each one has to offer quitting for itself.
fn dialog(title: Str, width: Size, children: fn()) {
  ui.dialog(title, title, width: :fixed(width), () => {
    children()
    if ui.is_pressed(:char('q'), help: "quit") { ui.quit() }
    ui.key_help()
  })
}

fn camp(game: App) {
  line(goal_bar(game.night))
  ui.canvas((edit frame) => scene.draw(edit frame, game.night, game.hand, game.palette))
  if game.notice_text() is some(notice) {
    ui.label(" {notice}", style: alert)
  } else {
    ui.label(" {advice.next_step(game.night)}")
  }

  line(tool_bar(game))
  hurry = if game.is_hurrying { "slow down" } else { "hurry" }
  ui.label(" {tool_help(game.hand.tool)}   f {hurry}   p pause   ? help   q quit", style: faint)
}

fn line(runs: [Run]) {
  ui.canvas(height: :fixed(1), (edit frame) => frame.put_row(0, 0, runs))
}

const meter_width = 12

fn goal_bar(now: Night) -> List<Run> {
  goal = now.goal()
  filled = (now.progress.share(goal) * F64(meter_width)).to_int_clamped(0, meter_width)
  var runs: List<Run> = [
    Run { text: " {now.day.title} {hours.clock_text(now.tick).pad_start(8)}   ", style: strong },
  ]
  for each_goal in goals.timetable(now.day) { runs.push(goal_mark(now, each_goal)) }
  runs.push(Run { text: "  {goal.title}", style: strong })
  if goal != :ember {
    runs.push(Run { text: " by {hours.clock_text(goal.end(now.day))}  " })
    runs.push(Run {
      text: "█".repeat(filled),
      style: if now.progress.is_met(goal) { good } else { alert },
    })

    runs.push(Run { text: "░".repeat(meter_width - filled), style: faint })
  }

  runs
}

// A goal's mark, and the space after it.
const mark_width = 2

fn goal_mark(now: Night, goal: Goal) -> Run {
  is_met = now.progress.is_met(goal)
  if is_met or now.tick >= goal.end(now.day) { return result_mark(is_met) }
  Run { text: "· ", style: faint }
}

fn result_mark(is_met: Bool) -> Run {
  if is_met { Run { text: "✓ ", style: good } } else { Run { text: "✗ ", style: bad } }
}

fn tool_bar(game: App) -> List<Run> {
  var runs = List<Run>()
  for tool in tools {
    title = match tool {
      :wood(kind) => "{kind.title} ×{game.night.stock(kind)}"
      :poker => "poker"
      :matches => "match ×{game.night.matches}"
    }

    runs.push(Run {
      text: " {tool_key(tool)} {title} ",
      style: Style { reverse: tool == game.hand.tool },
    })

    runs.push(Run { text: " " })
  }

  runs
}

table tool_help(tool: Tool) -> Str {
  :wood(_) => "←→ aim   Space drop"
  :poker   => "←→↑↓ aim   a d push   t take back"
  :matches => "←→↑↓ aim   Space strike"
}
