// What the screen shows, and what each key does.
import extra/term_ui as ui
import extra/tui { Frame, Run, Style }
import ./advice
import ./app { App }
import ./goals { Goal }
import ./hand { Tool }
import ./hours
import ./night { Night }
import ./scene

// The scene has a line of text above it, and three below.
const min_rows = scene.min_rows + 4

const strong = Style { bold: true }
const faint = Style { dim: true }
const good = Style { color: :green }
const bad = Style { color: :red }
const alert = Style { color: :yellow, bold: true }

// This runs again after every key or timer, so change the state only inside a handler, such as
// `if ui.is_pressed(…)` or `if ui.every(…)`.
pub fn show(edit game: App) {
  ui.with_size((columns, rows) => {
    if columns < scene.min_columns or rows < min_rows {
      ui.text("The night is paused. Make the terminal at least {scene.min_columns} by {min_rows}.")
    } else {
      camp(game)
      match game.screen {
        :tending => play(edit game)
        :help => help_dialog(edit game)
        :paused => pause_dialog(edit game)
        :sunrise => sunrise_dialog(edit game)
      }
    }
  })

  if ui.is_pressed(:char('q')) { ui.quit() }
}

const tool_keys: [(Char, Tool)] = [
  ('1', :wood(:twig)),
  ('2', :wood(:log)),
  ('3', :wood(:branch)),
  ('4', :poker),
  ('5', :matches),
]

fn play(edit game: App) {
  if ui.every("beat", hours.tick_length) { game.beat() }
  for (key, tool) in tool_keys {
    if ui.is_pressed(:char(key)) { game.hand.pick_up(tool) }
  }

  if ui.is_pressed(:left) { game.hand.move(:left) }
  if ui.is_pressed(:right) { game.hand.move(:right) }
  if ui.is_pressed(:up) { game.hand.reach(1) }
  if ui.is_pressed(:down) { game.hand.reach(-1) }
  if ui.is_pressed(:char(' ')) { game.use_tool() }
  if ui.is_pressed(:char('a')) { game.push(:left) }
  if ui.is_pressed(:char('d')) { game.push(:right) }
  if ui.is_pressed(:char('f')) { game.toggle_hurry() }
  if ui.is_pressed(:char('p')) or ui.is_pressed(:escape) { game.pause() }
  if ui.is_pressed(:char('?')) { game.show_help() }
}

const help = """
  Wood catches where it's dry, hot and touching open air. Twigs light at
  once, and let air through. Logs need twigs or bare coals under them.
  Wet branches must steam dry first, and smoke everyone out meanwhile.
  Leave gaps: wood packed over coals smothers them, but makes them last.

  1 2 3   take twigs, a log or a branch; ← → aim it, and Space drops it
  4       take the poker; the arrows aim it, and a and d push with it
          (below the wood, it rakes the coals)
  5       take a match; the arrows aim it, and Space strikes it
  f  p    hurry time along, or pause

  Meet the goals on the top line. The woodpile has to last all night.
  """

fn help_dialog(edit game: App) {
  dialog("Keep the Campfire Going", 76, () => {
    for text in help.lines() { ui.label(text) }
    ui.label("")
    if ui.is_pressed(:char(' '), help: "tend the fire")
        or ui.is_pressed(:enter)
        or ui.is_pressed(:escape) {
      game.resume()
    }
  })
}

fn pause_dialog(edit game: App) {
  dialog("Paused", 44, () => {
    if ui.is_pressed(:char('p'), help: "carry on")
        or ui.is_pressed(:char(' '))
        or ui.is_pressed(:escape) {
      game.resume()
    }

    offer_new_night(edit game)
  })
}

fn sunrise_dialog(edit game: App) {
  dialog("Dawn", 44, () => {
    for goal in goals.timetable(game.night.day) {
      line([goal_mark(game.night, goal), Run { text: goal.title }])
    }

    ui.label("")
    ui.label(verdict(game.night.progress.met_count()), style: strong)
    ui.label("")
    offer_new_night(edit game)
  })
}

table verdict(goals_met: Int) -> Str {
  5     => "A perfect night. You keep the fire."
  3..=4 => "A good night. They'll camp again."
  1..=2 => "A smoky night, but it had its moments."
  else  => "A cold night. Try more twigs and gaps."
}

fn offer_new_night(edit game: App) {
  if ui.is_pressed(:char('n'), help: "new night") { game.start_new_night(Random.below(1 << 32)) }
}

// A dialog takes every key, so each one has to offer quitting for itself.
fn dialog(title: Str, width: Size, children: fn()) {
  ui.dialog(title, title, width: :fixed(width), () => {
    children()
    if ui.is_pressed(:char('q'), help: "quit") { ui.quit() }
    ui.key_help()
  })
}

fn camp(game: App) {
  line(goal_bar(game.night))
  ui.canvas((edit frame) => scene.draw(edit frame, game.night, game.hand, game.has_color))
  if game.notice_text() is some(notice) {
    ui.label(" {notice}", style: alert)
  } else {
    ui.label(" {advice.next_step(game.night)}")
  }

  line(tool_bar(game))
  hurry = if game.is_hurrying { "slow down" } else { "hurry" }
  ui.label(" {tool_help(game.hand.tool)}   f {hurry}   p pause   ? help   q quit", style: faint)
}

fn line(runs: [Run]) {
  ui.canvas(height: :fixed(1), (edit frame) => frame.put_row(0, 0, runs))
}

const meter_width = 12

fn goal_bar(now: Night) -> List<Run> {
  goal = now.goal()
  filled = (now.progress.share(goal) * F64(meter_width)).to_int_clamped(0, meter_width)
  var runs: List<Run> = [
    Run { text: " {now.day.title} {hours.clock_text(now.tick).pad_start(8)}   ", style: strong },
  ]
  for each_goal in goals.timetable(now.day) { runs.push(goal_mark(now, each_goal)) }
  runs.push(Run { text: "  {goal.title}", style: strong })
  if goal != :ember {
    runs.push(Run { text: " by {hours.clock_text(goal.end(now.day))}  " })
    runs.push(Run {
      text: "█".repeat(filled),
      style: if now.progress.is_met(goal) { good } else { alert },
    })

    runs.push(Run { text: "░".repeat(meter_width - filled), style: faint })
  }

  runs
}

fn goal_mark(now: Night, goal: Goal) -> Run {
  if now.progress.is_met(goal) { return Run { text: "✓ ", style: good } }
  if now.tick >= goal.end(now.day) { return Run { text: "✗ ", style: bad } }
  Run { text: "· ", style: faint }
}

fn tool_bar(game: App) -> List<Run> {
  var runs = List<Run>()
  for (key, tool) in tool_keys {
    title = match tool {
      :wood(kind) => "{kind.title} ×{game.night.stock(kind)}"
      :poker => "poker"
      :matches => "match ×{game.night.matches}"
    }

    runs.push(Run { text: " {key} {title} ", style: Style { reverse: tool == game.hand.tool } })
    runs.push(Run { text: " " })
  }

  runs
}

table tool_help(tool: Tool) -> Str {
  :wood(_) => "←→ aim   Space drop"
  :poker   => "←→↑↓ aim   a d push"
  :matches => "←→↑↓ aim   Space strike"
}
