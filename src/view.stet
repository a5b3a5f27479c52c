// What the screen shows, and what each key does.
import extra/term_ui as ui
import extra/tui { Frame, Run, Style }
import ./app { App }
import ./hand { Tool }
import ./hours
import ./scene

// The scene has a line of text above it, and three below.
const min_rows = scene.min_rows + 4

const strong = Style { bold: true }
const faint = Style { dim: true }
const alert = Style { color: :yellow, bold: true }

// This runs again after every key or timer, so change the state only inside a handler, such as
// `if ui.is_pressed(…)` or `if ui.every(…)`.
pub fn show(edit game: App) {
  ui.with_size((columns, rows) => {
    if columns < scene.min_columns or rows < min_rows {
      ui.text("The night is paused. Make the terminal at least {scene.min_columns} by {min_rows}.")
    } else {
      camp(game)
      play(edit game)
    }
  })

  if ui.is_pressed(:char('q')) { ui.quit() }
}

const tool_keys: [(Char, Tool)] = [
  ('1', :wood(:twig)),
  ('2', :wood(:log)),
  ('3', :wood(:branch)),
  ('4', :poker),
  ('5', :matches),
]

fn play(edit game: App) {
  if ui.every("beat", hours.tick_length) { game.beat() }
  for (key, tool) in tool_keys {
    if ui.is_pressed(:char(key)) { game.hand.pick_up(tool) }
  }

  if ui.is_pressed(:left) { game.hand.move(:left) }
  if ui.is_pressed(:right) { game.hand.move(:right) }
  if ui.is_pressed(:up) { game.hand.reach(1) }
  if ui.is_pressed(:down) { game.hand.reach(-1) }
  if ui.is_pressed(:char(' ')) { game.use_tool() }
  if ui.is_pressed(:char('a')) { game.push(:left) }
  if ui.is_pressed(:char('d')) { game.push(:right) }
}

fn camp(game: App) {
  ui.label(" {hours.clock_text(game.night.tick)}", style: strong)
  ui.canvas((edit frame) => scene.draw(edit frame, game.night, game.hand, game.has_color))
  ui.label(" {game.notice_text() else ""}", style: alert)
  line(tool_bar(game))
  ui.label(" {tool_help(game.hand.tool)}   q quit", style: faint)
}

fn line(runs: [Run]) {
  ui.canvas(height: :fixed(1), (edit frame) => frame.put_row(0, 0, runs))
}

fn tool_bar(game: App) -> List<Run> {
  var runs = List<Run>()
  for (key, tool) in tool_keys {
    title = match tool {
      :wood(kind) => "{kind.title} ×{game.night.stock(kind)}"
      :poker => "poker"
      :matches => "match ×{game.night.matches}"
    }

    runs.push(Run { text: " {key} {title} ", style: Style { reverse: tool == game.hand.tool } })
    runs.push(Run { text: " " })
  }

  runs
}

table tool_help(tool: Tool) -> Str {
  :wood(_) => "←→ aim   Space drop"
  :poker   => "←→↑↓ aim   a d push"
  :matches => "←→↑↓ aim   Space strike"
}
