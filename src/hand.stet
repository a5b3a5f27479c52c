// What the player is holding, and where. It turns key presses into the night's actions.
import ./night { Action }
import ./ring { Column, Reach, Row, Side, in_coals }
import ./stack { Stack }
import ./wood { Kind, Segment }

pub type Tool = wood(Kind) | poker | matches

// A piece of wood is aimed by its middle, so `column` stops short of the stones.
pub type Hand {
  pub readonly tool: Tool = :wood(:twig),
  pub readonly column: Column = 7,
  pub readonly row: Reach = 0,
}
  // Held wood is always over the ring, and only the poker reaches into the coals.
  claim if @tool is :wood(kind) { kind.length / 2 <= @column < ring.columns - kind.length / 2 }
  claim @tool == :poker or @row >= 0

pub fn Hand.new() -> Hand { Hand {} }

pub fn Hand.pick_up(edit self, tool: Tool) { @hold(tool, @column, @row) }

pub fn Hand.move(edit self, side: Side) { @hold(@tool, @column + side.step, @row) }

// Wood is always dropped from the top, so reaching up or down with it picks up the poker instead.
pub fn Hand.reach(edit self, step: Int) {
  if @tool is :wood(_) { @tool = :poker } else { @hold(@tool, @column, @row + step) }
}

fn Hand.hold(edit self, tool: Tool, column: Int, row: Int) {
  @tool = tool
  overhang = if @tool is :wood(kind) { kind.length / 2 } else { 0 }
  @column = column.clamp(overhang, ring.columns - 1 - overhang)
  @row = row.clamp(if @tool is :poker { in_coals } else { 0 }, ring.rows - 1)
}

// Where the first segment of this kind of piece is, when it's in the hand.
pub fn Hand.start_of(self, kind: Kind) -> Column { @column - kind.length / 2 }

// Drops the wood or strikes the match. The poker needs a direction, so it has `push` instead.
pub fn Hand.use_tool(self) -> Action? {
  claim never panics

  match @tool {
    :wood(kind) => :drop(kind, @start_of(kind))
    :matches => :strike_match(@column, @row)
    :poker => none
  }
}

pub fn Hand.push(self, side: Side) -> Action {
  if @row == in_coals { :rake(@column, side) } else { :nudge(@column, @row, side) }
}

pub fn Hand.take_back(self) -> Action { :take_back(@column, @row) }

// The wood at the tip of the poker or the match.
pub fn Hand.touched_in(self, laid: Stack) -> Segment? { laid.segment_at(@column, try Row.of(@row)) }
