// The fire as a whole: the stack, the coals under it, and the air and heat that move between them.
import ./air { Air }
import ./coals { Coals }
import ./heat { Heat }
import ./ring { Column, Grid, Row, Side }
import ./stack { Nudge, Piece, Stack, TakeBack }
import ./wood { Kind }

// A match is enough to light a twig, but not to dry a log.
pub const match_heat = 400
pub const match_ticks = 25

pub data Match { column: Column, row: Row, ticks_left: Size }

// The fields after `coals` describe the last tick. `flames` is the heat that each cell gave off,
// `escaping` is what left the top of the ring, and `crumbled` lists the cells that became coals.
pub type Hearth {
  pub readonly stack: Stack,
  pub readonly coals: Coals,
  pub readonly air: Air,
  pub readonly flames: Grid<Size> = [[0; ring.columns]; ring.rows],
  pub readonly escaping: [Size; ring.columns] = [0; ring.columns],
  pub readonly crumbled: List<(Column, Row)> = [],
  pub readonly lit_match: Match? = none,
}

pub spec fn Hearth.fuel(self) -> Int { stack.fuel_in(@stack.pieces) + @coals.heaps.sum() }

pub fn Hearth.new(take bed: Coals) -> Hearth {
  empty = Stack.new()
  Hearth { air: empty.air(), stack: empty, coals: bed }
}

// Lets go of a piece in the top row. Returns false if the stack is in the way.
pub fn Hearth.drop(edit self, kind: Kind, column: Column) -> Bool {
  claim @fuel() == (old self).fuel() + (if result { kind.length * kind.fuel } else { 0 })

  @stack.add(kind, column, ring.rows - 1)
}

pub fn Hearth.nudge(edit self, column: Column, row: Row, side: Side) -> Nudge {
  claim @fuel() == (old self).fuel()

  @stack.nudge(column, row, side)
}

pub fn Hearth.take_back(edit self, column: Column, row: Row) -> TakeBack {
  claim @fuel()
    == (old self).fuel() - (if result is :taken(kind) { kind.length * kind.fuel } else { 0 })

  @stack.take_back(column, row)
}

pub fn Hearth.rake(edit self, column: Column, side: Side) -> Bool {
  claim @fuel() == (old self).fuel()

  @coals.rake(column, side)
}

pub fn Hearth.hold_match(edit self, column: Column, row: Row) {
  claim @fuel() == (old self).fuel()

  @lit_match = Match { column, row, ticks_left: match_ticks }
}

pub fn Hearth.put_out_match(edit self) { @lit_match = none }

// All that a tick does to the wood: what has burned through crumbles, what's then loose falls a
// row, and each segment burns where it has come to lie.
pub spec fn has_ticked(before: Hearth, after: Hearth) -> Bool {
  stack.is_air_of(after.air, after.stack.pieces) and any standing: Stack {
    stack.has_crumbled(before.stack.pieces, standing.pieces) and any fallen: Stack {
      stack.has_fallen(standing.pieces, fallen.pieces)
        and stack.has_burned(fallen.pieces, after.stack.pieces, after.air)
    }
  }
}

// The rule of falling, without the steps in between: a piece that doesn't break comes down a row
// exactly when there's nothing left beneath it, even in the tick in which its prop gives way.
pub spec fn loose_pieces_fell(before: [Piece], after: [Piece]) -> Bool {
  every piece in before {
    drop = if stack.has_nothing_left_beneath(before, piece) { 1 } else { 0 }
    not stack.is_sound(piece) or any now in after {
      now.column == piece.column
        and now.row == piece.row - drop
        and now.segments.size == piece.segments.size
    }
  }
}

// Whether each heap of coals gained just what crumbled above it, and then lost no more than one
// unit and a fiftieth.
pub spec fn coals_are_fed(before: Hearth, after: Hearth) -> Bool {
  every column in 0..ring.columns {
    fed = before.coals.heaps[column] + stack.crumbling_in(before.stack.pieces, column)
    fed - 1 - fed / 50 <= after.coals.heaps[column] <= fed
  }
}

// Runs the tick with this number. `gale` is the side that a gale blows toward, if there is one.
pub fn Hearth.tick(edit self, is_raining: Bool, tick: Size, gale: Side? = none) {
  claim @fuel() <= (old self).fuel()
  claim Stack.fall.calls.size == 1
  claim stack.is_air_of(@air, @stack.pieces) and stack.every_flame_has_air(@air, @stack.pieces)
  claim has_ticked(old self, self)
  claim loose_pieces_fell((old @stack).pieces, @stack.pieces)
  claim coals_are_fed(old self, self)

  @crumbled = @stack.crumble(edit @coals)
  @settle()
  @flames = flames_of(@stack, @air)
  spread = @heat(@flames, is_raining)
  @escaping = spread.escaping
  @burn(spread.warmth, is_raining, tick, gale)
}

// The next three are steps of a tick, which trial.stet also takes on a copy of the fire.

// Drops each loose piece by a row, and finds the air around the wood where it then lies.
pub fn Hearth.settle(edit self) {
  @stack.fall()
  @air = @stack.air()
}

// The heat from these flames, the coals and any match that's lit.
pub fn Hearth.heat(self, flames: Grid<Size>, is_raining: Bool) -> Heat {
  var glows: [Size; ring.columns] = [0; ring.columns]
  for column in 0..ring.columns { glows[column] = @coals.glow(@air, column, is_raining) }

  var spread = heat.spread(@air, flames, glows)
  if @lit_match is some(lit) { spread.warmth[lit.row][lit.column] += match_heat }
  spread
}

// Burns the wood in this warmth, and the coals and the match, for one tick.
pub fn Hearth.burn(
  edit self,
  warmth: Grid<Size>,
  is_raining: Bool,
  tick: Size,
  gale: Side? = none,
) {
  proved require stack.is_air_of(@air, @stack.pieces)

  @stack.burn(@air, warmth, is_raining, tick, gale)
  @coals.burn(@air, tick)
  if @lit_match is some(lit) {
    @lit_match = if lit.ticks_left > 1 {
      Match { ..lit, ticks_left: lit.ticks_left - 1 }
    } else {
      none
    }
  }
}

fn flames_of(burning: Stack, around: Air) -> Grid<Size> {
  var flames: Grid<Size> = [[0; ring.columns]; ring.rows]
  for piece in burning.pieces {
    for at, segment in piece.segments {
      column = piece.column + at
      flames[piece.row][column] = segment.flame(around.open_faces(column, piece.row))
    }
  }

  flames
}

pub fn Hearth.count(self, is_counted: fn(wood.Segment) -> Bool) -> Int {
  @stack.pieces.sum(piece => piece.segments.count(is_counted))
}

// How many segments are in flames.
pub fn Hearth.flame_count(self) -> Int { @count(segment => segment.is_burning) }

pub fn Hearth.has_ember(self) -> Bool { @coals.fuel() > 0 or @flame_count() > 0 }

// The heat of all the coals that aren't banked, leaving rain aside.
pub fn Hearth.open_glow(self) -> Size {
  var total = 0
  for column in 0..ring.columns {
    if not coals.is_banked(@air, column) { total += @coals.glow(@air, column, false) }
  }

  total
}
