// The pieces of wood in the ring: where they lie, and how they fall, slide, burn and break.
import ./air { Air }
import ./coals { Coals }
import ./ring { Column, Grid, Row, Side }
import ./wood { Kind, Segment, Surroundings }

// A piece lies flat, with its first segment at `column`.
pub data Piece { column: Column, row: Row, segments: List<Segment> }

// The column just past its last segment.
pub fn Piece.end(self) -> Int { @column + @segments.size }

fn Piece.overlaps(self, start: Int, end: Int, row: Int) -> Bool {
  @row == row and @column < end and start < @end()
}

pub type Stack { pub readonly pieces: List<Piece> = [] }
  // Wood never leaves the ring, or passes through other wood.
  claim every piece in @pieces { 0 < piece.segments.size <= ring.columns - piece.column }
  claim every i in 0..@pieces.size {
    every j in 0..@pieces.size { i == j or are_apart(@pieces[i], @pieces[j]) }
  }

spec fn are_apart(a: Piece, b: Piece) -> Bool { a.row != b.row or not share_a_column(a, b) }

spec fn share_a_column(a: Piece, b: Piece) -> Bool {
  max(a.column, b.column) < min(a.column + a.segments.size, b.column + b.segments.size)
}

spec fn covers(piece: Piece, column: Int, row: Int) -> Bool {
  piece.row == row and piece.column <= column < piece.column + piece.segments.size
}

pub spec fn has_wood_at(pieces: [Piece], column: Int, row: Int) -> Bool {
  any piece in pieces { covers(piece, column, row) }
}

pub spec fn has_nothing_beneath(pieces: [Piece], piece: Piece) -> Bool {
  piece.row > 0 and every other in pieces {
    other.row != piece.row - 1 or not share_a_column(other, piece)
  }
}

pub spec fn is_sound(piece: Piece) -> Bool {
  every segment in piece.segments { not segment.is_burned_through() }
}

pub spec fn has_nothing_left_beneath(pieces: [Piece], piece: Piece) -> Bool {
  piece.row > 0 and every other in pieces {
    every at, segment in other.segments {
      segment.is_burned_through() or not covers(piece, other.column + at, other.row + 1)
    }
  }
}

// Whether `after` is `before` with each piece that had nothing beneath it one row lower, and with
// nothing else changed.
pub spec fn has_fallen(before: [Piece], after: [Piece]) -> Bool {
  after.size == before.size and every i, piece in before {
    after[i].row == piece.row - (if has_nothing_beneath(before, piece) { 1 } else { 0 })
      and after[i].column == piece.column
      and after[i].segments == piece.segments
  }
}

// Whether `part` is a stretch of `whole`, unchanged and where it was, and ends on each side only
// where `whole` ends or has burned through.
spec fn is_cut_from(part: Piece, whole: Piece) -> Bool {
  start = part.column - whole.column
  end = start + part.segments.size
  part.row == whole.row
    and 0 <= start <= end <= whole.segments.size
    and (every at, segment in part.segments { segment == whole.segments[start + at] })
    and (start == 0 or whole.segments[start - 1].is_burned_through())
    and (end == whole.segments.size or whole.segments[end].is_burned_through())
}

spec fn are_cut_from(parts: [Piece], wholes: [Piece]) -> Bool {
  every part in parts {
    any whole in wholes { is_cut_from(part, whole) }
  }
}

spec fn keeps_sound_wood(before: [Piece], after: [Piece]) -> Bool {
  every piece in before {
    every at, segment in piece.segments {
      segment.is_burned_through() or has_wood_at(after, piece.column + at, piece.row)
    }
  }
}

spec fn keeps_sound_pieces(before: [Piece], after: [Piece]) -> Bool {
  every piece in before { not is_sound(piece) or after.has(piece) }
}

// Whether `after` is `before` without the segments that had burned through, and with all the rest
// where it was. Each unbroken stretch is one piece.
pub spec fn has_crumbled(before: [Piece], after: [Piece]) -> Bool {
  are_cut_from(after, before)
    and keeps_sound_wood(before, after)
    and every piece in after { is_sound(piece) }
}

// Whether `after` is `before` with the piece in this cell one column along, and with nothing else
// changed.
pub spec fn has_slid(before: [Piece], after: [Piece], column: Int, row: Int, side: Side) -> Bool {
  after.size == before.size and every i, piece in before {
    after[i].column == piece.column + (if covers(piece, column, row) { side.step } else { 0 })
      and after[i].row == piece.row
      and after[i].segments == piece.segments
  }
}

// Whether `after` is `before` with a fresh piece here, and with nothing else changed.
pub spec fn has_added(before: [Piece], after: [Piece], kind: Kind, column: Int, row: Int) -> Bool {
  added = after.last() else return false
  after[..after.size - 1] == before
    and (added.column, added.row, added.segments.size) == (column, row, kind.length)
    and every segment in added.segments { segment == Segment.new(kind) }
}

// The fuel in this column that's about to become coals.
pub spec fn crumbling_in(pieces: [Piece], column: Int) -> Int {
  pieces.sum(piece => crumbling_of(piece, column))
}

spec fn crumbling_of(piece: Piece, column: Int) -> Int {
  segment = piece.segments.get(column - piece.column) else return 0
  if segment.is_burned_through() { segment.fuel } else { 0 }
}

pub spec fn fuel_in(pieces: [Piece]) -> Int {
  pieces.sum(piece => piece.segments.sum(segment => segment.fuel))
}

pub fn Stack.new() -> Stack { Stack {} }

// Whether there's no wood in this row from `start` up to `end`.
pub fn Stack.is_clear(self, start: Int, end: Int, row: Int) -> Bool {
  not @pieces.any(piece => piece.overlaps(start, end, row))
}

pub fn Stack.segment_at(self, column: Column, row: Row) -> Segment? {
  piece = try @pieces.first_where(each => each.overlaps(column, column + 1, row))
  piece.segments[column - piece.column]
}

// The row in which a piece that's dropped over these columns would come to rest.
pub fn Stack.landing_row(self, start: Int, end: Int) -> Int {
  for row in reverse 0..ring.rows {
    if not @is_clear(start, end, row) { return row + 1 }
  }

  0
}

pub spec fn has_room_for(pieces: [Piece], kind: Kind, column: Int, row: Int) -> Bool {
  end = column + kind.length
  end <= ring.columns and every piece in pieces {
    piece.row != row or piece.column >= end or piece.column + piece.segments.size <= column
  }
}

// Puts a fresh piece here. Returns false if there's no room for it.
pub fn Stack.add(edit self, kind: Kind, column: Column, row: Row) -> Bool {
  claim fuel_in(@pieces)
    == fuel_in(old @pieces) + (if result { kind.length * kind.fuel } else { 0 })
  claim if result {
    has_added(old @pieces, @pieces, kind, column, row)
  } else {
    @pieces == old @pieces
  }

  claim result == has_room_for(old @pieces, kind, column, row)

  end = column + kind.length
  if end > ring.columns or not @is_clear(column, end, row) { return false }
  @pieces.push(Piece { column, row, segments: List.filled(kind.length, Segment.new(kind)) })
  true
}

fn Stack.is_held_up(self, piece: Piece) -> Bool {
  piece.row == 0 or not @is_clear(piece.column, piece.end(), piece.row - 1)
}

pub fn Stack.is_at_rest(self) -> Bool { @pieces.all(piece => @is_held_up(piece)) }

// Drops each loose piece by one row. Whatever rested on one is loose at the next call, so a stack
// comes down a layer at a time.
pub fn Stack.fall(edit self) {
  claim has_fallen(old @pieces, @pieces)
  claim fuel_in(@pieces) == fuel_in(old @pieces)

  @pieces = @pieces.map(piece => {
    Piece { ..piece, row: if @is_held_up(piece) { piece.row } else { piece.row - 1 } }
  })
}

// Whether there's a piece in this cell, with a free cell past its end on this side.
pub spec fn can_slide(pieces: [Piece], column: Int, row: Int, side: Side) -> Bool {
  any piece in pieces {
    ahead = if side == :left { piece.column - 1 } else { piece.column + piece.segments.size }
    covers(piece, column, row) and 0 <= ahead < ring.columns and not has_wood_at(pieces, ahead, row)
  }
}

pub type Nudge = moved | missed | blocked

// Slides the piece in this cell one column along, unless other wood or the stones are in its way.
pub fn Stack.nudge(edit self, column: Column, row: Row, side: Side) -> Nudge {
  claim fuel_in(@pieces) == fuel_in(old @pieces)
  claim if result == :moved {
    has_slid(old @pieces, @pieces, column, row, side)
  } else {
    @pieces == old @pieces
  }

  claim (result == :missed) == not has_wood_at(old @pieces, column, row)
  claim (result == :moved) == can_slide(old @pieces, column, row, side)

  index = @pieces.find_where(piece => piece.overlaps(column, column + 1, row)) else return :missed
  ahead = match side {
    :left => @pieces[index].column - 1
    :right => @pieces[index].end()
  }

  if not ring.is_inside(ahead, row) or not @is_clear(ahead, ahead + 1, row) { return :blocked }
  @pieces[index].column += side.step
  :moved
}

// Whether it has no flame, and is as long and as full of fuel as a new piece of this kind.
spec fn is_unburned(piece: Piece, kind: Kind) -> Bool {
  piece.segments.size == kind.length and every segment in piece.segments {
    segment.kind == kind and segment.fuel == kind.fuel and not segment.is_burning
  }
}

// Whether there's an unburned piece of this kind in this cell.
pub spec fn can_take_back(pieces: [Piece], column: Int, row: Int, kind: Kind) -> Bool {
  any piece in pieces { covers(piece, column, row) and is_unburned(piece, kind) }
}

// Whether `after` is `before` without the piece in this cell, and with nothing else changed.
pub spec fn has_taken_back(before: [Piece], after: [Piece], column: Int, row: Int) -> Bool {
  any i, piece in before {
    covers(piece, column, row) and after == before[..i] + before[i + 1..]
  }
}

pub type TakeBack = taken(Kind) | missed | burning | partly_burned

// Takes out the piece in this cell, whatever lies on it. The woodpile only keeps counts, so a piece
// that has lost any fuel has to stay, or that fuel would come back.
pub fn Stack.take_back(edit self, column: Column, row: Row) -> TakeBack {
  claim if result is :taken(kind) {
    has_taken_back(old @pieces, @pieces, column, row)
      and fuel_in(@pieces) == fuel_in(old @pieces) - kind.length * kind.fuel
  } else {
    @pieces == old @pieces
  }

  claim every kind: Kind {
    (result == :taken(kind)) == can_take_back(old @pieces, column, row, kind)
  }

  index = @pieces.find_where(piece => piece.overlaps(column, column + 1, row)) else return :missed
  segments = @pieces[index].segments
  if segments.any(segment => segment.is_burning) { return :burning }

  kind = segments[0].kind
  is_whole = segments.size == kind.length
    and segments.all(segment => segment.kind == kind and segment.fuel == kind.fuel)
  if not is_whole { return :partly_burned }
  _ = @pieces.remove(index)
  :taken(kind)
}

// Whether `around` was worked out for exactly these pieces.
pub spec fn is_air_of(around: Air, pieces: [Piece]) -> Bool {
  every row in 0..ring.rows {
    every column in 0..ring.columns {
      around.is_solid[row][column] == any piece in pieces {
        piece.row == row
          and piece.column <= column < piece.column + piece.segments.size
          and piece.segments[column - piece.column].kind != :twig
      }
    }
  }
}

pub spec fn every_flame_has_air(around: Air, pieces: [Piece]) -> Bool {
  every piece in pieces {
    every at, segment in piece.segments {
      if segment.is_burning { air.touches_air(around.steps, piece.column + at, piece.row) }
    }
  }
}

// Whether `after` is `before` with each segment one tick on, and with no piece moved.
pub spec fn has_burned(before: [Piece], after: [Piece], around: Air) -> Bool {
  after.size == before.size
    and every i, piece in before { has_burned_in_place(piece, after[i], around) }
}

spec fn has_burned_in_place(before: Piece, after: Piece, around: Air) -> Bool {
  after.column == before.column
    and after.row == before.row
    and after.segments.size == before.segments.size
    and every at, segment in before.segments {
      has_air = air.touches_air(around.steps, before.column + at, before.row)
      wood.is_one_tick_on(segment, after.segments[at], has_air)
    }
}

pub fn Stack.air(self) -> Air {
  claim is_air_of(result, @pieces)

  var is_solid = [[false; ring.columns]; ring.rows]
  for row in 0..ring.rows {
    for column in 0..ring.columns {
      is_solid[row][column] = @segment_at(column, row) is some(found) and found.kind.is_solid
    }
  }

  Air.around(is_solid)
}

// Whether an unlit segment of log or branch lies upwind of this cell, in a gale toward that side.
pub spec fn has_windbreak(pieces: [Piece], column: Int, row: Int, toward: Side) -> Bool {
  any piece in pieces {
    piece.row == row and any at, segment in piece.segments {
      is_upwind = if toward == :right {
        piece.column + at < column
      } else {
        piece.column + at > column
      }

      is_upwind and segment.kind != :twig and not segment.is_burning
    }
  }
}

// Whether the gale would reach a flame in this cell. `gale` is the side that it blows toward.
pub fn Stack.is_exposed(self, column: Column, row: Row, gale: Side?) -> Bool {
  claim result == (gale is some(side) and row > 0 and not has_windbreak(@pieces, column, row, side))

  toward = gale else return false
  if row == 0 { return false }
  for piece in @pieces {
    if piece.row != row { continue }
    for at, segment in piece.segments {
      is_upwind = (column - piece.column - at).sign() == toward.step
      if is_upwind and segment.kind.is_solid and not segment.is_burning { return false }
    }
  }

  true
}

fn Stack.exposure(self, gale: Side?) -> Grid<Bool> {
  claim every row in 0..ring.rows {
    every column in 0..ring.columns { result[row][column] == @is_exposed(column, row, gale) }
  }

  var exposed = [[false; ring.columns]; ring.rows]
  for row in 0..ring.rows {
    for column in 0..ring.columns { exposed[row][column] = @is_exposed(column, row, gale) }
  }

  exposed
}

// Runs one tick of every segment. `around` is this stack's air.
pub fn Stack.burn(
  edit self,
  around: Air,
  warmth: Grid<Size>,
  is_raining: Bool,
  tick: Size,
  gale: Side? = none,
) {
  proved require is_air_of(around, @pieces)
  claim is_air_of(around, @pieces) and every_flame_has_air(around, @pieces)
  claim fuel_in(@pieces) <= fuel_in(old @pieces)
  claim has_burned(old @pieces, @pieces, around)

  // Shelter is judged before anything catches, so that the order of the segments doesn't matter.
  exposed = @exposure(gale)
  for edit piece in @pieces { piece.burn(around, warmth, exposed, is_raining, tick) }
}

fn Piece.burn(
  edit self,
  around: Air,
  warmth: Grid<Size>,
  exposed: Grid<Bool>,
  is_raining: Bool,
  tick: Size,
) {
  require @end() <= ring.columns
  claim has_burned_in_place(old self, self, around)
  claim @segments.sum(segment => segment.fuel) <= (old @segments).sum(segment => segment.fuel)
  claim every at, segment in @segments {
    if segment.is_burning { air.touches_air(around.steps, @column + at, @row) }
  }

  for at in 0..@segments.size {
    column = @column + at
    surroundings = Surroundings {
      warmth: warmth[@row][column],
      open_faces: around.open_faces(column, @row),
      is_rained_on: is_raining and around.is_under_sky(column, @row),
      is_exposed: exposed[@row][column],
    }

    @segments[at].tick(surroundings, tick)
  }
}

// Turns each segment that has burned through into coals, which trickle down to the bed. What's left
// on either side of it becomes a piece of its own. Returns the cells that crumbled.
pub fn Stack.crumble(edit self, edit bed: Coals) -> List<(Column, Row)> {
  claim fuel_in(@pieces) + bed.heaps.sum() == fuel_in(old @pieces) + (old bed).heaps.sum()
  claim has_crumbled(old @pieces, @pieces)
  claim keeps_sound_pieces(old @pieces, @pieces)
  claim every piece in @pieces {
    has_nothing_beneath(@pieces, piece) == has_nothing_left_beneath(old @pieces, piece)
  }

  claim every column in 0..ring.columns {
    bed.heaps[column] == (old bed).heaps[column] + crumbling_in(old @pieces, column)
  }

  var cells = List<(Column, Row)>()
  while @find_burned_through() is some((index, at)) {
    // Breaking only ever cuts at a burned-through segment, and loses no other.
    invariant are_cut_from(@pieces, old @pieces)
    invariant keeps_sound_wood(old @pieces, @pieces)
    invariant every column in 0..ring.columns {
      bed.heaps[column] + crumbling_in(@pieces, column)
        == (old bed).heaps[column] + crumbling_in(old @pieces, column)
    }

    cells.push((@pieces[index].column + at, @pieces[index].row))
    @break_at(index, at, edit bed)
  }

  cells
}

// Returns the index of a piece, and of a segment in it.
fn Stack.find_burned_through(self) -> (Size, Size)? {
  claim if result is some((index, at)) {
    index < @pieces.size
      and at < @pieces[index].segments.size
      and @pieces[index].segments[at].is_burned_through()
  } else {
    every piece in @pieces { is_sound(piece) }
  }

  for index, piece in @pieces {
    if piece.segments.find_where(segment => segment.is_burned_through()) is some(at) {
      return (index, at)
    }
  }

  none
}

fn Stack.break_at(edit self, index: Size, at: Size, edit bed: Coals) {
  require index < @pieces.size and at < @pieces[index].segments.size
  proved require @pieces[index].segments[at].is_burned_through()
  claim fuel_in(@pieces) + bed.heaps.sum() == fuel_in(old @pieces) + (old bed).heaps.sum()
  claim are_cut_from(@pieces, old @pieces)
  claim keeps_sound_wood(old @pieces, @pieces)
  claim keeps_sound_pieces(old @pieces, @pieces)
  claim every each in 0..ring.columns {
    bed.heaps[each] + crumbling_in(@pieces, each)
      == (old bed).heaps[each] + crumbling_in(old @pieces, each)
  }

  Piece { column, row, segments } = @pieces.remove(index)
  bed.add(column + at, segments[at].fuel)
  if at > 0 {
    @pieces.push(Piece { column, row, segments: segments[..at] })
  }

  if at + 1 < segments.size {
    @pieces.push(Piece { column: column + at + 1, row, segments: segments[at + 1..] })
  }
}
