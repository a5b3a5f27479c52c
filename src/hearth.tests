// A ring for a test, here or in another module. `heaps` has each heap's column and size, and the
// pieces are laid in turn.
pub fn ring_with(heaps: [(Column, Size)] = [], pieces: [(Kind, Column)] = []) -> Hearth {
  var bed = Coals.new()
  for (column, heap) in heaps { bed.add(column, heap) }
  var fire = Hearth.new(bed)
  for (kind, column) in pieces { lay(edit fire, kind, column) }
  fire
}

// A large heap in each column from the first to the last.
pub fn bed_across(first: Column, last: Column) -> List<(Column, Size)> {
  List.filled_by(last - first + 1, index => (first + index, 60))
}

// Drops a piece, and lets it land. Nothing burns away in tick 1, so the heaps stay whole.
pub fn lay(edit fire: Hearth, kind: Kind, column: Column) {
  expect fire.drop(kind, column)
  for _ in 0..ring.rows { fire.tick(false, 1) }
}

// Returns the most segments that were in flames at once.
fn Hearth.run(edit self, seconds: Size) -> Int {
  var most = 0
  for tick in 0..10 * seconds {
    @tick(false, tick)
    most = max(most, @flame_count())
  }

  most
}

test "a match lights a twig, which burns to coals and goes out" {
  var fire = ring_with(pieces: [(:twig, 6)])
  fire.hold_match(6, 0)
  expect fire.run(20) == 3
  expect fire.stack.pieces.is_empty() and fire.has_ember()
  expect fire.run(10) == 0 and not fire.has_ember()
}

test "a flame counts as an ember before it has left any coals" {
  var fire = ring_with(pieces: [(:twig, 6)])
  expect not fire.has_ember()
  fire.hold_match(6, 0)
  expect fire.run(2) > 0
  expect fire.coals.fuel() == 0 and fire.has_ember()
}

test "a match alone lights neither a log nor a wet branch" {
  var fire = ring_with(pieces: [(each(Kind.log, Kind.branch), 4)])
  fire.hold_match(4, 0)
  expect fire.run(20) == 0
}

test "a match lights the wood that it's held to, and burns for two and a half seconds" {
  var fire = ring_with(pieces: [(:log, 4), (:log, 4), (:log, 4), (:twig, 5)])
  fire.hold_match(6, 3)
  for tick in 0..24 { fire.tick(false, tick) }
  expect fire.stack.segment_at(6, 3)?.is_burning == true and fire.lit_match is not none
  expect fire.stack.segment_at(6, 0)?.heat == wood.night_air
  fire.tick(false, 24)
  expect fire.lit_match is none
}

test "rain takes heat from the hearth's coals, unless they have a roof" {
  is_roofed = each(false, true)
  roof: List<(Kind, Column)> = if is_roofed { [(:twig, 2), (:branch, 4)] } else { [] }
  var dry = ring_with([(7, 60)], roof)
  var wet = copy dry
  dry.tick(false, 1)
  wet.tick(true, 1)
  expect dry.open_glow() == 380
  expect (wet.escaping.sum() < dry.escaping.sum()) == not is_roofed
}

test "twigs light a log that's laid across them" {
  var fire = ring_with(pieces: [(:twig, 4), (:twig, 8), (:log, 5)])
  fire.hold_match(4, 0)
  _ = fire.run(3)
  fire.hold_match(10, 0)
  _ = fire.run(25)
  expect fire.count(segment => segment.kind == :log and segment.is_burning) >= 3
}

test "a log laid flat on coals smothers them, but a gap beside it lets it catch" {
  var smothered = ring_with(bed_across(5, 9), [(:log, 5)])
  expect smothered.run(60) == 0 and smothered.has_ember()

  var vented = ring_with(bed_across(5, 9), [(:log, 2), (:log, 8)])
  expect vented.run(60) >= 4
}

test "one bundle of twigs can't dry a wet branch" {
  var fire = ring_with(pieces: [(:twig, 6)])
  fire.hold_match(7, 0)
  _ = fire.run(3)
  expect fire.drop(:branch, 4)
  _ = fire.run(30)
  expect fire.count(segment => segment.kind == :branch and segment.water > 0) == 7
}

test "a wet branch over a good fire steams first, and then burns" {
  var fire = ring_with(bed_across(4, 10), [(:log, 0), (:log, 10), (:log, 3), (:branch, 6)])
  _ = fire.run(10)
  expect fire.count(segment => segment.kind == :branch and segment.is_steaming()) > 0
  expect fire.count(segment => segment.kind == :branch and segment.is_burning) == 0
  _ = fire.run(30)
  expect fire.count(segment => segment.kind == :branch and segment.is_burning) > 0
}

test "a wet branch that drops over the chimney puts the flames out" {
  var fire = ring_with(bed_across(5, 9), [(:log, 2), (:log, 8)])
  expect fire.run(20) > 0
  expect fire.drop(:branch, 4)
  _ = fire.run(2)
  expect fire.flame_count() == 0 and fire.has_ember()
}

type Move =
  | drop(Kind, Column)
  | nudge(Column, Row, Side)
  | take_back(Column, Row)
  | light(Column, Row)
  | wait
  | rain

type Moves = List<Move> where it.size <= 30

// A plain search for the sky, which shares nothing with air.stet.
fn can_breathe(wood_stack: Stack, start: (Int, Int)) -> Bool {
  var seen = Set.of([start]), waiting: List<(Int, Int)> = [start]
  while waiting.pop() is some((x, y)) {
    for (column, row) in [(x - 1, y), (x + 1, y), (x, y - 1), (x, y + 1)] {
      if row < 0 or seen.has((column, row)) { continue }
      if column < 0 or column > 14 or row > 6 { return true }
      if wood_stack.segment_at(column, row) is some(found) and found.kind != :twig { continue }
      seen.add((column, row))
      waiting.push((column, row))
    }
  }

  false
}

// A piece's row, its first column, and the kind of each segment.
type Placed = (Int, Int, List<Int>)

fn layout(wood_stack: Stack) -> List<Placed> {
  wood_stack.pieces
    .map(
      piece => (Int(piece.row), Int(piece.column), piece.segments.map(segment => Int(segment.kind)))
    )
    .sorted()
}

fn is_spent(segment: wood.Segment) -> Bool { segment.fuel <= segment.kind.coal_fuel }

// A plain model of crumbling and falling, which shares nothing with stack.stet.
fn layout_after_tick(wood_stack: Stack) -> List<Placed> {
  var sound_cells = Set<(Int, Int)>(), stretches = List<Placed>()
  for piece in wood_stack.pieces {
    var is_broken = true
    for at, segment in piece.segments {
      if not is_spent(segment) {
        if is_broken { stretches.push((piece.row, piece.column + at, [])) }
        stretches[stretches.size - 1].2.push(Int(segment.kind))
        sound_cells.add((piece.row, piece.column + at))
      }

      is_broken = is_spent(segment)
    }
  }

  stretches
    .map(((row, column, kinds)) => {
      is_held = row == 0 or any at in 0..kinds.size { sound_cells.has((row - 1, column + at)) }
      (if is_held { row } else { row - 1 }, column, kinds)
    })
    .sorted()
}

// Runs one tick and checks it. Returns whether wood both crumbled and fell in it.
fn Hearth.checked_tick(edit self, is_raining: Bool, tick: Size, gale: Side? = none) -> Bool {
  before = copy @stack
  @tick(is_raining, tick, gale)
  expect layout(@stack) == layout_after_tick(before)

  var spent_cells = List<(Column, Row)>()
  for piece in before.pieces {
    for at, segment in piece.segments {
      if is_spent(segment) { spent_cells.push((piece.column + at, piece.row)) }
    }
  }

  expect @crumbled.sorted() == spent_cells.sorted()

  var has_fallen = false
  for piece in @stack.pieces {
    for at, segment in piece.segments {
      if segment.is_burning { expect can_breathe(@stack, (piece.column + at, piece.row)) }
      was = before.segment_at(piece.column + at, piece.row)
      if was.map(found => is_spent(found)) else true { has_fallen = true }
    }
  }

  has_fallen and not spent_cells.is_empty()
}

test "a stack collapses in the very tick in which its props crumble" {
  var fire =
    ring_with(bed_across(4, 10), [(:twig, 4), (:twig, 8), (:log, 5), (:twig, 6), (:branch, 4)])
  var collapses = 0
  for tick in 0..2000 {
    if fire.checked_tick(false, tick) { collapses += 1 }
  }

  expect collapses >= 2
}

test "whatever the player does, every flame can breathe and nothing hangs in the air" (
  moves: Moves,
  gale: Side?,
) {
  var fire = ring_with(bed_across(4, 10), [(:twig, 5), (:log, 6)])
  for move in moves {
    match move {
      :drop(kind, column) => _ = fire.drop(kind, column)
      :nudge(column, row, side) => _ = fire.nudge(column, row, side)
      :take_back(column, row) => _ = fire.take_back(column, row)
      :light(column, row) => fire.hold_match(column, row)
      :wait | :rain => {}
    }

    for tick in 0..30 { _ = fire.checked_tick(move is :rain, tick, gale) }
  }

  // However few the moves were, go on until the first twigs have given way.
  for tick in 0..200 { _ = fire.checked_tick(false, tick, gale) }
}
