// Draws the stack from its highest piece down, with the first letter of each segment's kind.
fn Stack.sketch(self) -> Text {
  top = @pieces.map(piece => piece.row).max() else 0
  var lines = List<Text>()
  for row in reverse 0..=top {
    var line = ""
    for column in 0..ring.columns {
      line.add(if @segment_at(column, row) is some(found) { found.kind.name[..1] } else { "." })
    }

    lines.push(line)
  }

  lines.join("\n")
}

fn stack_of(pieces: [(Kind, Column, Row)]) -> Stack {
  var stack = Stack.new()
  for (kind, column, row) in pieces { expect stack.add(kind, column, row) }
  stack
}

fn Stack.settle(edit self) {
  for _ in 0..2 * ring.rows { @fall() }
}

test "pieces fall until they meet the ground or other wood, and may bridge a gap" {
  var stack = stack_of([(:twig, 0, 2), (:twig, 6, 3), (:branch, 1, 5), (:log, 10, 6)])
  stack.settle()
  expect stack.sketch() == """
    .bbbbbbb.......
    ttt...ttt.lllll
    """
}

test "a piece isn't added across the stones or through other wood" {
  var stack = stack_of([(:log, 5, 0)])
  expect not stack.add(:twig, 13, 0) and not stack.add(:twig, 3, 0) and not stack.add(:twig, 9, 0)
  expect stack.add(:twig, 12, 0) and stack.add(:twig, 2, 0)
}

test "nudging a prop away drops what it held" {
  var stack = stack_of([(:twig, 2, 0), (:log, 4, 1)])
  stack.settle()
  expect stack.pieces[1].row == 1
  expect stack.nudge(3, 0, :left) == :moved
  stack.fall()
  expect stack.sketch() == ".tttlllll......"
}

test "a nudge stops at the stones and at other wood" {
  var stack = stack_of([(:log, 0, 0), (:twig, 5, 0), (:twig, 12, 0)])
  expect stack.nudge(2, 0, each(Side.all)) == :blocked
  expect stack.nudge(12, 0, :right) == :blocked
  expect stack.nudge(9, 0, :left) == :missed
  expect stack.nudge(5, 0, :right) == :moved
  expect stack.sketch() == "lllll.ttt...ttt"
}

test "any heap comes to rest with wood or the ground under each piece" (
  pieces: List<(Kind, Column, Row)>,
) {
  var stack = Stack.new()
  for (kind, column, row) in pieces { _ = stack.add(kind, column, row) }
  stack.settle()
  for piece in stack.pieces {
    var is_held = piece.row == 0
    for column in piece.column..piece.end() {
      is_held = is_held or stack.segment_at(column, piece.row - 1) is not none
    }

    expect is_held
  }
}

// The warmth of a blowtorch that's held to these columns of this row, from the first to the last.
fn blowtorch(columns: (Column, Column), row: Row) -> Grid<Size> {
  var warmth: Grid<Size> = [[0; ring.columns]; ring.rows]
  for column in columns.0..=columns.1 { warmth[row][column] = 900 }
  warmth
}

// Holds a blowtorch to one cell until something crumbles.
fn Stack.burn_through(edit self, column: Column, row: Row, edit bed: Coals) -> List<(Column, Row)> {
  warmth = blowtorch((column, column), row)
  around = @air()
  for tick in 0..2000 {
    @burn(around, warmth, false, tick)
    cells = @crumble(edit bed)
    if not cells.is_empty() { return cells }
  }

  []
}

test "a log that burns through in the middle leaves coals and two pieces, and the loose one falls" {
  var stack = stack_of([(:twig, 0, 0), (:log, 1, 1)]), bed = Coals.new()
  expect stack.burn_through(3, 1, edit bed) == [(3, 1)]
  expect bed.heaps[3] == 40 and bed.fuel() == 40
  stack.fall()
  expect stack.sketch() == """
    .ll............
    ttt.ll.........
    """
}

test "a prop that burns through drops what rests on it" {
  var stack = stack_of([(:twig, 0, 0), (:log, 2, 1)]), bed = Coals.new()
  expect stack.burn_through(2, 0, edit bed) == [(2, 0)]
  stack.fall()
  expect stack.sketch() == "ttlllll........"
}

test "buried wood doesn't burn, however hot it gets" {
  var stack = stack_of([(:log, 3, 0), (:log, 3, 1)]), bed = Coals.new()
  expect stack.burn_through(5, 0, edit bed).is_empty()
  expect stack.segment_at(5, 0)?.fuel == 140
}

// Keeps these columns of this row hot, and returns how much fuel the stack loses.
fn Stack.blaze(edit self, columns: (Column, Column), row: Row, gale: Side?, ticks: Size) -> Int {
  warmth = blowtorch(columns, row)
  before = @pieces.sum(piece => piece.segments.sum(segment => segment.fuel))
  around = @air()
  for tick in 0..ticks { @burn(around, warmth, false, tick, gale) }
  before - @pieces.sum(piece => piece.segments.sum(segment => segment.fuel))
}

test "a piece is taken back by any of its segments, even from under other wood, which then falls" {
  var stack = stack_of([(:twig, 0, 0), (:log, 3, 0), (:twig, 8, 0), (:twig, 4, 1)])
  expect stack.take_back(3, 1) == :missed
  expect stack.take_back(each(3..=7), 0) == :taken(:log)
  expect stack.sketch() == """
    ....ttt........
    ttt.....ttt....
    """
  stack.fall()
  expect stack.sketch() == "ttt.ttt.ttt...."
}

test "a flame at one end keeps the whole piece in the ring" {
  var stack = stack_of([(:branch, 0, 0)])
  expect stack.blaze((6, 6), 0, none, 150) > 0
  before = copy stack
  expect stack.take_back(each(0..7), 0) == :burning and stack == before
}

test "a piece that has lost a single unit of fuel stays, once its flame is out" {
  var stack = stack_of([(each(Kind.all), 0, 0)])
  while stack.blaze((2, 2), 0, none, 1) == 0 {}

  // No flame takes fuel in tick 1.
  for _ in 0..30 {
    stack.burn(stack.air(), [[0; ring.columns]; ring.rows], false, 1)
  }

  before = copy stack
  expect stack.take_back(0, 0) == :partly_burned and stack == before
}

test "the stubs of a broken piece stay, though no flame has touched them" {
  var stack = stack_of([(:log, 0, 0)]), bed = Coals.new()
  expect stack.burn_through(2, 0, edit bed) == [(2, 0)]
  column = each(0, 1, 3, 4)
  expect stack.segment_at(column, 0)?.fuel == 140 and stack.take_back(column, 0) == :partly_burned
}

// What a log in columns 7 to 11 loses in three seconds, once it's in flames from end to end.
fn log_loss(row: Row, others: [(Kind, Column, Row)], gale: Side?) -> Int {
  var stack = stack_of(others)
  expect stack.add(:log, 7, row)
  _ = stack.blaze((7, 11), row, none, 60)
  stack.blaze((7, 11), row, gale, 30)
}

test "the gale doubles what a log loses, unless unlit log or branch lies upwind in its row" {
  calm = log_loss(1, [], none)
  expect calm == 27 and log_loss(1, [], each(Side.all)) == 2 * calm

  windbreak = each(Kind.branch, Kind.log)
  expect log_loss(1, [(windbreak, 0, 1)], :right) == log_loss(1, [(windbreak, 0, 1)], none)
  expect log_loss(1, [(windbreak, 0, 1)], :left) == 2 * log_loss(1, [(windbreak, 0, 1)], none)
  expect log_loss(1, [(windbreak, 0, each(0, 2))], :right) == 2 * calm
  expect log_loss(1, [(:twig, 0, 1)], :right) == 2 * calm
}

test "a branch shelters a log across a gap" {
  stack = stack_of([(:branch, 0, 1), (:log, 10, 1)])
  expect not stack.is_exposed(10, 1, :right)
}

test "the bottom row is sheltered in either wind" {
  expect log_loss(0, [], each(Side.all)) == log_loss(0, [], none) > 0
}

test "a branch's own wet ends shelter its middle in either wind" {
  var calm = stack_of([(:branch, 4, 1)])
  _ = calm.blaze((6, 8), 1, none, 150)
  var blown = copy calm
  expect blown.blaze((6, 8), 1, each(Side.all), 30) == 15
  expect calm.blaze((6, 8), 1, none, 30) == 15
}

// A plain model, which walks upwind a cell at a time.
fn Stack.feels_gale(self, column: Column, row: Row, gale: Side?) -> Bool {
  if gale is none or row == 0 { return false }
  var upwind: Int = column
  loop {
    upwind += if gale == :right { -1 } else { 1 }
    if upwind is not 0..=14 { return true }
    found = @segment_at(upwind, row) else continue
    if found.kind != :twig and not found.is_burning { return false }
  }
}

type LowRow = Int where 0 <= it <= 2

test "in any stack, the gale takes double from just the flames that a plain model exposes" (
  pieces: List<(Kind, Column, LowRow)>,
  is_hot: Grid<Bool>,
  gale: Side?,
) {
  var lit = stack_of([(:log, 5, 1)])
  for (kind, column, row) in pieces { _ = lit.add(kind, column, row) }
  var warmth: Grid<Size> = [[0; ring.columns]; ring.rows]
  for row, line in is_hot {
    for column, hot in line {
      warmth[row][column] = if hot { 2000 } else { 0 }
    }
  }

  around = lit.air()
  for tick in 0..60 { lit.burn(around, warmth, false, tick) }

  // Each flame is watched for one whole period of its own.
  for (faces, period) in [(1, 7), (2, 6), (3, 5), (4, 5)] {
    var blown = copy lit
    for tick in 0..period { blown.burn(around, warmth, false, tick, gale) }
    for index, piece in lit.pieces {
      for at, segment in piece.segments {
        column = piece.column + at
        if around.open_faces(column, piece.row) != faces { continue }
        pace = if lit.feels_gale(column, piece.row, gale) { 2 } else { 1 }
        lost = segment.fuel - blown.pieces[index].segments[at].fuel
        expect lost == if segment.is_burning { pace } else { 0 }
      }
    }
  }
}
