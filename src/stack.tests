// Draws the stack from its highest piece down, with the first letter of each segment's kind.
fn Stack.sketch(self) -> Text {
  top = @pieces.map(piece => piece.row).max() else 0
  var lines = List<Text>()
  for row in reverse 0..=top {
    var line = ""
    for column in 0..ring.columns {
      line.add(if @segment_at(column, row) is some(found) { found.kind.name[..1] } else { "." })
    }

    lines.push(line)
  }

  lines.join("\n")
}

fn stack_of(pieces: [(Kind, Column, Row)]) -> Stack {
  var stack = Stack.new()
  for (kind, column, row) in pieces { expect stack.add(kind, column, row) }
  stack
}

fn Stack.settle(edit self) {
  for _ in 0..2 * ring.rows { @fall() }
}

test "pieces fall until they meet the ground or other wood, and may bridge a gap" {
  var stack = stack_of([(:twig, 0, 2), (:twig, 6, 3), (:branch, 1, 5), (:log, 10, 6)])
  stack.settle()
  expect stack.sketch() == """
    .bbbbbbb.......
    ttt...ttt.lllll
    """
}

test "a piece isn't added across the stones or through other wood" {
  var stack = stack_of([(:log, 5, 0)])
  expect not stack.add(:twig, 13, 0) and not stack.add(:twig, 3, 0) and not stack.add(:twig, 9, 0)
  expect stack.add(:twig, 12, 0) and stack.add(:twig, 2, 0)
}

test "nudging a prop away drops what it held" {
  var stack = stack_of([(:twig, 2, 0), (:log, 4, 1)])
  stack.settle()
  expect stack.pieces[1].row == 1
  expect stack.nudge(3, 0, :left) == :moved
  stack.fall()
  expect stack.sketch() == ".tttlllll......"
}

test "a nudge stops at the stones and at other wood" {
  var stack = stack_of([(:log, 0, 0), (:twig, 5, 0), (:twig, 12, 0)])
  expect stack.nudge(2, 0, each(Side.all)) == :blocked
  expect stack.nudge(12, 0, :right) == :blocked
  expect stack.nudge(9, 0, :left) == :missed
  expect stack.nudge(5, 0, :right) == :moved
  expect stack.sketch() == "lllll.ttt...ttt"
}

test "any heap comes to rest with wood or the ground under each piece" (
  pieces: List<(Kind, Column, Row)>,
) {
  var stack = Stack.new()
  for (kind, column, row) in pieces { _ = stack.add(kind, column, row) }
  stack.settle()
  for piece in stack.pieces {
    var is_held = piece.row == 0
    for column in piece.column..piece.end() {
      is_held = is_held or stack.segment_at(column, piece.row - 1) is not none
    }

    expect is_held
  }
}

// Holds a blowtorch to one cell until something crumbles.
fn Stack.burn_through(edit self, column: Column, row: Row, edit bed: Coals) -> List<(Column, Row)> {
  var warmth: Grid<Size> = [[0; ring.columns]; ring.rows]
  warmth[row][column] = 900
  around = @air()
  for tick in 0..2000 {
    @burn(around, warmth, false, tick)
    cells = @crumble(edit bed)
    if not cells.is_empty() { return cells }
  }

  []
}

test "a log that burns through in the middle leaves coals and two pieces, and the loose one falls" {
  var stack = stack_of([(:twig, 0, 0), (:log, 1, 1)]), bed = Coals.new()
  expect stack.burn_through(3, 1, edit bed) == [(3, 1)]
  expect bed.heaps[3] == 40 and bed.fuel() == 40
  stack.fall()
  expect stack.sketch() == """
    .ll............
    ttt.ll.........
    """
}

test "a prop that burns through drops what rests on it" {
  var stack = stack_of([(:twig, 0, 0), (:log, 2, 1)]), bed = Coals.new()
  expect stack.burn_through(2, 0, edit bed) == [(2, 0)]
  stack.fall()
  expect stack.sketch() == "ttlllll........"
}

test "buried wood doesn't burn, however hot it gets" {
  var stack = stack_of([(:log, 3, 0), (:log, 3, 1)]), bed = Coals.new()
  expect stack.burn_through(5, 0, edit bed).is_empty()
  expect stack.segment_at(5, 0)?.fuel == 140
}
