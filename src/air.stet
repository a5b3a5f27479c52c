// Which gaps in the stack are connected to open air. Air comes in from the sky and from both sides
// of the ring, and moves between cells that share a side, unless solid wood fills them. The ground
// lets none through.
import ./ring { Column, Grid, Row }

// `steps` numbers the cells in the order that the air reached them, and is none where it never did.
// The order lets the claim follow the air back to where it came in.
pub type Air { pub readonly is_solid: Grid<Bool>, pub readonly steps: Grid<Size?> }
  // Each open cell is free of solid wood, and lies at the edge or next to one that the air reached
  // sooner.
  claim is_traceable(@is_solid, @steps)
  // No such cell that touches open air is left out.
  claim is_complete(@is_solid, @steps)

pub spec fn is_outside(column: Int, row: Int) -> Bool {
  row >= 0 and (column < 0 or column >= ring.columns or row >= ring.rows)
}

// The claims don't use `ring.is_inside`, so that a slip there can't change them too.
spec fn is_in_ring(column: Int, row: Int) -> Bool { row >= 0 and not is_outside(column, row) }

spec fn is_open_before(steps: Grid<Size?>, column: Int, row: Int, step: Int) -> Bool {
  is_outside(column, row)
    or (is_in_ring(column, row) and steps[row][column] is some(reached) and reached < step)
}

spec fn is_open_in(steps: Grid<Size?>, column: Int, row: Int) -> Bool {
  is_outside(column, row) or (is_in_ring(column, row) and steps[row][column] is not none)
}

pub spec fn touches_air(steps: Grid<Size?>, column: Int, row: Int) -> Bool {
  is_open_in(steps, column - 1, row)
    or is_open_in(steps, column + 1, row)
    or is_open_in(steps, column, row - 1)
    or is_open_in(steps, column, row + 1)
}

spec fn is_traceable(is_solid: Grid<Bool>, steps: Grid<Size?>) -> Bool {
  every row in 0..ring.rows {
    every column in 0..ring.columns {
      if steps[row][column] is some(step) {
        not is_solid[row][column]
          and (is_open_before(steps, column - 1, row, step)
            or is_open_before(steps, column + 1, row, step)
            or is_open_before(steps, column, row - 1, step)
            or is_open_before(steps, column, row + 1, step))
      }
    }
  }
}

spec fn is_complete(is_solid: Grid<Bool>, steps: Grid<Size?>) -> Bool {
  every row in 0..ring.rows {
    every column in 0..ring.columns {
      is_solid[row][column] or steps[row][column] is not none or not touches_air(steps, column, row)
    }
  }
}

pub fn Air.around(is_solid: Grid<Bool>) -> Air {
  claim result.is_solid == is_solid

  var steps: Grid<Size?> = [[none; ring.columns]; ring.rows], step: Size = 0
  while next_to_open(is_solid, steps) is some((column, row)) {
    // Each cell is opened from one with a lower number, so following the numbers down leads
    // outside.
    invariant is_traceable(is_solid, steps)
    invariant every r in 0..ring.rows {
      every c in 0..ring.columns {
        if steps[r][c] is some(reached) { reached < step }
      }
    }

    steps[row][column] = step
    step += 1
  }

  Air { is_solid, steps }
}

// Finds a gap that the air is next to, but hasn't entered yet.
fn next_to_open(is_solid: Grid<Bool>, steps: Grid<Size?>) -> (Column, Row)? {
  claim if result is some((column, row)) {
    not is_solid[row][column] and steps[row][column] is none and touches_air(steps, column, row)
  } else {
    is_complete(is_solid, steps)
  }

  for row in 0..ring.rows {
    for column in 0..ring.columns {
      is_new = not is_solid[row][column] and steps[row][column] is none
      if is_new and count_open_faces(steps, column, row) > 0 { return (column, row) }
    }
  }

  none
}

fn is_open_cell(steps: Grid<Size?>, column: Int, row: Int) -> Bool {
  if ring.is_inside(column, row) { steps[row][column] is not none } else { row >= 0 }
}

fn count_open_faces(steps: Grid<Size?>, column: Column, row: Row) -> Size {
  claim (result > 0) == touches_air(steps, column, row)

  var count = 0
  if is_open_cell(steps, column - 1, row) { count += 1 }
  if is_open_cell(steps, column + 1, row) { count += 1 }
  if is_open_cell(steps, column, row - 1) { count += 1 }
  if is_open_cell(steps, column, row + 1) { count += 1 }
  count
}

pub fn Air.is_open(self, column: Column, row: Row) -> Bool { @steps[row][column] is not none }

// Whether this is a gap that wood has sealed off.
pub fn Air.is_stale(self, column: Column, row: Row) -> Bool {
  not @is_solid[row][column] and not @is_open(column, row)
}

// How many of this cell's four sides touch open air.
pub fn Air.open_faces(self, column: Column, row: Row) -> Size {
  claim (result > 0) == touches_air(@steps, column, row)

  count_open_faces(@steps, column, row)
}

// Whether rain can reach this cell.
pub fn Air.is_under_sky(self, column: Column, row: Row) -> Bool {
  every above in row + 1..ring.rows { not @is_solid[above][column] }
}
