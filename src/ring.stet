// The space inside the ring of stones, seen from the side. Row 0 lies on the ground.

pub const columns = 15
pub const rows = 7

pub type Column = Int where 0 <= it < columns
pub type Row = Int where 0 <= it < rows

// The poker reaches one row below the stack, into the coals.
pub const in_coals = -1
pub type Reach = Int where in_coals <= it < rows

pub table Side | step: Int {
  left         | -1
  right        | 1
}

// A value for each cell, looked up as `grid[row][column]`.
pub type Grid<T> = [[T; columns]; rows]

pub fn is_inside(column: Int, row: Int) -> Bool { 0 <= column < columns and 0 <= row < rows }

// In the scene, a cell is two pixels each way, x = 0 is in the middle of the ring, and y = 0 is
// just above the ground. This returns the left edge of a column.
pub fn x_of(column: Int) -> Int { 2 * column - columns }
