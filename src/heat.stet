// How heat spreads from flames and coals. Most of it rises, fanning out as it goes, and wood in its
// way soaks it up. So a stack with gaps heats all the way through, and a packed one doesn't.
import ./air { Air }
import ./ring { Column, Grid }

// These are percentages of a flame's heat.
const own_share = 55
const side_share = 45
const downward_share = 20

// How much of the rising heat gets past a cell, as a percentage.
const through_gap = 88
const through_wood = 45

type Line = [Size; ring.columns]

// `warmth` is what wood would feel in each cell, and `escaping` is what leaves the top of the ring.
pub data Heat { warmth: Grid<Size>, escaping: Line }

// `flames` and `glows` are the heat given off by each cell, and by the coals under each column.
pub fn spread(air: Air, flames: Grid<Size>, glows: Line) -> Heat {
  // Coals in the open also scorch the ends of the wood that lies beside them.
  var open_glows: Line = [0; ring.columns]
  for column in 0..ring.columns {
    if air.is_open(column, 0) { open_glows[column] = glows[column] }
  }

  var warmth: Grid<Size> = [[0; ring.columns]; ring.rows], rising = fan_out(glows)
  for row in 0..ring.rows {
    var leaving: Line = [0; ring.columns]
    for column in 0..ring.columns {
      own = flames[row][column]
      above = if row + 1 < ring.rows { flames[row + 1][column] } else { 0 }
      sides = beside(flames[row], column) + if row == 0 { beside(open_glows, column) } else { 0 }
      radiant = own * own_share + sides * side_share + above * downward_share
      warmth[row][column] = rising[column] + radiant / 100

      passes = if air.is_solid[row][column] { through_wood } else { through_gap }
      leaving[column] = own + rising[column] * passes / 100
    }

    rising = fan_out(leaving)
  }

  Heat { warmth, escaping: rising }
}

// The sum of a column's two neighbors. There's no heat beyond the stones.
fn beside(line: Line, column: Column) -> Size {
  left = if column > 0 { line[column - 1] } else { 0 }
  right = if column + 1 < ring.columns { line[column + 1] } else { 0 }
  left + right
}

fn fan_out(line: Line) -> Line {
  var fanned = line
  for column in 0..ring.columns {
    fanned[column] = (3 * line[column] + beside(line, column)) / 5
  }

  fanned
}
