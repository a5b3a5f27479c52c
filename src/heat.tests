import ./air { air_in }

const no_glow: Line = [0; ring.columns]

// The heat from one flame in column 7 of row 2.
fn around_flame(around: Air) -> Heat {
  var flames: Grid<Size> = [[0; ring.columns]; ring.rows]
  flames[2][7] = 300
  spread(around, flames, no_glow)
}

test "a flame warms most what's above it, then what's beside it, and least what's below" {
  warmth = around_flame(air_in([])).warmth
  expect warmth[3][7] > warmth[2][8] > warmth[1][7] > 0
  expect warmth[2][6] == warmth[2][8] and warmth[2][9] == 0 and warmth[0][7] == 0
}

test "wood soaks up the heat that would have risen past it" {
  open = around_flame(air_in([]))
  roofed = around_flame(air_in([".......#", "", "", ""]))
  expect roofed.warmth[3][7] == open.warmth[3][7]
  expect roofed.warmth[4][7] < open.warmth[4][7] and roofed.escaping.sum() < open.escaping.sum()
}

test "with no flames or coals, nothing is warm" (is_solid: Grid<Bool>) {
  heat = spread(Air.around(is_solid), [[0; ring.columns]; ring.rows], no_glow)
  expect heat.escaping.sum() == 0 and heat.warmth.all(line => line.sum() == 0)
}
