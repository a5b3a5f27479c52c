const no_glow: Line = [0; ring.columns]

// The heat from one flame in column 7 of row 2, with solid wood in these rows of that column.
fn around_flame(wood_rows: [ring.Row]) -> Heat {
  var is_solid = [[false; ring.columns]; ring.rows]
  var flames: Grid<Size> = [[0; ring.columns]; ring.rows]
  for row in wood_rows { is_solid[row][7] = true }
  flames[2][7] = 300
  spread(Air.around(is_solid), flames, no_glow)
}

test "a flame warms most what's above it, then what's beside it, and least what's below" {
  warmth = around_flame([]).warmth
  expect warmth[3][7] > warmth[2][8] > warmth[1][7] > 0
  expect warmth[2][6] == warmth[2][8] and warmth[2][9] == 0 and warmth[0][7] == 0
}

test "wood soaks up the heat that would have risen past it" {
  (open, roofed) = (around_flame([]), around_flame([3]))
  expect roofed.warmth[3][7] == open.warmth[3][7]
  expect roofed.warmth[4][7] < open.warmth[4][7] and roofed.escaping.sum() < open.escaping.sum()
}

test "with no flames or coals, nothing is warm" (is_solid: Grid<Bool>) {
  heat = spread(Air.around(is_solid), [[0; ring.columns]; ring.rows], no_glow)
  expect heat.escaping.sum() == 0 and heat.warmth.all(line => line.sum() == 0)
}
