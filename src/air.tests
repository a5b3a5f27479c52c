// The air around a picture of a stack, for tests here or in another module. The last line lies on
// the ground, and # is solid wood.
pub fn air_in(lines: [Str]) -> Air {
  var is_solid = [[false; ring.columns]; ring.rows]
  for row, line in lines.reversed() {
    for column, mark in line.bytes { is_solid[row][column] = mark == '#' }
  }

  Air.around(is_solid)
}

test "a roofed gap is stale, and a chimney opens it" {
  sealed = air_in([".#####.", ".#...#."])
  expect sealed.is_stale(3, 0) and sealed.open_faces(3, 1) == 1

  vented = air_in([".##.##.", ".#...#."])
  expect vented.is_open(2, 0) and vented.open_faces(2, 1) == 3
}

test "neither wood nor an open gap is stale" {
  air = air_in([".###.", ".###.", ".###."])
  expect not air.is_stale(2, 1) and not air.is_stale(0, 0)
}

test "air doesn't squeeze between corners" { expect air_in(["..#..", ".#.#."]).is_stale(2, 0) }

test "air comes in from the side of the ring, and follows a winding gap" {
  air = air_in(["#######", "......#", "#####.#", "#.....#", "#.#####"])
  expect air.is_open(1, 0) and not air.is_under_sky(1, 0)
}

test "wood in the middle of a packed stack has no air" {
  air = air_in([".###.", ".###.", ".###."])
  expect air.open_faces(2, 0) == 0 and air.open_faces(2, 1) == 0 and air.open_faces(1, 2) == 2
  expect air.is_under_sky(2, 2) and not air.is_under_sky(2, 1)
}
