import ./night { Night }

fn drawn(fire: Hearth) -> Picture {
  var canvas = Picture.new(40, 30, -4)
  draw(edit canvas, fire, 0, 0.0)
  canvas
}

fn pixel(canvas: Picture, x: Int, y: Int) -> Rgb { canvas.get(x, y) else panic("it's outside") }

test "flames rise over burning wood, and a cold ring is dark" {
  expect pixel(drawn(Night.new(1).hearth), 0, 4).red > 150.0
  expect pixel(drawn(Hearth.new(coals.Coals.new())), 0, 4) == rgb(0)
}

test "wet wood looks bluer than dry wood" {
  var fire = Hearth.new(coals.Coals.new())
  expect fire.drop(:branch, 0) and fire.drop(:log, 8)
  branch = pixel(drawn(fire), x_of(3), 13)
  log = pixel(drawn(fire), x_of(10), 13)
  expect branch.blue > branch.red and log.red > log.blue
}

test "a dotted line shows where the piece in the hand would land" {
  var canvas = Picture.new(40, 30, -4)
  draw_hand(edit canvas, Hand.new(), Night.new(1).hearth, true)
  expect pixel(canvas, x_of(7), 4) != rgb(0) and pixel(canvas, x_of(7), 6) == rgb(0)
}
