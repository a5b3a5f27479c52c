import ./hearth { ring_with }
import ./night { Night }

fn drawn(fire: Hearth) -> Picture {
  var canvas = Picture.new(40, 30, -4)
  draw(edit canvas, fire, 0, 0.0)
  canvas
}

fn pixel(canvas: Picture, x: Int, y: Int) -> Rgb { canvas.get(x, y) else panic("it's outside") }

test "flames rise over burning wood, and a cold ring is dark" {
  expect pixel(drawn(Night.new(1).hearth), 0, 4).red > 150.0
  expect pixel(drawn(ring_with()), 0, 4) == rgb(0)
}

test "wet wood looks bluer than dry wood" {
  var fire = ring_with()
  expect fire.drop(:branch, 0) and fire.drop(:log, 8)
  branch = pixel(drawn(fire), x_of(3), 13)
  log = pixel(drawn(fire), x_of(10), 13)
  expect branch.blue > branch.red and log.red > log.blue
}

test "the whole place where the held piece would land is marked, and nothing around it" {
  kind = each(Kind.all)
  var canvas = Picture.new(40, 30, -4), held = Hand.new()
  held.pick_up(:wood(kind))
  draw_hand(edit canvas, held, Night.new(1).hearth, true)
  for x in canvas.left..canvas.right {
    for y in 0..10 {
      expect (pixel(canvas, x, y) != rgb(0)) == (-kind.length <= x < kind.length and y is 4 | 5)
    }
  }
}

test "a glove closes around held wood, and stays when there's none to hold" {
  has_stock = each(false, true)
  var canvas = Picture.new(40, 30, -4)
  draw_hand(edit canvas, Hand.new(), Night.new(1).hearth, has_stock)
  for y in 11..=14 { expect pixel(canvas, 3, y).color() == rgb(0xe83858).color() }
  expect (pixel(canvas, 0, 4) != rgb(0)) == has_stock
}

test "charred wood stays bright enough to see at night, alight or not" {
  var segment = Segment.new(each(Kind.all)), tick = 0
  while not segment.is_burned_through() {
    tick += 1
    segment.tick(wood.Surroundings { warmth: 500, open_faces: 2 }, tick)
    if not segment.is_burning { continue }

    var cooled = copy segment
    for _ in 0..200 {
      cooled.tick(wood.Surroundings { warmth: 0, open_faces: 0 }, 1)
    }

    for charred in [segment, cooled] {
      var canvas = Picture.new(40, 30, -4)
      draw_piece(edit canvas, [charred], 7, 0, tick)
      expect pixel(canvas, 0, 1).red
        > if 2 * charred.fuel < charred.kind.fuel { 130.0 } else { 90.0 }
    }
  }
}
