const daytime = Light { daylight: 1.0, firelight: 1.0 }

// Smoke that drives one camper to the outer seat on its side, and another across to the far one.
fn each_smoky_side() -> campers.Haze { each([0, 0, 0, 400, 300, 150], [150, 300, 400, 0, 0, 0]) }

test "at 80 columns, nobody comes within two pixels of the edge" {
  var party = Party.new()
  gusts = each_smoky_side()
  for tick in 0..150 {
    party.tick(gusts)
    var canvas = Picture.new(80, 32, -6)
    draw_seated(edit canvas, party, daytime, tick, false)
    draw_walking(edit canvas, party, daytime)
    for x in [-40, -39, 38, 39] {
      for y in canvas.bottom..canvas.top { expect canvas.get(x, y) == rgb(0) }
    }
  }

  expect party.campers.count(camper => camper.x.abs() == 37) == 2
}
