import ./goals
import ./scene

test "the kettle hangs over the fire only while it's the goal" {
  light = Light { daylight: 0.0, firelight: 1.0 }
  for tick in [0, goals.Goal.kettle.end(:friday) + 1] {
    var canvas = Picture.new(80, 40, -6)
    draw(edit canvas, night.untended_until(tick), light)
    expect (canvas.get(0, kettle_bottom) != rgb(0)) == (tick == 0)
  }
}

// How many of the ghost's pixels show in a picture that ends just below `top`.
fn ghost_pixels(top: Size, tick: Size) -> Int {
  var canvas = Picture.new(80, top + 6, -6), shown = 0
  draw_ghost(edit canvas, 1.0, tick)
  for x in canvas.left..canvas.right {
    for y in canvas.bottom..canvas.top {
      if canvas.get(x, y) != rgb(0) { shown += 1 }
    }
  }

  shown
}

test "the whole ghost shows at any height of terminal, however it bobs" {
  rows = each(scene.min_rows..=24)
  for tick in 0..40 { expect ghost_pixels(2 * rows - 6, tick) == ghost.count("#") }
}
