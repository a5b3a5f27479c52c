// Draws what's in the air: smoke, sparks, rain and the gale.
import ./picture { Picture, gradient, noise, rgb }
import ./ring { Side }
import ./scenery { Light }
import ./smoke { Puff, Smoke }

pub fn draw_smoke(edit canvas: Picture, drifting: Smoke, light: Light) {
  for puff in drifting.puffs {
    match puff.fume {
      :clean => draw_cloud(edit canvas, puff, light, 0.2)
      :thick => draw_cloud(edit canvas, puff, light, 0.42)
      :spark => {
        color = gradient([0x701808, 0xff8020, 0xffe890], puff.freshness())
        canvas.paint(pixel(puff.x), pixel(puff.y), color)
      }
    }
  }
}

fn pixel(position: F64) -> Int {
  position.floor().to_int() else panic("puffs stay near the fire")
}

// A cloud swells as it ages. It starts out faint, so that it doesn't hide the wood that it's from.
fn draw_cloud(edit canvas: Picture, puff: Puff, light: Light, opacity: F64) {
  radius = 4.0 - 2.6 * puff.freshness()
  strength = opacity * puff.freshness().sqrt() * min(F64(puff.age) / 16.0, 1.0)
  color = light.on(0xd0d8e8, pixel(puff.x), pixel(puff.y)).mix(rgb(0xa0a4b0), 0.6)
  for y in pixel(puff.y - radius)..=pixel(puff.y + radius) {
    for x in pixel(puff.x - radius)..=pixel(puff.x + radius) {
      distance = (F64(x) + 0.5 - puff.x).hypot(1.3 * (F64(y) + 0.5 - puff.y))
      canvas.paint(x, y, color, strength * (1.0 - distance / radius))
    }
  }
}

// Streaks are three pixels long, and fall three pixels in a tick.
pub fn draw_rain(edit canvas: Picture, tick: Size) {
  for x in canvas.left..canvas.right {
    for y in canvas.bottom..canvas.top {
      streak = (y + x).floor_div(3) + tick
      if noise(x, streak, 7) < 0.045 { canvas.paint(x, y, rgb(0x88a8e0), 0.4) }
    }
  }
}

const gust_length = 8

// Gusts cross three pixels in a tick, and are brightest at the front. They stay above the bottom
// row of wood, which is sheltered.
pub fn draw_gale(edit canvas: Picture, toward: Side, tick: Size) {
  for y in 2..canvas.top {
    for x in canvas.left..canvas.right {
      along = x * toward.step - 3 * tick + 5 * y
      if noise(along.floor_div(gust_length), y, 8) < 0.05 {
        canvas.paint(x, y, rgb(0xd0e0f0), 0.1 + 0.06 * F64(along.floor_mod(gust_length)))
      }
    }
  }

  arrows = if toward == :right { ">>>" } else { "<<<" }
  canvas.write(canvas.left + 2, canvas.top - 2, "{arrows} gale {arrows}")
}
