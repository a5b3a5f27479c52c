// Draws the clearing: the sky, the pines, the ground and the ring of stones.
import ./hours { Day }
import ./picture { Picture, Rgb, gradient, noise, rgb, wave }
import ./weather

const horizon = 5

// Grass has about 22 of green in the dead of night, and 51 at dusk.
const dim_grass = 30.0

// `daylight` and `firelight` each run from 0 to 1.
pub data Light { daylight: F64, firelight: F64 }

// Dusk fades over the first hour, and dawn comes up over the last hour and a half.
pub fn daylight(tick: Size) -> F64 {
  dusk = 0.7 - 0.7 * F64(tick) / F64(hours.at(21))
  sunrise = F64(tick - hours.at(4, 30)) / F64(hours.dawn - hours.at(4, 30))
  max(0.0, max(dusk, sunrise))
}

// How something of this color looks at this place.
pub fn Light.on(self, color: u32, x: Int, y: Int) -> Rgb {
  distance = F64(x * x + 6 * (y - 2) * (y - 2))
  ambient = rgb(0x3c4468).mix(rgb(0xd8c0b8), @daylight)
  rgb(color).under(ambient.mix(rgb(0xffd098), 1.6 * @firelight / (1.0 + distance / 800.0)))
}

pub fn draw_backdrop(edit canvas: Picture, light: Light, day: Day, tick: Size) {
  draw_sky(edit canvas, light, tick)
  draw_moon(edit canvas, light, tick)
  draw_clouds(edit canvas, weather.cloud_cover(day, tick), tick)
  draw_pines(edit canvas, light)

  for x in canvas.left..canvas.right {
    // The fire lights up the haze around it.
    for y in horizon..min(canvas.top, 30) {
      halo = light.firelight * 0.3 / (1.0 + F64(x * x + 2 * (y - 4) * (y - 4)) / 130.0)
      canvas.paint(x, y, rgb(0xd05818), halo)
    }

    for y in canvas.bottom..horizon {
      is_bare = F64(x * x + 24 * (y + 1) * (y + 1)) < 700.0 + 500.0 * noise(x, y)
      ground = light.on(if is_bare { 0x68482c } else { 0x40542c }, x, y)
      shaded = ground.mix(rgb(0), 0.14 * noise(y, x) + 0.09 * F64(max(y + 2, 0)))

      // The darkest green of 256 colors is too bright for dim grass, which has to go gray. The
      // noise makes it do so a tuft at a time.
      is_green = not is_bare and ground.green > dim_grass + 5.0 * noise(x, y, 2)
      canvas.paint(x, y, if is_green { canvas.keeping_hue(shaded) } else { shaded })
    }
  }
}

fn draw_sky(edit canvas: Picture, light: Light, tick: Size) {
  for y in horizon..canvas.top {
    height = F64(y - horizon) / F64(canvas.top - horizon)
    night = gradient([0x1c2448, 0x0c1230, 0x06081c], height)
    sky = night.mix(gradient([0xffb860, 0xe88070, 0x7868a8, 0x384888], height), light.daylight)
    shown = canvas.keeping_hue(sky)
    for x in canvas.left..canvas.right {
      canvas.paint(x, y, shown)
      if noise(x, y, 1) < 0.014 {
        twinkle = 0.15 + 0.55 * wave(F64(tick) / 14.0, 100 * y + x)
        canvas.paint(x, y, rgb(0xe0e8ff), twinkle - light.daylight)
      }
    }
  }
}

// The moon crosses the sky once in the night.
fn draw_moon(edit canvas: Picture, light: Light, tick: Size) {
  center_x = canvas.left + 8 + (canvas.right - canvas.left - 16) * tick / hours.dawn
  center_y = canvas.top - 5
  for y in -2..=2 {
    for x in -2..=2 {
      is_lit = x * x + y * y <= 5 and (x - 2) * (x - 2) + y * y > 5
      if is_lit {
        canvas.paint(center_x + x, center_y + y, rgb(0xf0ecd0), 1.0 - 0.6 * light.daylight)
      }
    }
  }
}

fn draw_clouds(edit canvas: Picture, cover: F64, tick: Size) {
  for y in horizon..canvas.top {
    for x in canvas.left..canvas.right {
      billow = wave(F64(x) / 12.0 + F64(tick) / 60.0, y / 2)
      canvas.paint(x, y, rgb(0x181c2c).mix(rgb(0x282c40), billow), cover)
    }
  }
}

const pine_spacing = 9

// The pines are taller away from the fire, so that they frame it.
fn draw_pines(edit canvas: Picture, light: Light) {
  color = rgb(0x060c10).mix(rgb(0x20303c), light.daylight)
  for x in canvas.left..canvas.right {
    undergrowth = (6.0 + 4.0 * wave(F64(x) / 5.0, 5)).to_int_clamped(0, 10)
    for y in horizon..horizon + undergrowth { canvas.paint(x, y, color) }
  }

  for tree in canvas.left / pine_spacing - 1..=canvas.right / pine_spacing + 1 {
    trunk = tree * pine_spacing + (4.0 * noise(tree, 2)).to_int_clamped(0, 3)
    height = (12.0 + F64(min(trunk.abs(), 50)) * 0.18 + 7.0 * noise(tree, 3)).to_int_clamped(1, 40)
    for below_tip in 0..height {
      reach = below_tip / 4 + below_tip % 4 / 2
      for x in trunk - reach..=trunk + reach {
        canvas.paint(x, horizon + height - 1 - below_tip, color)
      }
    }
  }
}

// The center of each stone. Those in front lie lower, so that they don't hide the coals.
const stones: [(Int, Int)] = [
  (-18, 0),
  (17, 0),
  (-17, -3),
  (16, -3),
  (-13, -4),
  (12, -4),
  (-8, -5),
  (7, -5),
  (-3, -5),
  (2, -5),
]

pub fn draw_stones(edit canvas: Picture, light: Light) {
  for (center_x, center_y) in stones {
    for y in -1..=1 {
      for x in -2..=2 {
        if x.abs() == 2 and y == 1 { continue }
        shadow = 0.22 * F64(1 - y)
          + 0.25 * noise(center_x, 4)
          + if x.abs() == 2 { 0.2 } else { 0.0 }
        color = light.on(0xb0b0bc, center_x, 0).mix(rgb(0), shadow)
        canvas.paint(center_x + x, center_y + y, color)
      }
    }
  }
}
