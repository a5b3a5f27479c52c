// Puts the whole camp together in one picture, from back to front.
import extra/tui { Frame }
import ./camper_art
import ./fire_art
import ./goal_art
import ./hand { Hand }
import ./inspection
import ./night { Night }
import ./picture { Palette, Picture }
import ./scenery { Light }
import ./weather
import ./weather_art

// The camp fits in this many cells. A larger terminal shows more of the woods, or zooms in.
pub const min_columns = 80
pub const min_rows = 16

pub fn draw(edit frame: Frame, now: Night, held: Hand, palette: Palette) {
  has_color = palette != :letters

  // Without color the fire is drawn in letters, which can't be enlarged.
  zoom = if has_color { max(1, min(frame.columns / min_columns, frame.rows / 20)) } else { 1 }
  height = (2 * frame.rows).ceil_div(zoom)

  // The ground takes an even number of pixels, so that each row of wood fills one row of text.
  ground = 6 + max(height - 40, 0) / 10 * 2
  var canvas = Picture.new(frame.columns.ceil_div(zoom), height, -ground, palette)
  light = Light {
    daylight: scenery.daylight(now.tick),
    firelight: fire_art.brightness(now.hearth, now.tick),
  }

  if has_color { scenery.draw_backdrop(edit canvas, light, now.day, now.tick) }
  camper_art.draw_seated(edit canvas, now.party, light, now.tick, now.is_asleep())
  scenery.draw_stones(edit canvas, light)
  lean = now.wind.speed * if weather.has_gale(now.day) { 1.1 } else { 0.35 }
  fire_art.draw(edit canvas, now.hearth, now.tick, lean)
  if not has_color { fire_art.label_fire(edit canvas, now.hearth) }
  goal_art.draw(edit canvas, now, light)
  weather_art.draw_smoke(edit canvas, now.smoke, light)
  camper_art.draw_walking(edit canvas, now.party, light)
  if weather.is_raining(now.day, now.tick) { weather_art.draw_rain(edit canvas, now.tick) }
  if now.gale() is some(toward) { weather_art.draw_gale(edit canvas, toward, now.tick) }
  if not now.is_asleep() {
    fire_art.draw_hand(edit canvas, held, now.hearth, has_stock(now, held))
    if not has_color {
      fire_art.label_hand(edit canvas, held, now.hearth, has_stock(now, held))
    }

    if inspection.inspect(now, held) is some(text) {
      canvas.write(-(text.size / (2 * zoom)), 23, text)
    }
  }

  canvas.show(edit frame, zoom)
}

fn has_stock(now: Night, held: Hand) -> Bool {
  match held.tool {
    :wood(kind) => now.stock(kind) > 0
    :poker => true
    :matches => now.matches > 0
  }
}
