// A picture made of square pixels, which the terminal shows as half blocks, two to a cell.
import extra/tui { Frame, Style }

// Each channel runs from 0 to 255. Brighter values are allowed, and show as 255.
pub data Rgb { red: F64, green: F64, blue: F64 }

pub fn rgb(hex: u32) -> Rgb {
  Rgb { red: F64(hex >> 16), green: F64((hex >> 8) & 255), blue: F64(hex & 255) }
}

// Goes from this color, at an `amount` of 0 or less, to the other, at 1 or more.
pub fn Rgb.mix(self, other: Rgb, amount: F64) -> Rgb {
  share = amount.clamp(0.0, 1.0)
  Rgb {
    red: @red + (other.red - @red) * share,
    green: @green + (other.green - @green) * share,
    blue: @blue + (other.blue - @blue) * share,
  }
}

// How this color looks under that light. White light leaves it as it is.
pub fn Rgb.under(self, light: Rgb) -> Rgb {
  Rgb {
    red: @red * light.red / 255.0,
    green: @green * light.green / 255.0,
    blue: @blue * light.blue / 255.0,
  }
}

// Picks from evenly spaced colors, with the first at 0 and the last at 1.
pub fn gradient(stops: [u32], position: F64) -> Rgb {
  require stops.size >= 2

  scaled = position * F64(stops.size - 1)
  index = scaled.floor().to_int_clamped(0, stops.size - 2)
  rgb(stops[index]).mix(rgb(stops[index + 1]), scaled - F64(index))
}

// Rounding to steps of four saves redrawing the cells whose flicker is too faint to see.
fn channel(value: F64) -> u8 { u8((value / 4.0).to_int_clamped(0, 63) * 4) }

pub fn Rgb.color(self) -> tui.Color { :rgb(channel(@red), channel(@green), channel(@blue)) }

// What the terminal can show: no color, 256 colors or 24-bit color.
pub type Palette = letters | indexed | full

// The strengths of a channel in a terminal's 256 colors. It has many more grays, so the nearest
// match for any dark or dull color is one of those.
const levels: [F64; 6] = [0.0, 95.0, 135.0, 175.0, 215.0, 255.0]

fn nearest_level(value: F64) -> Size {
  levels.find_min_by(level => (level - value).abs()) else panic("there are six levels")
}

// One of the 256 colors that's near this one, and isn't gray unless this one is.
fn Rgb.indexed(self) -> Rgb {
  channels = [@red, @green, @blue]
  (low, high) = (min(@red, min(@green, @blue)), max(@red, max(@green, @blue)))

  // Two weak channels round the same way, or a dull blue could turn teal.
  weak = low + 0.25 * (high - low)
  var picks = channels.map(value => nearest_level(if value < weak { low } else { value }))
  if picks[0] == picks[1] == picks[2] and picks[0] + 1 < levels.size {
    for index, value in channels {
      if value > low + 0.7 * (high - low) { picks[index] += 1 }
    }
  }

  Rgb { red: levels[picks[0]], green: levels[picks[1]], blue: levels[picks[2]] }
}

// A number from 0 to 1 that looks random, but is always the same for these arguments.
pub fn noise(a: Int, b: Int = 0, c: Int = 0) -> F64 {
  var hash = u32.wrap(a) *% 0x9e3779b1 +% u32.wrap(b) *% 0x85ebca77 +% u32.wrap(c) *% 0xc2b2ae3d
  hash = (hash ^ (hash >> 15)) *% 0x2c1b3c6d
  hash = (hash ^ (hash >> 13)) *% 0x297a2d39
  F64(hash >> 16) / 65536.0
}

// Noise that changes smoothly with `position`.
pub fn wave(position: F64, seed: Int) -> F64 {
  step = position.floor().to_int() else panic("positions are finite")
  from = noise(step, seed)
  from + (noise(step + 1, seed) - from) * (position - position.floor())
}

// `hidden` has the x of each pixel that has since been covered.
data Caption { x: Int, y: Int, text: Text, hidden: List<Int> = [] }

// x runs right from `left`, and y runs up from `bottom`. Drawing outside the picture does nothing.
pub type Picture {
  pub readonly left: Int,
  pub readonly right: Int,
  pub readonly bottom: Int,
  pub readonly top: Int,
  palette: Palette,
  pixels: List<Rgb>,
  captions: List<Caption> = [],
}

// Makes a black picture with x = 0 in the middle. `right` and `top` are just outside it.
pub fn Picture.new(width: Size, height: Size, bottom: Int, palette: Palette = :full) -> Picture {
  left = -(width / 2)
  pixels = List.filled(width * height, rgb(0))
  Picture { left, right: left + width, bottom, top: bottom + height, palette, pixels }
}

fn Picture.index(self, x: Int, y: Int) -> Int? {
  if not (@left <= x < @right and @bottom <= y < @top) { return none }
  (y - @bottom) * (@right - @left) + x - @left
}

pub fn Picture.get(self, x: Int, y: Int) -> Rgb? { @pixels[try @index(x, y)] }

pub fn Picture.paint(edit self, x: Int, y: Int, color: Rgb, opacity: F64 = 1.0) {
  if @index(x, y) is some(at) { @pixels[at] = @pixels[at].mix(color, opacity) }
}

// Paints a pixel, and hides any text that has been written on it.
pub fn Picture.cover(edit self, x: Int, y: Int, color: Rgb) {
  @paint(x, y, color)
  for edit caption in @captions {
    if caption.y == y { caption.hidden.push(x) }
  }
}

// The color to paint with, for something whose hue matters more than its exact shade.
pub fn Picture.keeping_hue(self, color: Rgb) -> Rgb {
  if @palette == :indexed { color.indexed() } else { color }
}

// Puts ASCII text over the pixels, starting at this one.
pub fn Picture.write(edit self, x: Int, y: Int, text: Str) {
  @captions.push(Caption { x, y, text })
}

// From dark to bright, for a terminal that has no colors.
const shades = " .:-=+*#%@"

// Fills the frame from its bottom left, with each pixel `zoom` cells wide.
pub fn Picture.show(self, edit frame: Frame, zoom: Int) {
  require zoom > 0

  has_color = @palette != :letters
  for row in 0..frame.rows {
    halves_below = 2 * (frame.rows - 1 - row)
    for column in 0..frame.columns {
      x = @left + column / zoom
      upper = @get(x, @bottom + (halves_below + 1) / zoom) else continue
      lower = @get(x, @bottom + halves_below / zoom) else continue
      if has_color {
        frame.put(column, row, "▀", Style { color: upper.color(), background: lower.color() })
      } else {
        frame.put(column, row, shade(upper.mix(lower, 0.5)), Style {})
      }
    }
  }

  for caption in @captions {
    row = frame.rows - 1 - (caption.y - @bottom) * zoom / 2
    for at in 0..caption.text.size {
      if caption.hidden.has(caption.x + at / zoom) { continue }
      behind = @get(caption.x + at / zoom, caption.y) else continue
      style = if has_color {
        Style { color: :rgb(232, 232, 240), background: behind.color() }
      } else {
        Style {}
      }

      frame.put((caption.x - @left) * zoom + at, row, caption.text[at..at + 1], style)
    }
  }
}

fn shade(color: Rgb) -> Str {
  brightness = (0.5 * color.red + 0.4 * color.green + 0.1 * color.blue) / 255.0
  level = (brightness * 11.0 - 0.7).to_int_clamped(0, shades.size - 1)
  shades[level..level + 1]
}
