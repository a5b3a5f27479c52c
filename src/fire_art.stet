// Draws the fire: its wood, coals and flames, and what the player holds over it.
import ./coals
import ./hand { Hand }
import ./hearth { Hearth }
import ./picture { Picture, Rgb, gradient, noise, rgb, wave }
import ./ring { x_of }
import ./wood { Kind, Segment }

const flame_colors: [u32; 5] = [0x8a1408, 0xe03c0c, 0xff8818, 0xffcc40, 0xfff6c0]
const ember_colors: [u32; 4] = [0x2a1210, 0x8c1808, 0xe8480c, 0xffb040]

// How brightly the fire lights the camp, from 0 to about 1.
pub fn brightness(fire: Hearth, tick: Size) -> F64 {
  flames = F64(fire.flame_count())
  embers = F64(min(fire.coals.fuel(), 300)) / 1200.0
  embers + flames / (flames + 4.0) * (0.85 + 0.15 * wave(F64(tick) / 2.0, 0))
}

// `lean` is how far the wind bends the flames, in pixels across for each one up.
pub fn draw(edit canvas: Picture, fire: Hearth, tick: Size, lean: F64) {
  draw_flames(edit canvas, fire, tick, lean)
  draw_stale_air(edit canvas, fire)
  draw_coals(edit canvas, fire, tick)
  for piece in fire.stack.pieces {
    draw_piece(edit canvas, piece.segments, piece.column, piece.row, tick)
  }

  if fire.lit_match is some(lit) {
    x = x_of(lit.column) + tick % 2
    for up in 0..3 {
      canvas.paint(x, 2 * lit.row + up, gradient(flame_colors, 1.0 - 0.3 * F64(up)))
    }
  }
}

// Each burning cell sends up two tongues of flame. Where they overlap they add up, and burn whiter.
fn draw_flames(edit canvas: Picture, fire: Hearth, tick: Size, lean: F64) {
  var strengths = Map<(Int, Int), F64>()
  for row, line in fire.flames {
    for column, heat in line {
      if heat == 0 { continue }
      for x in x_of(column)..x_of(column + 1) {
        flicker = wave(F64(tick) * 0.45 + F64(row), x) * 0.7 + noise(x, row, tick) * 0.3
        height = 2.0 + F64(heat + fire.escaping[column] / 2) / 45.0 * (0.25 + flicker)
        for up in 0..height.to_int_clamped(0, 18) {
          curl = wave(F64(2 * row + up - tick) * 0.3, 99) - 0.5
          shift = (F64(up) * (lean + 0.4 * curl - F64(x) * 0.025)).round().to_int_clamped(-20, 20)
          strengths.get_or_insert((x + shift, 2 * row + up), 0.0) += 1.0 - F64(up) / height
        }
      }
    }
  }

  for (x, y), strength in strengths {
    canvas.paint(x, y, gradient(flame_colors, strength / (strength + 0.45) * 1.15), 0.45 + strength)
  }
}

// A sealed gap fills with murk, so that the player can tell it from one that breathes.
fn draw_stale_air(edit canvas: Picture, fire: Hearth) {
  for row in 0..ring.rows {
    for column in 0..ring.columns {
      if fire.air.is_stale(column, row) { fill_cell(edit canvas, column, row, rgb(0x484858), 0.9) }
    }
  }
}

fn fill_cell(edit canvas: Picture, column: Int, row: Int, color: Rgb, opacity: F64) {
  for x in x_of(column)..x_of(column + 1) {
    for y in 2 * row..2 * row + 2 { canvas.paint(x, y, color, opacity) }
  }
}

fn draw_coals(edit canvas: Picture, fire: Hearth, tick: Size) {
  for column, heap in fire.coals.heaps {
    fill_cell(edit canvas, column, ring.in_coals, rgb(0x2c2828), 0.8)
    if heap == 0 { continue }

    glow = if coals.is_banked(fire.air, column) { 0.55 } else { 1.0 }
    for x in x_of(column)..x_of(column + 1) {
      for depth in 1..=2 {
        fullness = min(0.35 + F64(heap) / F64(50 * depth * depth), 1.0)
        shimmer = 0.6 + 0.4 * wave(F64(tick) / 6.0, 3 * x + depth)
        canvas.paint(x, -depth, gradient(ember_colors, fullness * glow * shimmer))
      }
    }
  }
}

// The colors of the upper and the lower half of a dry piece.
pub table wood_colors(kind: Kind) -> (u32, u32) {
  :twig   => (0xc8a468, 0xa07c48)
  :log    => (0xd8a060, 0x7c4822)
  :branch => (0x94805c, 0x5c4c34)
}

fn draw_piece(edit canvas: Picture, segments: [Segment], column: Int, row: Int, tick: Size) {
  for at, segment in segments {
    (upper, lower) = wood_colors(segment.kind)
    is_wet = segment.water > Kind.log.water
    for half in 0..2 {
      x = x_of(column + at) + half
      along = 2 * at + half
      is_end = along == 0 or along == 2 * segments.size - 1
      for up in 0..2 {
        if not segment.kind.is_solid and (along + up) % 2 == 1 { continue }
        grain = if is_end and segment.kind.is_solid { 0.35 } else { 0.18 * noise(along, up) }
        fresh = rgb(if up == 1 { upper } else { lower }).mix(rgb(0), grain)
        color = weathered(fresh, segment, wave(F64(tick) / 3.0, 2 * x + up))
        canvas.paint(x, 2 * row + up, if is_wet { canvas.keeping_hue(color) } else { color })
      }
    }
  }
}

// Water turns wood blue-green, heat reddens it and burning coats it in ash, which is pale
// enough to show against the night.
fn weathered(fresh: Rgb, segment: Segment, flicker: F64) -> Rgb {
  kind = segment.kind
  wetness = F64(segment.water) / F64(segment.water + 400)
  burned = F64(kind.fuel - segment.fuel) / F64(kind.fuel - kind.coal_fuel)
  color = fresh.mix(rgb(0x2c6c74), wetness).mix(rgb(0xa89888), 1.3 * burned)
  if segment.is_burning {
    return color.mix(rgb(0x782410), 0.6).mix(rgb(0xe03808), flicker.powi(4))
  }

  color.mix(rgb(0xa02810), 0.5 * F64(segment.heat - wood.boiling_point) / F64(kind.catches_at))
}

// `has_stock` is false once the player has run out of what the hand would hold.
pub fn draw_hand(edit canvas: Picture, held: Hand, fire: Hearth, has_stock: Bool) {
  match held.tool {
    :wood(kind) => {
      start = held.start_of(kind)
      if has_stock {
        if landing_of(held, kind, fire) is some(row) {
          draw_landing(edit canvas, start, kind.length, row)
        }

        segments = List.filled(kind.length, Segment.new(kind))
        draw_piece(edit canvas, segments, start, ring.rows - 1, 0)
      }

      draw_arm(edit canvas, start + kind.length - 1)
    }
    :poker => draw_rod(edit canvas, held, 16, rgb(0x8890a0), rgb(0xe8f4ff))
    :matches =>
      draw_rod(edit canvas, held, if has_stock { 5 } else { 0 }, rgb(0xf0e0b0), rgb(0xff4080))
  }
}

// The row where the held piece would come to rest, or none if the stack is too high there.
fn landing_of(held: Hand, kind: Kind, fire: Hearth) -> ring.Row? {
  start = held.start_of(kind)
  ring.Row.of(fire.stack.landing_row(start, start + kind.length))
}

// A blue box the size of the piece. Flames show through it, but not through its ends.
fn draw_landing(edit canvas: Picture, column: Int, length: Int, row: Int) {
  (left, right) = (x_of(column), x_of(column + length) - 1)
  for x in left..=right {
    (color, opacity) = if x == left or x == right {
      (rgb(0xa0c8ff), 1.0)
    } else {
      (rgb(0x3880ff), 0.55)
    }

    for y in 2 * row..2 * row + 2 { canvas.paint(x, y, color, opacity) }
  }
}

// The player's sleeve (s), cuff (c) and glove (g). It grips a piece by the end, so as not to hide
// it.
const arm = """
  ..........sss
  ........sssss
  ......cssss..
  ..gggccss....
  ggggggc......
  ..gggg.......
  ..ggg........
  gggg.........
  """

fn draw_arm(edit canvas: Picture, last_column: Int) {
  for up, line in arm.lines().reversed() {
    for along, part in line.bytes {
      color: u32 = match part {
        's' => 0x3868d8
        'c' => 0xf0f0f0
        'g' => 0xe83858
        else => continue
      }

      canvas.paint(x_of(last_column) + along, 2 * (ring.rows - 1) - 1 + up, rgb(color))
    }
  }
}

fn draw_rod(edit canvas: Picture, held: Hand, length: Int, shaft: Rgb, tip: Rgb) {
  for along in 2..length {
    canvas.paint(x_of(held.column) + along, 2 * held.row + along, shaft)
  }

  fill_cell(edit canvas, held.column, held.row, tip, 0.8)
}

table letters(kind: Kind) -> Str {
  :twig   => "xx"
  :log    => "OO"
  :branch => "WW"
}

// Shades alone can't tell wood from flame, so a terminal with no colors gets letters over them.
pub fn label_fire(edit canvas: Picture, fire: Hearth) {
  for piece in fire.stack.pieces {
    for at, segment in piece.segments {
      canvas.write(x_of(piece.column + at), 2 * piece.row, letters(segment.kind))
    }
  }

  for column, heap in fire.coals.heaps {
    canvas.write(x_of(column), 2 * ring.in_coals, if heap > 0 { "oo" } else { "__" })
  }
}

pub fn label_hand(edit canvas: Picture, held: Hand, fire: Hearth, has_stock: Bool) {
  if held.tool is :wood(kind) {
    if not has_stock { return }
    left = x_of(held.start_of(kind))
    if landing_of(held, kind, fire) is some(row) {
      canvas.write(left, 2 * row, "~~".repeat(kind.length))
    }

    canvas.write(left - 1, 2 * (ring.rows - 1), "[{letters(kind).repeat(kind.length)}]")
    canvas.write(x_of(held.column) - 2, 2 * ring.rows, "(held)")
  } else {
    canvas.write(x_of(held.column), 2 * held.row, "[]")
  }
}
