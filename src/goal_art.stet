// Draws what the current goal brings out: the kettle, the marshmallows or the story's ghost.
import ./camper_art
import ./campers
import ./night { Night }
import ./picture { Picture, gradient, rgb, wave }
import ./ring
import ./scenery { Light }

pub fn draw(edit canvas: Picture, now: Night, light: Light) {
  goal = now.goal()
  share = now.progress.share(goal)
  match goal {
    :kettle => draw_kettle(edit canvas, share, light, now.tick)
    :marshmallows => if not now.progress.is_met(goal) { draw_sticks(edit canvas, now.party, share) }
    :story => if not now.progress.is_met(goal) { draw_ghost(edit canvas, share, now.tick) }
    :shower | :ember => {}
  }
}

const kettle = """
  ...###...
  ..#...#..
  ..#####.#
  .########
  .#######.
  .#######.
  """

// The kettle hangs from a bar, just above the highest row of wood.
const kettle_bottom = 2 * ring.rows + 1
const bar_height = kettle_bottom + 6

fn draw_kettle(edit canvas: Picture, share: F64, light: Light, tick: Size) {
  for y in 1..=bar_height + 1 {
    for x in [-18, 17] { canvas.paint(x, y, light.on(0x806040, x, y / 2)) }
  }

  for x in -19..19 { canvas.paint(x, bar_height, light.on(0x806040, x, 8)) }

  // It rattles once it boils.
  rattle = if share >= 1.0 { tick / 2 % 2 } else { 0 }
  color = light.on(0x88c0e8, 0, 8).mix(rgb(0x6890b8), 0.5)
  stencil(edit canvas, kettle, rattle - 5, kettle_bottom, color, 1.0)

  for up in 0..(10.0 * share * share).to_int_clamped(0, 10) {
    sway = (3.0 * wave(F64(up - tick) / 3.0, 11)).to_int_clamped(0, 2)
    canvas.paint(3 + up / 3 + sway, kettle_bottom + 4 + up, rgb(0xffffff), 0.7 - 0.06 * F64(up))
  }
}

// The campers in the two nearest seats do the toasting.
fn draw_sticks(edit canvas: Picture, party: campers.Party, share: F64) {
  for camper in party.campers {
    if camper.is_walking() or camper.seat is not 2 | 3 { continue }
    x = camper_art.drawn_x(camper.x)
    toward_fire = -x.sign()
    for along in 4..15 {
      canvas.paint(x + toward_fire * along, 1 + along / 2, rgb(0x987850))
    }

    left = min(x + toward_fire * 15, x + toward_fire * 16)
    stencil(edit canvas, "##\n##", left, 8, gradient([0xffffff, 0xffe8b0, 0xd89040], share), 1.0)
  }
}

const ghost = """
  ..###..
  .#####.
  ##.#.##
  #######
  ###.###
  #######
  #.#.#.#
  """

// The ghost grows clearer as the story goes on. It floats lower in a short picture.
fn draw_ghost(edit canvas: Picture, share: F64, tick: Size) {
  x = (9.0 * (F64(tick) / 23.0).sin()).round().to_int_clamped(-9, 9)
  bob = (1.4 * (F64(tick) / 6.0).sin()).round().to_int_clamped(-1, 1)
  bottom = min(25, canvas.top - ghost.lines().size - 1)
  stencil(edit canvas, ghost, x - 3, bottom + bob, rgb(0xd0f0ff), 0.8 * share)
}

// Paints each # of the shape.
fn stencil(
  edit canvas: Picture,
  shape: Str,
  left: Int,
  bottom: Int,
  color: picture.Rgb,
  opacity: F64,
) {
  for up, line in shape.lines().reversed() {
    for along, mark in line.bytes {
      if mark == '#' { canvas.paint(left + along, bottom + up, color, opacity) }
    }
  }
}
