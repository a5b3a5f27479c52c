// Draws the campers and their seats.
import ./campers { Camper, Party }
import ./picture { Picture, rgb }
import ./scenery { Light }

data Outfit { hat: u32, skin: u32, coat: u32 }

const outfits = [
  Outfit { hat: 0xf0c030, skin: 0xf0c0a0, coat: 0x3878d0 },
  Outfit { hat: 0x503020, skin: 0xb07850, coat: 0xd84038 },
  Outfit { hat: 0xe06828, skin: 0xf8d0b0, coat: 0x40a060 },
  Outfit { hat: 0x60c8d0, skin: 0x986440, coat: 0xa860c8 },
]

// Each pose faces right, and has its hat (h), skin (s), eye (e), coat (c), legs (l) and boots (b).
const sitting = """
  .hhh..
  hhhhh.
  .sses.
  .ssss.
  .ccc..
  cccc..
  cccccs
  cccc..
  lllll.
  ...ll.
  ...bbb
  """

const hunched = """
  ..hhh.
  .hhhhh
  ..ssss
  .csssc
  cccccc
  ccccc.
  cccc..
  lllll.
  ...ll.
  ...bbb
  """

const striding = """
  .hhh..
  hhhhh.
  .sses.
  .ssss.
  .ccc..
  .cccc.
  ccccc.
  scccs.
  .lll..
  .l.ll.
  ll..l.
  b...bb
  """

const stepping = """
  .hhh..
  hhhhh.
  .sses.
  .ssss.
  .ccc..
  .ccc..
  .ccc..
  .csc..
  .lll..
  ..ll..
  ..ll..
  ..bbb.
  """

const seated_feet = -3

// Those who are changing seats pass in front of the stones, with their feet this low.
const passing_feet = -8

// The seats are drawn a little nearer to the fire than they are, so that the outer ones stay clear
// of the edge at 80 columns. Moving the seats themselves would change the smoke that they get.
pub fn drawn_x(x: Int) -> Int { x.sign() * (x.abs() - (x.abs() + 5) / 20) }

pub fn draw_seated(edit canvas: Picture, party: Party, light: Light, tick: Size, is_asleep: Bool) {
  for x in campers.seat_x { draw_stump(edit canvas, drawn_x(x), light) }
  for index, camper in party.campers {
    if camper.is_walking() { continue }
    x = drawn_x(camper.x)
    is_mid_cough = camper.is_coughing() and camper.coughs % 16 < 10
    pose = if is_asleep or is_mid_cough { hunched } else { sitting }
    draw_figure(edit canvas, pose, outfits[index], (x, seated_feet), -x.sign(), light)
    if is_asleep {
      canvas.write(x, 9 + (tick / 60 + index) % 3 * 2, "z")
    } else if is_mid_cough {
      canvas.write(x - 2, 11, "cough")
    }
  }
}

// Walkers step forward from their seats, and round the near side of the ring. They're drawn over
// the fire, since anyone behind its flames seems to be in them.
pub fn draw_walking(edit canvas: Picture, party: Party, light: Light) {
  for index, camper in party.campers {
    if not camper.is_walking() { continue }
    pose = if camper.x.floor_mod(4) < 2 { striding } else { stepping }
    facing = (campers.seat_x[camper.seat] - camper.x).sign()
    feet = (camper.x.abs() - 28).clamp(passing_feet, seated_feet - 2)

    // In front of the fire, we see the side of them that it doesn't light.
    backlit = Light {
      ..light,
      firelight: light.firelight * min(0.25 + F64(camper.x.abs()) / 50.0, 1.0),
    }

    draw_figure(edit canvas, pose, outfits[index], (drawn_x(camper.x), feet), facing, backlit)
  }
}

fn draw_stump(edit canvas: Picture, center: Int, light: Light) {
  for x in center - 2..=center + 2 {
    for y in seated_feet..seated_feet + 2 {
      canvas.paint(x, y, light.on(if y == seated_feet { 0x704828 } else { 0xb88850 }, x, y))
    }
  }
}

fn draw_figure(
  edit canvas: Picture,
  pose: Str,
  outfit: Outfit,
  feet: (Int, Int),
  facing: Int,
  light: Light,
) {
  lines = pose.lines()
  for down, line in lines {
    for along, part in line.bytes {
      color = match part {
        'h' => outfit.hat
        's' => outfit.skin
        'e' => 0x201820
        'c' => outfit.coat
        'l' => 0x586088
        'b' => 0x483020
        else => continue
      }

      // A little of their own color always shows, so that they can be seen in the dark.
      (x, y) = (feet.0 + facing * (along - 2), feet.1 + lines.size - 1 - down)
      canvas.cover(x, y, light.on(color, x, y).mix(rgb(color), 0.12))
    }
  }
}
