fn shown(picture: Picture, size: (Int, Int), zoom: Int, has_color: Bool) -> Frame {
  var frame = Frame.new(size)
  Picture { ..picture, palette: if has_color { :full } else { :letters } }.show(edit frame, zoom)
  frame
}

test "a cell shows the upper pixel as its text, and the lower one as its background" {
  var picture = Picture.new(1, 2, 0)
  picture.paint(0, 1, rgb(0xf00000))
  picture.paint(0, 0, rgb(0x0000f0), opacity: 0.5)
  picture.paint(5, 5, rgb(0xffffff))
  style = Style { color: :rgb(240, 0, 0), background: :rgb(0, 0, 120) }
  expect shown(picture, (1, 1), 1, true).runs() == [[tui.Run { text: "▀", style }]]
}

test "without color it's drawn in shades, and zooming makes each pixel larger" {
  var picture = Picture.new(2, 2, 0)
  picture.paint(-1, 1, rgb(0xffffff))
  picture.paint(0, 0, rgb(0x808080))
  expect shown(picture, (4, 2), 2, false).text().lines() == ["@@", "  =="]
}

test "a gradient blends its neighbors, and stops at its ends" {
  stops: [u32; 3] = [0x000000, 0x800000, 0x808000]
  expect gradient(stops, 0.25) == rgb(0x400000)
  expect gradient(stops, -3.0) == rgb(0) and gradient(stops, 7.0) == rgb(0x808000)
}

test "noise stays between 0 and 1" (a: Int, b: Int) { expect 0.0 <= noise(a, b) < 1.0 }

test "a caption is written in the cell that holds its pixel" {
  var picture = Picture.new(4, 4, -2)
  picture.write(-1, 1, "hi")
  expect shown(picture, (4, 2), 1, true).text().lines() == ["▀hi▀", "▀▀▀▀"]
}
