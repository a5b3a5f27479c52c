import ./hearth { ring_with }
import ./hours
import ./night { untended_until, wait }
import ./ring
import ./wood { Kind }

test "without color, the letters show just the wood in the ring and in the hand" {
  (kind, letter) = each((Kind.twig, "x"), (Kind.log, "O"), (Kind.branch, "W"))
  var held = Hand.new()
  held.pick_up(:wood(kind))

  // By now the ring is bare and cold, so each piece stays whole.
  var now = untended_until(hours.at(23))
  for dropped in 1..=now.stock(kind) {
    now.act(:drop(kind, dropped % (ring.columns / kind.length) * kind.length))
    wait(edit now, ring.rows)

    var frame = Frame.new((min_columns, min_rows))
    draw(edit frame, now, held, :letters)
    pieces = dropped + min(now.stock(kind), 1)
    expect frame.text().count(letter) == 2 * kind.length * pieces
  }
}

test "the picture shows which way the gale blows, with or without color" {
  (day, palette) = (each(hours.Day.saturday, hours.Day.sunday), each(Palette.all))
  size = each((min_columns, min_rows), (160, 41), (240, 61))
  var now = night.staged(day, 0, Night.new(1).hearth)
  for (sign, label) in [(1.0, ">>> gale >>>"), (-1.0, "<<< gale <<<")] {
    while now.wind.speed * sign <= 0.0 { now.advance() }
    var frame = Frame.new(size)
    draw(edit frame, now, Hand.new(), palette)
    expect frame.text().contains(label) == (day == :sunday)
  }
}

test "without color, held wood is labeled, and its landing place is as long as it is" {
  var frame = Frame.new((min_columns, min_rows))
  draw(edit frame, Night.new(1), Hand.new(), :letters)
  lines = frame.text().lines()
  expect lines[5][37..43] == "(held)" and lines[6][36..44] == "[xxxxxx]"
  expect lines[10][37..43] == "~~~~~~" and frame.text().count("~") == 6
}

// Which of its 256 colors a terminal is sent for a cell's upper half.
fn sent_number(frame: Frame, column: Size, row: Size) -> Int {
  styles = frame.runs()[row].flat_map(run => List.filled(run.text.char_count(), run.style))
  style = tui.Style { color: styles[column].color }
  sent = tui.format_runs([tui.Run { text: "x", style }], :ansi256)
  sent.cut_text("38;5;").1?.cut('m').0.to_int() else panic("there's no color in {sent}")
}

// That color's red, green and blue, from 0 to 5. It's none for the grays that follow those colors.
fn sent_color(frame: Frame, column: Size, row: Size) -> (Int, Int, Int)? {
  number = sent_number(frame, column, row)
  if number >= 232 {
    none
  } else {
    ((number - 16) / 36, (number - 16) / 6 % 6, (number - 16) % 6)
  }
}

test "in 256 colors, the upper sky is blue, lit grass green and a wet branch blue-green" {
  var fire = Night.new(1).hearth
  expect fire.drop(:branch, 0)
  fire = each(fire, ring_with())
  now = night.staged(:friday, each(0, 300, hours.at(23), hours.at(5), hours.dawn), fire)
  var frame = Frame.new((min_columns, min_rows))
  draw(edit frame, now, Hand.new(), :indexed)
  expect sent_color(frame, 30, 0) is some((red, _, blue)) and blue > red
  is_lit = fire.has_ember() or now.tick != hours.at(23)
  expect (sent_color(frame, 1, 15) is some((_, green, blue)) and green > blue) == is_lit
  if fire.has_ember() {
    for column in 25..36 {
      expect sent_color(frame, column, 6) is some((red, green, _)) and green > red
    }
  }
}

test "in 256 colors, the grass around a cold ring is nearly black all through the dark" {
  tick = each(hours.at(21), hours.at(0), hours.at(4, 30))
  now = night.staged(:friday, tick, ring_with())
  var frame = Frame.new((min_columns, min_rows))
  draw(edit frame, now, Hand.new(), :indexed)

  // These are black and the three darkest grays. The middle of the bottom row has stones in it.
  for column in 0..min_columns {
    if column is not 22..=57 { expect sent_number(frame, column, 15) is 16 | 232..=234 }
  }

  for row in 11..min_rows { expect sent_number(frame, 0, row) is 16 | 232..=234 }
}

test "a camper who changes sides passes in front of the fire, and hides a part of it" {
  var now = Night.new(1)
  now.act(:drop(:branch, 4))
  while not now.party.campers.any(camper => camper.x == 0) and not now.is_over() { now.advance() }

  var frame = Frame.new((min_columns, min_rows))
  draw(edit frame, now, Hand.new(), :letters)
  bed = frame.text().lines()[13]
  expect bed[35..37] == "oo" and not bed[39..42].contains("o")
}
