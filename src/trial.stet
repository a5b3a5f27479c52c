// Tries twigs or a match on a copy of a fire without flames, so that a hint knows what would work.
import ./hearth { Hearth }
import ./ring { Column, Grid, Row }
import ./stack
import ./wood { Segment }

const no_flames: Grid<Size> = [[0; ring.columns]; ring.rows]

// Coals only cool, so twigs that haven't caught by now never will.
const kindling_ticks = 60

// `tick` is the last one that has run, and `warmth` is what the wood felt in it.
type Trial {
  fire: Hearth,
  tick: Size,
  warmth: Grid<Size> = [[0; ring.columns]; ring.rows],
  is_settled: Bool = false,
}
  claim if @is_settled { stack.is_air_of(@fire.air, @fire.stack.pieces) }

// Takes the steps of `Hearth.tick`, in dry weather and with the warmth that `warmth_in` gives.
// Nothing crumbles, and a flame warms nothing. That makes no difference until the first flame, and
// it lets every segment be tried at once, as if it were the only one to catch.
fn Trial.advance(edit self, warmth_in: fn(Hearth, Size) -> Grid<Size>) {
  @tick += 1

  // Settling is the slowest step, and it does nothing more once the wood has come to rest.
  if not @is_settled {
    @fire.settle()
    @is_settled = @fire.stack.is_at_rest()
  }

  @warmth = warmth_in(@fire, @tick)
  @fire.burn(@warmth, false, @tick)
}

fn warmth_without_flames(fire: Hearth, is_raining: Bool) -> Grid<Size> {
  fire.heat(no_flames, is_raining).warmth
}

// Returns false if the top row has no room there.
fn Trial.drop_twigs(edit self, column: Column) -> Bool {
  @is_settled = false
  @fire.drop(:twig, column)
}

// Wood at rest never gets more warmth than it has now, since coals only cool.
fn Trial.could_more_catch(self) -> Bool {
  not @is_settled or @fire.stack.pieces.any(piece => {
    any at, segment in piece.segments {
      not segment.is_burning and segment.could_catch_in(@warmth[piece.row][piece.column + at])
    }
  })
}

// The columns in which wood would catch, if a bundle of twigs were dropped at each of these places
// after this tick, and no rain fell.
pub fn kindling_columns(fire: Hearth, places: [Column], tick: Size) -> [Bool; ring.columns] {
  var trial = Trial { fire, tick }, dropped = 0, has_caught = [false; ring.columns]
  for _ in 0..kindling_ticks {
    // A bundle may have to wait for the last piece to leave the top row.
    while dropped < places.size and trial.drop_twigs(places[dropped]) { dropped += 1 }
    trial.advance((now, _) => warmth_without_flames(now, false))
    for piece in trial.fire.stack.pieces {
      for at, segment in piece.segments {
        if segment.is_burning { has_caught[piece.column + at] = true }
      }
    }

    if dropped == places.size and not trial.could_more_catch() { break }
  }

  has_caught
}

// A segment as it is now, the cell in which it comes to rest, and what one match would make of it.
// `piece` is the index of its piece in the stack.
pub data Tinder {
  piece: Size,
  segment: Segment,
  column: Column,
  row: Row,
  is_falling: Bool,
  is_roofed: Bool,
  after_match: Segment,
}

// What a match would do to each segment, if it were struck after this tick.
pub fn tinder(fire: Hearth, tick: Size, is_raining: fn(Size) -> Bool) -> List<Tinder> {
  tried = after_matches(fire, tick, is_raining)
  var found = List<Tinder>()
  for index, piece in tried.stack.pieces {
    before = fire.stack.pieces[index]
    for at, after_match in piece.segments {
      found.push(Tinder {
        piece: index,
        segment: before.segments[at],
        column: piece.column + at,
        row: piece.row,
        is_falling: piece.row != before.row,
        is_roofed: not tried.air.is_under_sky(piece.column + at, piece.row),
        after_match,
      })
    }
  }

  found
}

// The fire once a match has burned out in every cell.
fn after_matches(fire: Hearth, tick: Size, is_raining: fn(Size) -> Bool) -> Hearth {
  var trial = Trial { fire, tick }

  // Only one match burns at a time, so one that's lit now adds nothing to the next.
  trial.fire.put_out_match()
  for _ in 0..hearth.match_ticks {
    trial.advance((now, later) => warmth_with_matches(now, is_raining(later)))
  }

  trial.fire
}

// A cell in the open is warmed as if a roof kept the rain off it and the coals, since a hint would
// ask for one.
fn warmth_with_matches(fire: Hearth, is_raining: Bool) -> Grid<Size> {
  dry = warmth_without_flames(fire, false)
  var warmth = warmth_without_flames(fire, is_raining)
  for row in 0..ring.rows {
    for column in 0..ring.columns {
      if fire.air.is_under_sky(column, row) { warmth[row][column] = dry[row][column] }
      warmth[row][column] += hearth.match_heat
    }
  }

  warmth
}
