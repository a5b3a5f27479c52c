// The campers, who put up with smoke for a moment and then look for a better seat.

pub const seat_count = 6
pub type Seat = Int where 0 <= it < seat_count

// Where each seat is, in the scene's pixels. With four campers, one is always downwind.
pub const seat_x: [Int; seat_count] = [-37, -30, -23, 23, 30, 37]

// How thick the smoke is at each seat.
pub type Haze = [Size; seat_count]

const bearable_haze = 80
const patience = 20

// `seat` is where they're sitting or heading, and `coughs` is for how many ticks they've had smoke
// in their face.
pub data Camper { seat: Seat, x: Int, coughs: Size = 0 }

pub fn Camper.is_walking(self) -> Bool { @x != seat_x[@seat] }

pub fn Camper.is_coughing(self) -> Bool { @coughs > 0 }

pub type Party { pub readonly campers: [Camper; 4], haze: Haze = [0; seat_count] }
  // Two campers never take the same seat.
  claim every i in 0..4 {
    every j in 0..4 { i == j or @campers[i].seat != @campers[j].seat }
  }

pub fn Party.new() -> Party {
  Party { campers: [seated(1), seated(2), seated(3), seated(4)] }
}

fn seated(seat: Seat) -> Camper { Camper { seat, x: seat_x[seat] } }

// Whether everyone is sitting down and breathing freely.
pub fn Party.is_settled(self) -> Bool {
  @campers.all(camper => not camper.is_walking() and not camper.is_coughing())
}

spec fn is_taken(everyone: [Camper], seat: Int) -> Bool {
  any camper in everyone { camper.seat == seat }
}

spec fn has_had_enough(camper: Camper, haze: Haze) -> Bool {
  camper.x == seat_x[camper.seat]
    and haze[camper.seat] > bearable_haze
    and camper.coughs >= patience
}

// `gusts` is the smoke at each seat just now. The campers go by its recent average.
pub fn Party.tick(edit self, gusts: Haze) {
  // Nobody leaves a seat that's clear, or moves into smoke that's as thick as what they left.
  claim every i in 0..4 {
    if @campers[i].seat != (old @campers)[i].seat {
      @haze[(old @campers)[i].seat] > max(bearable_haze, @haze[@campers[i].seat])
    }
  }

  // What they go by follows the real smoke, closing a twelfth of the gap in each tick.
  claim every seat in 0..seat_count {
    gap = gusts[seat] - (old @haze)[seat]
    @haze[seat] == (old @haze)[seat] + gap.floor_div(12)
  }

  // Someone who has coughed for long enough only stays if no free seat is much better.
  claim every i, was in old @campers {
    if has_had_enough(was, @haze) and @campers[i].seat == was.seat {
      every seat in 0..seat_count {
        is_taken(old @campers, seat)
          or is_taken(@campers, seat)
          or 3 * @haze[seat] >= 2 * @haze[was.seat]
      }
    }
  }

  // Someone who moves has no shorter walk to another free seat that's much better.
  claim every i, was in old @campers {
    walk = (seat_x[@campers[i].seat] - seat_x[was.seat]).abs()
    every seat in 0..seat_count {
      is_taken(old @campers, seat)
        or is_taken(@campers, seat)
        or 3 * @haze[seat] >= 2 * @haze[was.seat]
        or (seat_x[seat] - seat_x[was.seat]).abs() >= walk
    }
  }

  // Someone who's on their way gets a step nearer, and someone who stays coughs exactly in smoke.
  claim every i, was in old @campers {
    now = @campers[i]
    if was.x != seat_x[was.seat] {
      now.seat == was.seat
        and (now.x - seat_x[was.seat]).abs() == (was.x - seat_x[was.seat]).abs() - 1
    } else {
      is_in_smoke = now.seat == was.seat and @haze[was.seat] > bearable_haze
      now.x == was.x and now.coughs == if is_in_smoke { was.coughs + 1 } else { 0 }
    }
  }

  for seat in 0..seat_count { @haze[seat] = (11 * @haze[seat] + gusts[seat]) / 12 }
  for index in 0..4 { @campers[index] = next(@campers[index], @campers, @haze) }
}

fn next(camper: Camper, everyone: [Camper], haze: Haze) -> Camper {
  if camper.is_walking() {
    return Camper { ..camper, x: camper.x + (seat_x[camper.seat] - camper.x).sign() }
  }

  if haze[camper.seat] <= bearable_haze { return Camper { ..camper, coughs: 0 } }
  if camper.coughs >= patience and better_seat(camper.seat, everyone, haze) is some(seat) {
    return Camper { seat, x: camper.x }
  }

  Camper { ..camper, coughs: camper.coughs + 1 }
}

fn distance(from: Seat, to: Seat) -> Int { (seat_x[to] - seat_x[from]).abs() }

// The nearest free seat that has less than two thirds of the smoke.
fn better_seat(from: Seat, everyone: [Camper], haze: Haze) -> Seat? {
  claim if result is some(seat) {
    haze[seat] < haze[from] and every other in everyone { other.seat != seat }
  } else {
    every seat in 0..seat_count { is_taken(everyone, seat) or 3 * haze[seat] >= 2 * haze[from] }
  }

  claim if result is some(chosen) {
    every seat in 0..seat_count {
      is_taken(everyone, seat)
        or 3 * haze[seat] >= 2 * haze[from]
        or (seat_x[seat] - seat_x[from]).abs() >= (seat_x[chosen] - seat_x[from]).abs()
    }
  }

  var best: Seat? = none
  for seat in 0..seat_count {
    is_free = everyone.all(other => other.seat != seat)
    is_nearer = if best is some(found) {
      distance(from, seat) < distance(from, found)
    } else {
      true
    }

    if is_free and is_nearer and 3 * haze[seat] < 2 * haze[from] { best = seat }
  }

  best
}
