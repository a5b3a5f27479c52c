// Decides what the player should do about a fire without flames. advice.stet has the words for it.
//
// Each function here tries its remedies from the best to the worst, and the first that applies
// wins.
import ./coals { Coals }
import ./hearth { Hearth }
import ./night { Night }
import ./ring { Column }
import ./trial { Tinder }
import ./weather
import ./wood { Kind }

pub type Remedy =
  | wake(Waking)
  | watch_match
  | light_dead_fire(Lighting)
  | light_dying_fire(Lighting)
  | dying_without_match
  | out_for_tonight
  | out_for_good

// For coals that are hot enough to light twigs, or would be in one heap.
pub type Waking =
  | drop_twigs(Poking, Roof)
  | take_back_twigs
  | roof_laid_twigs(Roofing)
  | light_roofed_wood
  | dry_and_light(Kind, Roof)
  | roof_laid_wood(Roofing)
  | lay_on_edge(Kind)
  | wait_out_rain
  | no_wood

// For a fire that has to be started again with a match.
pub type Lighting =
  | light_new_twigs(Roof)
  | take_back_twigs
  | light_dry_wood(Tinder)
  | light(Tinder, Roof)
  | wait_out_rain
  | nothing_would_light
  | nothing_dry

// What the poker has to do to the coals before twigs are dropped on them.
pub type Poking = nothing | heap | uncover | heap_and_uncover

pub type Roof = needless | add(Roofing)

// The wood that's left to make a roof.
pub type Roofing = log | branch | either

// Waking the coals comes first, because it can save a match.
pub fn choose(now: Night) -> Remedy {
  has_coals = now.hearth.has_ember()
  if has_coals and waking(now) is some(step) { return :wake(step) }
  if now.hearth.lit_match is not none { return :watch_match }
  if now.matches > 0 {
    step = lighting(now)
    return if has_coals { :light_dying_fire(step) } else { :light_dead_fire(step) }
  }

  if has_coals { return :dying_without_match }

  // More matches can be fetched before another night.
  if now.day.next() is none { :out_for_good } else { :out_for_tonight }
}

// The roof that wood in the open needs, since it never catches where the rain reaches it. Clouds
// count as rain, which may start before the wood is lit. `spent` is a piece that the remedy uses
// as fuel, so it can't also be the roof.
//
// Returns none if a roof is needed and there's no wood for one. The player then has to wait out the
// rain, unless wood that's already in the ring will do.
fn roof_for(now: Night, spent: Kind? = none) -> Roof? {
  if weather.cloud_cover(now.day, now.tick) == 0.0 { return :needless }
  logs = now.stock(:log) - if spent == :log { 1 } else { 0 }
  branches = now.stock(:branch) - if spent == :branch { 1 } else { 0 }
  if roofing_from(logs, branches) is some(roofing) { return :add(roofing) }
  if now.tick < weather.shower_end(now.day) { none } else { :needless }
}

table roofing_from(logs: Size, branches: Size) -> Roofing? {
  0 | 0 => none
  _ | 0 => :log
  0 | _ => :branch
  _ | _ => :either
}

// The same, for wood in the ring, which may have a roof already.
fn roof_over(now: Night, tinder: Tinder) -> Roof? {
  if tinder.is_roofed { :needless } else { roof_for(now) }
}

fn lighting(now: Night) -> Lighting {
  if now.stock(:twig) == 0 { return lighting_what_is_laid(now) }
  if roof_for(now) is some(roof) { return :light_new_twigs(roof) }

  // The last wood for a roof may just have been laid over twigs, as a hint asked.
  roofed = tinder_in(now).filter(each => each.segment.kind == :twig and each.is_roofed)
  best = best_to_light(now, roofed) else return :wait_out_rain
  :light(best, :needless)
}

// With no twigs in the woodpile, a match is only of use on what's in the ring.
fn lighting_what_is_laid(now: Night) -> Lighting {
  tinder = tinder_in(now)
  if has_soaked_bundle(now.hearth, tinder) { return :take_back_twigs }

  best = best_to_light(now, tinder) else {
    has_dry_wood = now.hearth.count(segment => segment.feels_dry()) > 0
    return if has_dry_wood { :nothing_would_light } else { :nothing_dry }
  }

  roof = roof_over(now, best) else return :wait_out_rain
  if roof == :needless and best.segment.feels_dry() { return :light_dry_wood(best) }
  :light(best, roof)
}

// What counts against lighting a segment, with the worst first. A new roof uses up wood, while a
// fall only has to be waited for. Among the rest, the driest is the surest to catch.
data Drawbacks { needs_roof: Bool, is_falling: Bool, water: Size }

Drawbacks is Ordered

// Returns none if one match would light none of it.
fn best_to_light(now: Night, tinder: [Tinder]) -> Tinder? {
  tinder.filter(each => each.after_match.is_burning).min_by(each => Drawbacks {
    needs_roof: roof_over(now, each) != :needless,
    is_falling: each.is_falling,
    water: each.segment.water,
  })
}

fn tinder_in(now: Night) -> List<Tinder> {
  trial.tinder(now.hearth, now.tick, tick => weather.is_raining(now.day, tick))
}

// Whether a bundle could be taken back, and is so wet that a match wouldn't heat any of it enough.
fn has_soaked_bundle(fire: Hearth, tinder: [Tinder]) -> Bool {
  for index, piece in fire.stack.pieces {
    is_soaked = tinder.all(each => {
      each.piece != index or each.after_match.heat < Kind.twig.catches_at
    })

    var tried = copy fire.stack
    if is_soaked and tried.take_back(piece.column, piece.row) == :taken(:twig) { return true }
  }

  false
}

// Returns none if the coals are too few to light twigs, even in one heap.
fn waking(now: Night) -> Waking? {
  would_catch = hot_columns(now.hearth.coals, now.tick)
  is_scattered = not would_catch.has(true)
  if is_scattered and not are_enough_in_one_heap(now) { return none }
  if now.stock(:twig) == 0 { return waking_without_twigs(now, would_catch) }

  roof = roof_for(now) else return :wait_out_rain
  poking: Poking = if is_scattered {
    if are_all_bare(now.hearth) { :heap } else { :heap_and_uncover }
  } else {
    if can_wake(now, would_catch) { :nothing } else { :uncover }
  }

  :drop_twigs(poking, roof)
}

// The columns in which twigs would catch, if these coals had no other wood on or around them.
fn hot_columns(bed: Coals, tick: Size) -> [Bool; ring.columns] {
  length = Kind.twig.length
  side_by_side: List<Column> = List.filled_by(ring.columns / length, index => index * length)
  trial.kindling_columns(Hearth.new(bed), side_by_side, tick)
}

fn are_enough_in_one_heap(now: Night) -> Bool {
  var heaped = Coals.new()
  heaped.add(ring.columns / 2, now.hearth.coals.fuel())
  hot_columns(heaped, now.tick).has(true)
}

// Twigs wake coals best, so soaked ones are worth taking back. Next comes the wood that lies where
// the coals are hot, since it may just have been laid as a hint asked. New wood comes last.
fn waking_without_twigs(now: Night, would_catch: [Bool]) -> Waking {
  tinder = tinder_in(now)
  if now.matches > 0 and has_soaked_bundle(now.hearth, tinder) { return :take_back_twigs }

  laid = tinder.filter(each => each.row == 0 and would_catch[each.column])
  finishing_under_clouds(now, laid) else waking_with_new_wood(now, laid)
}

// The step that's left for the wood that's laid, if it only lacks its roof or already has it.
fn finishing_under_clouds(now: Night, laid: [Tinder]) -> Waking? {
  roof = roof_for(now)
  if roof == :needless { return none }

  twigs = laid.filter(each => each.segment.kind == :twig)
  has_open_twigs = not twigs.is_empty() and not twigs.any(each => each.is_roofed)
  if has_open_twigs and roof is some(:add(roofing)) { return :roof_laid_twigs(roofing) }
  if now.matches > 0 and laid.any(each => each.is_roofed) { :light_roofed_wood } else { none }
}

// Solid wood would smother the coals, and one heap beside it isn't quite hot enough for a log. So
// it's dried beside them and then lit, as long as there's a match.
fn waking_with_new_wood(now: Night, laid: [Tinder]) -> Waking {
  kind = now.first_in_stock([:log, :branch]) else return :no_wood
  if now.matches == 0 { return :lay_on_edge(kind) }
  if roof_for(now, spent: kind) is some(roof) { return :dry_and_light(kind, roof) }

  // The last piece can't be both the fuel and its roof, but it can roof the wood that's laid.
  if not laid.is_empty() and roof_for(now) is some(:add(roofing)) {
    return :roof_laid_wood(roofing)
  }

  :wait_out_rain
}

// Whether a bundle of twigs can be aimed over this column, in a place that passes the test. The
// test gets the bundle's first column, and the one just past its last.
fn has_place_over(column: Column, is_fit: fn(Column, Int) -> Bool) -> Bool {
  length = Kind.twig.length
  for start in max(column + 1 - length, 0)..=min(column, ring.columns - length) {
    if is_fit(start, start + length) { return true }
  }

  false
}

// Whether twigs would miss every log and branch, and then catch, if they were dropped on the
// brightest of the heaps that are hot enough.
fn can_wake(now: Night, would_catch: [Bool]) -> Bool {
  fire = now.hearth
  around = fire.stack.air()
  glows = List.filled_by(ring.columns, column => {
    is_hot = would_catch[max(column - 1, 0)..min(column + 2, ring.columns)].has(true)
    if is_hot { fire.coals.glow(around, column, false) } else { 0 }
  })

  for column, glow in glows {
    if glow != glows.max() { continue }
    can_catch = has_place_over(column, (start, end) => {
      is_bare = every each in start..end {
        around.is_open(each, 0) and around.is_under_sky(each, 0)
      }

      is_bare and trial.kindling_columns(fire, [start], now.tick).has(true)
    })

    if can_catch { return true }
  }

  false
}

// Whether twigs could fall all the way to the coals, whichever heap the others were raked onto.
fn are_all_bare(fire: Hearth) -> Bool {
  every column, heap in fire.coals.heaps {
    heap == 0 or has_place_over(column, (start, end) => fire.stack.landing_row(start, end) == 0)
  }
}
