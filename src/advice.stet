// Puts the state of the fire into words, so that a player can tell what's wrong and what to try.
import ./coals
import ./goals { Goal, Obstacle }
import ./hearth { Hearth, Tinder }
import ./hours
import ./night { Night }
import ./ring { Column }
import ./weather
import ./wood { Kind }

// A banked heap of this size lasts from the end of the shower until dawn, with a little to spare.
const lasting_heap = 60

const no_wood = "The woodpile is empty."

// The most useful thing to tell the player just now.
pub fn next_step(now: Night) -> Text {
  fire = now.hearth
  if now.is_asleep() {
    return if fire.has_ember() {
      "Everyone sleeps. Something still glows."
    } else {
      "Everyone sleeps. The ring is cold."
    }
  }

  if not fire.has_ember() { return relighting_advice(now) }

  goal = now.goal()
  if now.progress.is_met(goal) {
    next = goals.current(now.day, goal.end(now.day) + 1)
    start = hours.clock_text(next.start(now.day))
    return "Next, at {start}: {next.title}. Don't let the fire go out."
  }

  trouble = if goal == :ember { banking_advice(now) } else { tending_advice(now, goal) }
  trouble else going_well(goal)
}

// Returns none if nothing stands between the fire and this goal.
fn tending_advice(now: Night, goal: Goal) -> Text? {
  fire = now.hearth

  // Friday's fire is lit for the player, and marshmallows need no flame.
  if fire.flame_count() == 0 and now.day != :friday and goal != :marshmallows {
    return waking_advice(now)
  }

  if fire.flame_count() == 0 and fire.open_glow() == 0 {
    return "The coals are smothered. Push some wood aside with the poker (4)."
  }

  obstacle_advice(try goal.obstacle(now.conditions()), now)
}

// The first of these kinds that hasn't run out.
fn first_in_stock(now: Night, kinds: [Kind]) -> Kind? {
  kinds.first_where(kind => now.stock(kind) > 0)
}

// The keys for the wood that's left to make a roof.
table roof_keys(logs: Size, branches: Size) -> Str? {
  0 | 0 => none
  _ | 0 => "2"
  0 | _ => "3"
  _ | _ => "2 or 3"
}

// What it takes to keep the rain off new wood.
type Roof = needless | keys(Text) | lacking

// Wood that the rain reaches never catches, and the shower may start before the wood is lit.
// `spent` is a piece that the hint has already asked for, which can't also be the roof.
fn roof_for(now: Night, spent: Kind? = none) -> Roof {
  if weather.cloud_cover(now.day, now.tick) == 0.0 { return :needless }
  logs = now.stock(:log) - if spent == :log { 1 } else { 0 }
  branches = now.stock(:branch) - if spent == :branch { 1 } else { 0 }
  if roof_keys(logs, branches) is some(keys) { return :keys(keys) }
  if now.tick < weather.shower_end(now.day) { :lacking } else { :needless }
}

const wait_out_rain = "With nothing left for a roof, wait out the rain."

fn tinder_in(now: Night) -> List<Tinder> {
  now.hearth.tinder(now.tick, tick => weather.is_raining(now.day, tick))
}

fn would_light(tinder: Tinder) -> Bool { tinder.after_match.is_burning }

const take_back_twigs = "Take the wet twigs back with the poker (4, then t)."

// Whether a bundle could be taken back, and is so wet that a match wouldn't heat any of it enough.
fn has_soaked_bundle(fire: Hearth, tinder: [Tinder]) -> Bool {
  for index, piece in fire.stack.pieces {
    is_soaked = tinder.all(each => {
      each.piece != index or each.after_match.heat < Kind.twig.catches_at
    })

    var trial = copy fire.stack
    if is_soaked and trial.lift(piece.column, piece.row) == :lifted(:twig) { return true }
  }

  false
}

// What the hints call one piece of a kind, and several. One piece of twigs is a whole bundle.
data Noun { one: Str, many: Str }

table noun(kind: Kind) -> Noun {
  :twig   => Noun { one: "twigs", many: "twigs" }
  :log    => Noun { one: "log", many: "logs" }
  :branch => Noun { one: "branch", many: "branches" }
}

// A match stays where it's struck, so it's wasted on wood that's still falling.
fn hold_match_to(tinder: Tinder) -> Text {
  kind = tinder.segment.kind
  place = if tinder.is_roofed { " under the roof" } else { "" }
  landing = if kind == :twig { ", once they land" } else { ", once it lands" }
  "Hold a match (5) to the {noun(kind).one}{place}{if tinder.is_falling { landing } else { "" }}."
}

// The last wood for a roof may just have been laid, as the hint asked.
fn lighting_without_roof(now: Night) -> Text {
  roofed = tinder_in(now).filter(tinder => tinder.segment.kind == :twig and tinder.is_roofed)
  best = roofed.filter(would_light).min_by(tinder => tinder.is_falling) else return wait_out_rain
  hold_match_to(best)
}

// With no twigs in the woodpile, a match is only of use on what's in the ring.
fn lighting_without_twigs(now: Night) -> Text {
  tinder = tinder_in(now)
  if has_soaked_bundle(now.hearth, tinder) { return take_back_twigs }

  roof = roof_for(now)
  best = tinder.filter(would_light).min_by(each => {
    (roof != :needless and not each.is_roofed, each.is_falling, each.segment.water)
  }) else {
    return if now.hearth.count(segment => segment.feels_dry()) > 0 {
      "There's nothing left that a match would light."
    } else {
      "There's nothing dry left to light."
    }
  }

  match roof {
    :keys(keys) if not best.is_roofed =>
      "Add a roof ({keys}), and then hold a match (5) to the {noun(best.segment.kind).one}."
    :lacking if not best.is_roofed => wait_out_rain
    _ if not best.segment.feels_dry() => hold_match_to(best)
    _ if best.is_falling => "Try a match (5) on whatever is dry, once it lands."
    else => "Try a match (5) on whatever is dry."
  }
}

// For a fire that's out, or whose coals are too few to light twigs.
fn relighting_advice(now: Night) -> Text {
  if now.hearth.lit_match is not none { return "The match is burning. Will it catch?" }
  is_out = not now.hearth.has_ember()
  if now.matches == 0 {
    if not is_out { return "Too few coals to wake. The fire is dying." }

    // More matches can be fetched before another night.
    return if now.day.next() is none {
      "The fire is out for good."
    } else {
      "The fire is out for tonight."
    }
  }

  remedy: Text = match roof_for(now) {
    _ if now.stock(:twig) == 0 => lighting_without_twigs(now)
    :needless => "Drop some twigs (1), and hold a match to them (5)."
    :keys(keys) => "Drop twigs (1), roof them ({keys}), and then light them (5)."
    :lacking => lighting_without_roof(now)
  }

  "{if is_out { "The fire is out" } else { "Too few coals" }}. {remedy}"
}

// Whether a bundle of twigs can be aimed over this column, in a place that passes the test. The
// test gets the bundle's first column, and the one just past its last.
fn has_place_over(column: Column, is_fit: fn(Column, Int) -> Bool) -> Bool {
  length = Kind.twig.length
  for start in max(column + 1 - length, 0)..=min(column, ring.columns - length) {
    if is_fit(start, start + length) { return true }
  }

  false
}

// Whether twigs would miss every log and branch, and then catch, if they were dropped on the
// brightest of the heaps that are hot enough.
fn can_wake(now: Night, would_catch: [Bool]) -> Bool {
  fire = now.hearth
  around = fire.stack.air()
  glows = List.filled_by(ring.columns, column => {
    is_hot = would_catch[max(column - 1, 0)..min(column + 2, ring.columns)].has(true)
    if is_hot { fire.coals.glow(around, column, false) } else { 0 }
  })

  for column, glow in glows {
    if glow != glows.max() { continue }
    can_catch = has_place_over(column, (start, end) => {
      is_bare = every each in start..end {
        around.is_open(each, 0) and around.is_under_sky(each, 0)
      }

      is_bare and fire.would_kindle(start, now.tick)
    })

    if can_catch { return true }
  }

  false
}

// Whether twigs could fall all the way to the coals, whichever heap the others were raked onto.
fn are_all_bare(fire: Hearth) -> Bool {
  every column, heap in fire.coals.heaps {
    heap == 0 or has_place_over(column, (start, end) => fire.stack.landing_row(start, end) == 0)
  }
}

// For coals that have no flame.
fn waking_advice(now: Night) -> Text {
  would_catch = hearth.kindling_columns(now.hearth.coals, now.tick)
  is_scattered = not would_catch.has(true)
  if is_scattered {
    var heaped = coals.Coals.new()
    heaped.add(ring.columns / 2, now.hearth.coals.fuel())
    if not hearth.kindling_columns(heaped, now.tick).has(true) { return relighting_advice(now) }
  }

  if now.stock(:twig) == 0 { return waking_without_twigs(now, would_catch) }
  is_bare = if is_scattered { are_all_bare(now.hearth) } else { can_wake(now, would_catch) }
  start = "Wake the coals: {first_step(is_scattered, is_bare)}drop twigs (1)"
  match roof_for(now) {
    :needless => "{start} where they glow most."
    // With both first steps, the line has no room for more.
    :keys(keys) if is_scattered and not is_bare => "{start}, add a roof ({keys})."
    :keys(keys) => "{start} on them, add a roof ({keys})."
    :lacking => "The coals still glow. {wait_out_rain}"
  }
}

table first_step(is_scattered: Bool, is_bare: Bool) -> Str {
  true  | true  => "heap them up (4), "
  true  | false => "heap and uncover them (4), "
  false | false => "uncover them (4), "
  false | true  => ""
}

// Solid wood would smother the coals, and one heap beside it isn't quite hot enough for a log.
fn waking_without_twigs(now: Night, would_catch: [Bool]) -> Text {
  tinder = tinder_in(now)
  if now.matches > 0 and has_soaked_bundle(now.hearth, tinder) {
    return "The coals still glow. {take_back_twigs}"
  }

  // The last twigs, or the last wood for a roof, may just have been laid as a hint asked.
  roof = roof_for(now)
  laid = tinder.filter(each => each.row == 0 and would_catch[each.column])
  twigs = laid.filter(each => each.segment.kind == :twig)
  if roof is :keys(keys) and not twigs.is_empty() and not twigs.any(each => each.is_roofed) {
    return "Wake the coals: add a roof ({keys}) over the twigs."
  }

  if roof != :needless and now.matches > 0 and laid.any(each => each.is_roofed) {
    return "Bare the coals (4), let the wood under the roof dry, and then light it (5)."
  }

  kind = first_in_stock(now, [:log, :branch]) else return "The coals still glow. {no_wood}"
  piece = if kind == :log { "a log (2)" } else { "a branch (3)" }
  if now.matches == 0 {
    return "Wake the coals: bare them (4), and try {piece} on their edge."
  }

  match roof_for(now, spent: kind) {
    :needless => "Bare the coals (4), dry {piece} beside them, and hold a match to it (5)."
    :keys(keys) => "Bare the coals (4), dry {piece} beside them, roof it ({keys}), light it (5)."
    :lacking if roof is :keys(keys) and not laid.is_empty() =>
      "Bare the coals (4), add a roof ({keys}) to the wood by them, dry it, light it (5)."
    :lacking => "The coals still glow. {wait_out_rain}"
  }
}

fn obstacle_advice(obstacle: Obstacle, now: Night) -> Text {
  best = first_in_stock(now, [:log, :branch, :twig])
  match obstacle {
    :kettle_slow => {
      remedy: Text = match best {
        none => no_wood
        some(:twig) => "Pile on twigs."
        some(kind) =>
          "Lay {noun(kind).many} on {if now.stock(:twig) > 0 { "twigs" } else { "the fire" }}."
      }

      "The kettle needs tall flames right under it. {remedy}"
    }
    :scorching => "The flames would scorch the marshmallows. Let them die down."
    :too_few_coals => {
      remedy: Text = if best is some(kind) {
        "Let some {noun(kind).many} burn down."
      } else {
        no_wood
      }

      "Toasting takes a wide, open bed of coals. {remedy}"
    }
    :too_dark if best is none => "It's too dark for a story. {no_wood}"
    :too_dark => "It's too dark for a story. Get some flames going."
    :restless => "The story waits until everyone is seated and out of the smoke."
    :no_flame if best?.is_solid == true =>
      "Keep a flame alive in the rain. Wood on top makes a roof."
    :no_flame => "There's no flame in the rain, and nothing left for a roof."
  }
}

table going_well(goal: Goal) -> Str {
  :kettle       => "The kettle is heating. More flames will hurry it along."
  :marshmallows => "The marshmallows are turning golden."
  :story        => "“…and then, from deep in the pines, came a slow tapping…”"
  :shower       => "The flames hiss, but they're holding."
  :ember        => "That heap should last, if what covers it doesn't burn. Bed is at 2:00 am."
}

// Returns none once there's a banked heap that would last until dawn.
fn banking_advice(now: Night) -> Text? {
  fire = now.hearth
  for column in 0..ring.columns {
    is_large = coals.lasts_if_banked(fire.coals.heaps[column], now.tick, hours.dawn)
    if is_large and coals.is_banked(fire.air, column) { return none }
  }

  raking = "Before bed at 2:00 am, rake {lasting_heap} coals into a heap (4)"
  if now.stock(:branch) > 0 { return "{raking}, and cover it (3)." }
  if now.stock(:log) > 0 { return "{raking}, and cover it (2)." }
  if fire.count(segment => segment.kind.is_solid) > 0 {
    return "{raking}, under what's in the ring."
  }

  "There's nothing left to bank the coals with. Bed is at 2:00 am."
}
