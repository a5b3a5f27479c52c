// Puts the state of the fire into words, so that a player can tell what's wrong and what to try.
import ./coals
import ./goals { Goal, Obstacle }
import ./hours
import ./night { Night }
import ./remedy { Lighting, Poking, Remedy, Roof, Roofing, Waking }
import ./ring
import ./trial { Tinder }
import ./wood { Kind }

// A banked heap of this size lasts from the end of the shower until dawn, with a little to spare.
const lasting_heap = 60

const no_wood = "The woodpile is empty."
const wait_out_rain = "With nothing left for a roof, wait out the rain."
const take_back_twigs = "Take the wet twigs back with the poker (4, then t)."

// What the hints call one piece of a kind, and several. One piece of twigs is a whole bundle.
data Noun { one: Str, many: Str }

table noun(kind: Kind) -> Noun {
  :twig   => Noun { one: "twigs", many: "twigs" }
  :log    => Noun { one: "log", many: "logs" }
  :branch => Noun { one: "branch", many: "branches" }
}

// The most useful thing to tell the player just now.
pub fn next_step(now: Night) -> Text {
  fire = now.hearth
  if now.is_asleep() {
    return if fire.has_ember() {
      "Everyone sleeps. Something still glows."
    } else {
      "Everyone sleeps. The ring is cold."
    }
  }

  if not fire.has_ember() { return remedy_advice(remedy.choose(now)) }

  goal = now.goal()
  if now.progress.is_met(goal) {
    next = goals.current(now.day, goal.end(now.day) + 1)
    start = hours.clock_text(next.start(now.day))
    return "Next, at {start}: {next.title}. Don't let the fire go out."
  }

  trouble = if goal == :ember { banking_advice(now) } else { tending_advice(now, goal) }
  trouble else going_well(goal)
}

// Returns none if nothing stands between the fire and this goal.
fn tending_advice(now: Night, goal: Goal) -> Text? {
  fire = now.hearth

  // Friday's fire is lit for the player, and marshmallows need no flame.
  if fire.flame_count() == 0 and now.day != :friday and goal != :marshmallows {
    return remedy_advice(remedy.choose(now))
  }

  if fire.flame_count() == 0 and fire.open_glow() == 0 {
    return "The coals are smothered. Push some wood aside with the poker (4)."
  }

  obstacle_advice(try goal.obstacle(now.conditions()), now)
}

fn obstacle_advice(obstacle: Obstacle, now: Night) -> Text {
  best = now.first_in_stock([:log, :branch, :twig])
  match obstacle {
    :kettle_slow => {
      fix: Text = match best {
        none => no_wood
        some(:twig) => "Pile on twigs."
        some(kind) =>
          "Lay {noun(kind).many} on {if now.stock(:twig) > 0 { "twigs" } else { "the fire" }}."
      }

      "The kettle needs tall flames right under it. {fix}"
    }
    :scorching => "The flames would scorch the marshmallows. Let them die down."
    :too_few_coals => {
      fix: Text = if best is some(kind) { "Let some {noun(kind).many} burn down." } else { no_wood }

      "Toasting takes a wide, open bed of coals. {fix}"
    }
    :too_dark if best is none => "It's too dark for a story. {no_wood}"
    :too_dark => "It's too dark for a story. Get some flames going."
    :restless => "The story waits until everyone is seated and out of the smoke."
    :no_flame if best?.is_solid == true =>
      "Keep a flame alive in the rain. Wood on top makes a roof."
    :no_flame => "There's no flame in the rain, and nothing left for a roof."
  }
}

table going_well(goal: Goal) -> Str {
  :kettle       => "The kettle is heating. More flames will hurry it along."
  :marshmallows => "The marshmallows are turning golden."
  :story        => "“…and then, from deep in the pines, came a slow tapping…”"
  :shower       => "The flames hiss, but they're holding."
  :ember        => "That heap should last, if what covers it doesn't burn. Bed is at 2:00 am."
}

// Returns none once there's a banked heap that would last until dawn.
fn banking_advice(now: Night) -> Text? {
  fire = now.hearth
  for column in 0..ring.columns {
    is_large = coals.lasts_if_banked(fire.coals.heaps[column], now.tick, hours.dawn)
    if is_large and coals.is_banked(fire.air, column) { return none }
  }

  raking = "Before bed at 2:00 am, rake {lasting_heap} coals into a heap (4)"
  if now.stock(:branch) > 0 { return "{raking}, and cover it (3)." }
  if now.stock(:log) > 0 { return "{raking}, and cover it (2)." }
  if fire.count(segment => segment.kind.is_solid) > 0 {
    return "{raking}, under what's in the ring."
  }

  "There's nothing left to bank the coals with. Bed is at 2:00 am."
}

fn remedy_advice(chosen: Remedy) -> Text {
  match chosen {
    :wake(step) => waking_advice(step)
    :watch_match => "The match is burning. Will it catch?"
    :light_dead_fire(step) => "The fire is out. {lighting_advice(step)}"
    :light_dying_fire(step) => "Too few coals. {lighting_advice(step)}"
    :dying_without_match => "Too few coals to wake. The fire is dying."
    :out_for_tonight => "The fire is out for tonight."
    :out_for_good => "The fire is out for good."
  }
}

fn waking_advice(step: Waking) -> Text {
  match step {
    :drop_twigs(poking, roof) =>
      "Wake the coals: {poking_words(poking)}drop twigs (1){after_twigs(poking, roof)}."
    :take_back_twigs => "The coals still glow. {take_back_twigs}"
    :roof_laid_twigs(roofing) => "Wake the coals: add a roof ({keys(roofing)}) over the twigs."
    :light_roofed_wood =>
      "Bare the coals (4), let the wood under the roof dry, and then light it (5)."
    :dry_and_light(kind, :needless) =>
      "Bare the coals (4), dry {a_piece(kind)} beside them, and hold a match to it (5)."
    :dry_and_light(kind, :add(roofing)) => "Bare the coals (4), dry {a_piece(kind)} beside them, roof it ({keys(roofing)}), light it (5)."
    :roof_laid_wood(roofing) =>
      "Bare the coals (4), add a roof ({keys(roofing)}) to the wood by them, dry it, light it (5)."
    :lay_on_edge(kind) => "Wake the coals: bare them (4), and try {a_piece(kind)} on their edge."
    :wait_out_rain => "The coals still glow. {wait_out_rain}"
    :no_wood => "The coals still glow. {no_wood}"
  }
}

table poking_words(poking: Poking) -> Str {
  :nothing          => ""
  :heap             => "heap them up (4), "
  :uncover          => "uncover them (4), "
  :heap_and_uncover => "heap and uncover them (4), "
}

fn after_twigs(poking: Poking, roof: Roof) -> Text {
  :add(roofing) = roof else return " where they glow most"

  // With both jobs for the poker, the line has no room to say where the twigs go.
  place = if poking == :heap_and_uncover { "" } else { " on them" }
  "{place}, add a roof ({keys(roofing)})"
}

fn lighting_advice(step: Lighting) -> Text {
  match step {
    :light_new_twigs(:needless) => "Drop some twigs (1), and hold a match to them (5)."
    :light_new_twigs(:add(roofing)) =>
      "Drop twigs (1), roof them ({keys(roofing)}), and then light them (5)."
    :take_back_twigs => take_back_twigs
    :light_dry_wood(tinder) if tinder.is_falling =>
      "Try a match (5) on whatever is dry, once it lands."
    :light_dry_wood(_) => "Try a match (5) on whatever is dry."
    :light(tinder, :needless) => hold_match_to(tinder)
    :light(tinder, :add(roofing)) => {
      target = noun(tinder.segment.kind).one
      "Add a roof ({keys(roofing)}), and then hold a match (5) to the {target}."
    }
    :wait_out_rain => wait_out_rain
    :nothing_would_light => "There's nothing left that a match would light."
    :nothing_dry => "There's nothing dry left to light."
  }
}

// A match stays where it's struck, so it's wasted on wood that's still falling.
fn hold_match_to(tinder: Tinder) -> Text {
  kind = tinder.segment.kind
  place = if tinder.is_roofed { " under the roof" } else { "" }
  landing = if kind == :twig { ", once they land" } else { ", once it lands" }
  "Hold a match (5) to the {noun(kind).one}{place}{if tinder.is_falling { landing } else { "" }}."
}

table keys(roofing: Roofing) -> Str {
  :log    => "2"
  :branch => "3"
  :either => "2 or 3"
}

// A piece of solid wood, with the key that takes it.
fn a_piece(kind: Kind) -> Str {
  if kind == :log { "a log (2)" } else { "a branch (3)" }
}
