// Puts the state of the fire into words, so that a player can tell what's wrong and what to try.
import ./coals
import ./goals { Goal }
import ./hand { Hand }
import ./hearth { Hearth }
import ./hours
import ./night { Night }
import ./ring
import ./weather
import ./wood { Segment }

// A banked heap of this size lasts from the end of the shower until dawn, with a little to spare.
const lasting_heap = 60

// The most useful thing to tell the player just now.
pub fn next_step(now: Night) -> Text {
  fire = now.hearth
  if now.is_asleep() {
    return if fire.has_ember() {
      "Everyone sleeps. Something still glows."
    } else {
      "Everyone sleeps. The ring is cold."
    }
  }

  if not fire.has_ember() {
    if fire.lit_match is not none { return "The match is burning. Will it catch?" }
    if now.matches == 0 { return "The fire is out for good." }
    if now.stock(:twig) == 0 {
      return "The fire is out. Try a match (5) on whatever is dry."
    }

    // Wood that the rain reaches never catches, and the shower may start before the match is
    // struck.
    if weather.cloud_cover(now.day, now.tick) > 0.0 {
      return "The fire is out. Drop twigs (1), roof them (2 or 3), and then light them (5)."
    }

    return "The fire is out. Drop some twigs (1), and hold a match to them (5)."
  }

  goal = now.goal()
  if goal == :ember { return banking_advice(fire, now.tick) }
  if now.progress.is_met(goal) {
    next = goals.current(now.day, goal.end(now.day) + 1)
    start = hours.clock_text(next.start(now.day))
    return "Next, at {start}: {next.title}. Don't let the fire go out."
  }

  if fire.flame_count() == 0 and fire.open_glow() == 0 {
    return "The coals are smothered. Push some wood aside with the poker (4)."
  }

  if goal.obstacle(now.conditions()) is some(obstacle) { obstacle.advice } else { going_well(goal) }
}

table going_well(goal: Goal) -> Str {
  :kettle       => "The kettle is heating. More flames will hurry it along."
  :marshmallows => "The marshmallows are turning golden."
  :story        => "“…and then, from deep in the pines, came a slow tapping…”"
  :shower       => "The flames hiss, but they're holding."
  :ember        => "That heap should last, if what covers it doesn't burn. Bed is at 2:00 am."
}

fn banking_advice(fire: Hearth, tick: Size) -> Text {
  for column in 0..ring.columns {
    is_large = coals.lasts_if_banked(fire.coals.heaps[column], tick, hours.dawn)
    if is_large and coals.is_banked(fire.air, column) { return going_well(:ember) }
  }

  "Before bed at 2:00 am, rake {lasting_heap} coals into a heap (4), and cover it (3)."
}

// Describes what the tip of the poker or the match is touching.
pub fn inspect(now: Night, held: Hand) -> Text? {
  fire = now.hearth
  if held.tool is :wood(_) { return none }
  if held.row == hand.in_coals {
    heap = fire.coals.heaps[held.column]
    if heap == 0 { return "cold ash" }
    cover = if coals.is_banked(fire.air, held.column) { "banked" } else { "in the open" }
    return "{heap.with_noun("coal", "coals")}, {cover}"
  }

  if fire.stack.segment_at(held.column, held.row) is some(segment) {
    has_air = fire.air.open_faces(held.column, held.row) > 0
    var state: Text = condition(segment, has_air)
    if segment.is_burning and weather.has_gale(now.day) {
      is_exposed = fire.stack.is_exposed(held.column, held.row, now.gale())
      state += if is_exposed { ", exposed to the gale" } else { ", sheltered" }
    }

    return "{segment.kind.title}: {state}, {segment.fuel} fuel"
  }

  if fire.air.is_stale(held.column, held.row) { "a sealed gap, with no air" } else { none }
}

fn condition(segment: Segment, has_air: Bool) -> Str {
  if segment.is_burning { return "burning" }
  if segment.is_steaming() { return "steaming dry" }
  if segment.water > wood.Kind.log.water { return "wet" }
  if segment.water > wood.Kind.twig.water { return "damp" }
  if not has_air { return "dry, but it has no air" }
  "dry, but not hot enough"
}
