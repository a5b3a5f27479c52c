// Describes what the tip of the poker or the match is touching.
import ./coals
import ./hand { Hand }
import ./night { Night }
import ./ring
import ./weather
import ./wood { Kind, Segment }

// Returns none if the hand holds wood, or the tip is in open air.
pub fn inspect(now: Night, held: Hand) -> Text? {
  fire = now.hearth
  if held.tool is :wood(_) { return none }
  if held.row == ring.in_coals {
    heap = fire.coals.heaps[held.column]
    if heap == 0 { return "cold ash" }
    cover = if coals.is_banked(fire.air, held.column) { "banked" } else { "in the open" }
    return "{heap.with_noun("coal", "coals")}, {cover}"
  }

  if held.touched_in(fire.stack) is some(segment) {
    has_air = fire.air.open_faces(held.column, held.row) > 0
    var state: Text = condition(segment, has_air)
    if segment.is_burning and weather.has_gale(now.day) {
      is_exposed = fire.stack.is_exposed(held.column, held.row, now.gale())
      state += if is_exposed { ", exposed to the gale" } else { ", sheltered" }
    }

    return "{segment.kind.title}: {state}, {segment.fuel} fuel"
  }

  if fire.air.is_stale(held.column, held.row) { "a sealed gap, with no air" } else { none }
}

fn condition(segment: Segment, has_air: Bool) -> Str {
  if segment.is_burning { return "burning" }
  if segment.is_steaming() { return "steaming dry" }
  if segment.water > Kind.log.water { return "wet" }
  if not segment.feels_dry() { return "damp" }
  if not has_air { return "dry, but it has no air" }
  "dry, but not hot enough"
}
