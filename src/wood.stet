// The kinds of wood, and how one segment of a piece heats, dries, catches and burns away.

// `fuel` and `water` are what each segment starts with, and it crumbles into coals when only
// `coal_fuel` is left. `bulk` is how slowly it heats and cools. Twigs come in a loose bundle,
// which isn't solid, so air passes through it.
pub table Kind | title: Str | length: Int | fuel: Int | coal_fuel: Int | water: Int
    | catches_at: Int | bulk: Int | is_solid: Bool {
  twig   | "twig"       | 3 | 36  | 10 | 6   | 150 | 6  | false
  log    | "split log"  | 5 | 140 | 40 | 100 | 270 | 30 | true
  branch | "wet branch" | 7 | 90  | 25 | 900 | 240 | 20 | true
}

pub const night_air = 15
pub const boiling_point = 100

// A flame survives this many degrees below the heat at which its wood catches.
const flame_margin = 30

const rain_chill = 130
const rain_water = 2

// What a segment feels during one tick. `open_faces` is how many of its four sides touch open air,
// and `is_exposed` is whether a gale reaches it.
pub data Surroundings {
  warmth: Size,
  open_faces: Size,
  is_rained_on: Bool = false,
  is_exposed: Bool = false,
}

// One cell's length of a piece of wood.
pub type Segment {
  pub readonly kind: Kind,
  pub readonly fuel: Size,
  pub readonly water: Size,
  pub readonly heat: Int = night_air,
  pub readonly is_burning: Bool = false,
}
  // Wet wood is never in flames, and nor is cool wood.
  claim if @is_burning { @water == 0 and @heat > boiling_point }

pub fn Segment.new(kind: Kind) -> Segment {
  claim result.fuel == kind.fuel and result.water > 0 and not result.is_burning

  Segment { kind, fuel: kind.fuel, water: kind.water }
}

// Whether so much has burned that it can't hold together.
pub fn Segment.is_burned_through(self) -> Bool {
  // The claims about falling rely on this. Wood holds while it has a third of its fuel, whatever
  // else has happened to it, and has given way by the time that it's down to a quarter.
  claim if 3 * @fuel >= @kind.fuel { not result }
  claim if 4 * @fuel <= @kind.fuel { result }

  @fuel <= @kind.coal_fuel
}

// The player is told that wood is dry if it has no more water than fresh twigs do.
pub fn Segment.feels_dry(self) -> Bool { @water <= Kind.twig.water }

pub fn Segment.is_steaming(self) -> Bool { @water > 0 and @heat >= boiling_point }

// Whether this much warmth would ever bring it to its catching point.
pub fn Segment.could_catch_in(self, warmth: Size) -> Bool { night_air + warmth >= @kind.catches_at }

// Hot, dry wood that isn't in flames gives off smoke.
pub fn Segment.is_smoldering(self) -> Bool { not @is_burning and @heat > 2 * boiling_point }

// More air makes a hotter flame, which also eats its fuel sooner.
data Draft { heat: Int, ticks_per_unit: Int }

table draft(open_faces: Size) -> Draft {
  0    => Draft { heat: 0, ticks_per_unit: 8 }
  1    => Draft { heat: 240, ticks_per_unit: 7 }
  2    => Draft { heat: 310, ticks_per_unit: 6 }
  else => Draft { heat: 360, ticks_per_unit: 5 }
}

// Whether a flame takes a unit of fuel in this tick. An exposed one does so twice in each period.
fn takes_fuel(open_faces: Size, is_exposed: Bool, tick: Size) -> Bool {
  period = draft(open_faces).ticks_per_unit
  tick % period == 0 or (is_exposed and tick % period == period / 2)
}

// The heat that its flame gives off, which is 0 if it has none.
pub fn Segment.flame(self, open_faces: Size) -> Size {
  if @is_burning { draft(open_faces).heat } else { 0 }
}

// Whether one tick could turn `before` into `after`. Wood catches exactly when it's dry, hot enough
// and in the air, and it goes out without air. It only dries at boiling point. Only a flame uses
// fuel, and it takes one unit at a time.
pub spec fn is_one_tick_on(before: Segment, after: Segment, has_air: Bool) -> Bool {
  needed = before.kind.catches_at - if before.is_burning { flame_margin } else { 0 }
  after.kind == before.kind
    and after.is_burning == (after.water == 0 and after.heat >= needed and has_air)
    and (after.water >= before.water or after.heat == boiling_point)
    and (after.fuel == before.fuel or (after.is_burning and after.fuel == before.fuel - 1))
}

// Runs the tick with this number.
pub fn Segment.tick(edit self, around: Surroundings, tick: Size) {
  claim is_one_tick_on(old self, self, around.open_faces > 0)

  chill = if around.is_rained_on { rain_chill } else { 0 }
  warmth = night_air + max(around.warmth - chill, 0)
  @heat = approach(@heat, warmth, @kind.bulk)

  if around.is_rained_on and not @is_burning and @water < Kind.branch.water { @water += rain_water }

  // Water holds the wood at boiling point until it has all steamed off.
  if @water > 0 and @heat >= boiling_point {
    @heat = boiling_point
    @water = max(@water - warmth / boiling_point, 0)
  }

  needed = @kind.catches_at - if @is_burning { flame_margin } else { 0 }
  @is_burning = @water == 0 and @heat >= needed and around.open_faces > 0
  if @is_burning and @fuel > 0 and takes_fuel(around.open_faces, around.is_exposed, tick) {
    @fuel -= 1
  }
}

// Closes a share of the gap to `target`, and at least one degree of it.
fn approach(heat: Int, target: Int, bulk: Int) -> Int {
  require bulk > 0

  gap = target - heat
  heat + gap.sign() * gap.abs().ceil_div(bulk)
}
