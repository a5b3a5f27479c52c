// The night's five goals. Each has its own hours, and is met by earning enough points in them.
import ./hours { Day, at }
import ./weather

const minutes = hours.ticks_per_minute

pub table Goal | title: Str                  | needed: Int {
  kettle       | "Boil the kettle"           | 3000
  marshmallows | "Toast marshmallows"        | 30 * minutes
  story        | "Tell a ghost story"        | 30 * minutes
  shower       | "Outlast the shower"        | 35 * minutes
  ember        | "Keep one ember until dawn" | 1
}

// A goal is open for the ticks after its start, up to and including its end.
table span(goal: Goal, day: Day) -> (Size, Size) {
  :kettle       | _         => (0, at(21, 30))
  :marshmallows | :friday   => (at(21, 30), at(23))
  :marshmallows | :saturday => (at(22, 15), at(23, 45))
  :marshmallows | :sunday   => (at(22, 45), at(0, 15))
  :story        | :friday   => (at(23), at(0, 15))
  :story        | :saturday => (at(23, 45), at(1))
  :story        | :sunday   => (at(21, 30), at(22, 45))
  :shower       | _         => (weather.shower_start(day), weather.shower_end(day))
  :ember        | _         => (at(1), hours.dawn)
}

pub fn Goal.start(self, day: Day) -> Size { span(self, day).0 }

pub fn Goal.end(self, day: Day) -> Size { span(self, day).1 }

// That night's goals, in the order that they come.
pub fn timetable(day: Day) -> List<Goal> { Goal.all.sorted_by(goal => goal.start(day)) }

// The goal whose turn it is. This is the first one at dusk, and the last one at dawn.
pub fn current(day: Day, tick: Size) -> Goal {
  // No timetable has a gap or an overlap.
  claim if 0 < tick <= hours.dawn {
    every goal: Goal {
      (goal == result) == (goal.start(day) < tick <= goal.end(day))
    }
  }

  if tick == 0 { return :kettle }
  Goal.all.first_where(goal => goal.start(day) < tick <= goal.end(day)) else :ember
}

// The state of the camp in one tick. `kettle_heat` is the heat that reaches the kettle, `flames`
// counts the burning segments, and `open_glow` is the heat of the coals that aren't banked.
pub data Conditions {
  kettle_heat: Size = 0,
  flames: Size = 0,
  open_glow: Size = 0,
  is_settled: Bool = true,
  has_ember: Bool = false,
}

// The kettle gains a point for each whole `heat_per_point` above this heat, and loses one for each
// below it.
const kettle_loss = 200
const heat_per_point = 100

// With less heat than this the kettle may still warm, but too slowly to count on.
const brisk_heat = 800

const toasting_glow = 1200
const most_toasting_flames = 4
const story_flames = 3

// What stands between the player and the goal just now. The ember has none, since only the dawn
// decides it.
pub type Obstacle = kettle_slow | scorching | too_few_coals | too_dark | restless | no_flame

pub fn Goal.obstacle(self, now: Conditions) -> Obstacle? {
  match self {
    :kettle if now.kettle_heat < brisk_heat => :kettle_slow
    :marshmallows if now.flames > most_toasting_flames => :scorching
    :marshmallows if now.open_glow < toasting_glow => :too_few_coals
    :story if now.flames < story_flames => :too_dark
    :story if not now.is_settled => :restless
    :shower if now.flames == 0 => :no_flame
    else => none
  }
}

// Only the kettle can lose points, as it cools.
pub fn Goal.points_for(self, now: Conditions, tick: Size) -> Int {
  match self {
    :kettle => (now.kettle_heat - kettle_loss) / heat_per_point
    :marshmallows | :story | :shower => if @obstacle(now) is none { 1 } else { 0 }
    :ember => if now.has_ember and tick == hours.dawn { 1 } else { 0 }
  }
}

pub type Progress { points: [Size; 5] = [0; 5] }

pub fn Progress.new() -> Progress { Progress {} }

pub spec fn Progress.earned(self, goal: Goal) -> Int { @points[Int(goal)] }

pub fn Progress.is_met(self, goal: Goal) -> Bool {
  claim result == (@earned(goal) >= goal.needed)

  @points[Int(goal)] >= goal.needed
}

pub spec fn keeps_met_goals(before: Progress, after: Progress) -> Bool {
  every goal: Goal { after.is_met(goal) or not before.is_met(goal) }
}

pub fn Progress.met_count(self) -> Int { Goal.all.count(goal => @is_met(goal)) }

// How near the goal is, from 0 to 1.
pub fn Progress.share(self, goal: Goal) -> F64 { F64(@points[Int(goal)]) / F64(goal.needed) }

pub fn Progress.tick(edit self, now: Conditions, day: Day, tick: Size) {
  // A goal that's met stays met.
  claim keeps_met_goals(old self, self)

  // A goal comes nearer exactly when it's open and earns points, so none is met outside its hours.
  claim every goal: Goal {
    is_open = goal.start(day) < tick <= goal.end(day) and not (old self).is_met(goal)
    (@earned(goal) > (old self).earned(goal)) == (is_open and goal.points_for(now, tick) > 0)
  }

  goal = current(day, tick)
  if @is_met(goal) or tick <= goal.start(day) or tick > goal.end(day) { return }
  edit points = @points[Int(goal)]
  points = (points + goal.points_for(now, tick)).clamp(0, goal.needed)
}
