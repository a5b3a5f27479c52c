fn Progress.hold(edit self, now: Conditions, from: Size, to: Size, day: Day = :friday) {
  for tick in from + 1..=to { @tick(now, day, tick) }
}

test current {
  :friday, 0                => :kettle
  :friday, at(21, 30)       => :kettle
  :friday, at(21, 30) + 1   => :marshmallows
  :friday, at(0, 30)        => :shower
  :friday, hours.dawn       => :ember
  :saturday, at(21, 30) + 1 => :shower
  :saturday, at(0, 30)      => :story
  :sunday, at(21, 30) + 1   => :story
}

fn deadlines(day: Day) -> Text {
  timetable(day).map(goal => "{goal.name} {hours.clock_text(goal.end(day))}").join(", ")
}

test deadlines {
  :friday   => "kettle 9:30 pm, marshmallows 11:00 pm, story 12:15 am, shower 1:00 am, ember 6:00 am"
  :saturday => "kettle 9:30 pm, shower 10:15 pm, marshmallows 11:45 pm, story 1:00 am, ember 6:00 am"
  :sunday   => "kettle 9:30 pm, story 10:45 pm, marshmallows 12:15 am, shower 1:00 am, ember 6:00 am"
}

test "each night's goals follow each other from dusk to dawn" {
  day = each(Day.all)
  order = timetable(day)
  expect order[0].start(day) == 0
  for index in 1..order.size { expect order[index].start(day) == order[index - 1].end(day) }
}

test "marshmallows and the story each take half an hour" {
  (goal, day) = (each(Goal.marshmallows, Goal.story), each(Day.all))
  now = Conditions { flames: 3, open_glow: 1200 }
  var progress = Progress.new()
  progress.hold(now, goal.start(day), goal.start(day) + 299, day)
  expect not progress.is_met(goal)
  progress.tick(now, day, goal.start(day) + 300)
  expect progress.is_met(goal)
}

test "the kettle cools when the heat drops, unless it has boiled" {
  var progress = Progress.new()
  progress.hold(Conditions { kettle_heat: 1700 }, 0, 100)
  expect progress.share(:kettle) == 0.5
  progress.hold(Conditions {}, 100, 250)
  expect progress.share(:kettle) == 0.4
  progress.hold(Conditions { kettle_heat: 1700 }, 250, 400)
  progress.hold(Conditions {}, 400, 800)
  expect progress.is_met(:kettle)
}

test "marshmallows need open coals and low flames" {
  expect Goal.marshmallows.obstacle(Conditions { open_glow: 1200, flames: 4 }) is none
  expect Goal.marshmallows.obstacle(Conditions { open_glow: 1200, flames: 5 }) == :scorching
  expect Goal.marshmallows.obstacle(Conditions { open_glow: 1199 }) == :too_few_coals
}

test "a story picks up where smoke interrupted it" {
  var progress = Progress.new()
  progress.hold(Conditions { flames: 3 }, at(23), at(23, 15))
  progress.hold(Conditions { flames: 3, is_settled: false }, at(23, 15), at(23, 45))
  expect progress.share(:story) == 0.5
  progress.hold(Conditions { flames: 3 }, at(23, 45), at(0))
  expect progress.is_met(:story) and progress.met_count() == 1
}

test "the shower takes a flame for 35 of its minutes, and coals won't do" {
  coals_only = Conditions { open_glow: 2000, has_ember: true }
  one_flame = Conditions { flames: 1, has_ember: true }
  var progress = Progress.new()
  progress.hold(coals_only, at(0, 15), at(0, 25))
  expect progress.share(:shower) == 0.0 and Goal.shower.obstacle(coals_only) == :no_flame
  progress.hold(one_flame, at(0, 25), at(1) - 1)
  expect not progress.is_met(:shower)
  progress.tick(one_flame, :friday, at(1))
  expect progress.is_met(:shower)
}

test "an ember counts only if it's still there at dawn" {
  var progress = Progress.new()
  progress.hold(Conditions { has_ember: true }, at(1), hours.dawn - 1)
  expect not progress.is_met(:ember)

  has_ember = each(false, true)
  progress.tick(Conditions { has_ember }, :friday, hours.dawn)
  expect progress.is_met(:ember) == has_ember
}
