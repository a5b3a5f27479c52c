fn Progress.hold(edit self, now: Conditions, from: Size, to: Size) {
  for tick in from + 1..=to { @tick(now, tick) }
}

test current {
  0              => :kettle
  at(21, 30)     => :kettle
  at(21, 30) + 1 => :marshmallows
  at(0, 30)      => :shower
  hours.dawn     => :ember
}

test "the goals follow each other from dusk to dawn, at the times in the README" {
  expect Goal.all.map(goal => hours.clock_text(goal.end)).join(", ")
    == "9:30 pm, 11:00 pm, 12:15 am, 1:00 am, 6:00 am"
  expect Goal.kettle.start == 0
  for index in 1..Goal.all.size { expect Goal.all[index].start == Goal.all[index - 1].end }
}

test "marshmallows and the story each take half an hour" {
  goal = each(Goal.marshmallows, Goal.story)
  now = Conditions { flames: 3, open_glow: 1200 }
  var progress = Progress.new()
  progress.hold(now, goal.start, goal.start + 299)
  expect not progress.is_met(goal)
  progress.tick(now, goal.start + 300)
  expect progress.is_met(goal)
}

test "the kettle cools when the heat drops, unless it has boiled" {
  var progress = Progress.new()
  progress.hold(Conditions { kettle_heat: 1700 }, 0, 100)
  expect progress.share(:kettle) == 0.5
  progress.hold(Conditions {}, 100, 250)
  expect progress.share(:kettle) == 0.4
  progress.hold(Conditions { kettle_heat: 1700 }, 250, 400)
  progress.hold(Conditions {}, 400, 800)
  expect progress.is_met(:kettle)
}

test "marshmallows need open coals and low flames" {
  expect Goal.marshmallows.obstacle(Conditions { open_glow: 1200, flames: 4 }) is none
  expect Goal.marshmallows.obstacle(Conditions { open_glow: 1200, flames: 5 }) == :scorching
  expect Goal.marshmallows.obstacle(Conditions { open_glow: 1199 }) == :too_few_coals
}

test "a story picks up where smoke interrupted it" {
  var progress = Progress.new()
  progress.hold(Conditions { flames: 3 }, at(23), at(23, 15))
  progress.hold(Conditions { flames: 3, is_settled: false }, at(23, 15), at(23, 45))
  expect progress.share(:story) == 0.5
  progress.hold(Conditions { flames: 3 }, at(23, 45), at(0))
  expect progress.is_met(:story) and progress.met_count() == 1
}

test "the shower takes a flame for 35 of its minutes, and coals won't do" {
  coals_only = Conditions { open_glow: 2000, has_ember: true }
  one_flame = Conditions { flames: 1, has_ember: true }
  var progress = Progress.new()
  progress.hold(coals_only, at(0, 15), at(0, 25))
  expect progress.share(:shower) == 0.0 and Goal.shower.obstacle(coals_only) == :no_flame
  progress.hold(one_flame, at(0, 25), at(1) - 1)
  expect not progress.is_met(:shower)
  progress.tick(one_flame, at(1))
  expect progress.is_met(:shower)
}

test "an ember counts only if it's still there at dawn" {
  var progress = Progress.new()
  progress.hold(Conditions { has_ember: true }, at(1), hours.dawn - 1)
  expect not progress.is_met(:ember)

  has_ember = each(false, true)
  progress.tick(Conditions { has_ember }, hours.dawn)
  expect progress.is_met(:ember) == has_ember
}
