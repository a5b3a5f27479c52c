test "the sky is dark from nine until half past four, and brightest at dawn" {
  expect daylight(0) == 0.7 and daylight(hours.dawn) == 1.0
  expect daylight(each(hours.at(21, 1), hours.at(0), hours.at(4, 30))) == 0.0
}

test "firelight fades with distance" {
  light = Light { daylight: 0.0, firelight: 1.0 }
  expect light.on(0xffffff, 5, 0).red > light.on(0xffffff, 35, 0).red
}
