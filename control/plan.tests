import ./samples { watering }

test "a plan that can't be followed is refused" {
  expect Plan([]) fails :empty
  expect Plan(List.filled_by(5, hour => watering(hour, 0, 10))) fails :too_many
  expect Plan([watering(6, 0, each(0, -1, Int.min_value()))]) fails :too_short
  expect Plan([watering(6, 0, 30), watering(6, 29, 10)]) fails :overlap
  expect Plan([watering(23, 50, each(11, Int.max_value()))]) fails :past_midnight
}

test "a watering may end at midnight, or as another begins" {
  expect Plan([watering(23, 50, 10)]).steps() == 6_000
  expect Plan([watering(6, 30, 10), watering(6, 0, 30)]).steps() == 24_000
  expect Plan([watering(0, 0, 1_440)]).steps() == 864_000
  expect Plan(List.filled_by(4, quarter => watering(6 * quarter, 0, 360))).steps() == 864_000
}

test "waterings overlap just when they share a minute, in whatever order they're listed" {
  waterings = List.filled_by(3, _ => watering(0, each(0..5), each(1, 3)))
  var minutes = Set<Int>()
  for one in waterings {
    for minute in one.start..one.start + one.minutes { minutes.add(minute) }
  }

  if minutes.size == waterings.sum(one => one.minutes) {
    expect Plan(waterings).steps() == minutes.size * 600
  } else {
    expect Plan(waterings) fails :overlap
  }
}

expect "{BadPlan.past_midnight}" == "each watering must end by midnight"
