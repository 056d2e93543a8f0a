import ./samples { sunny, usual }

table Weather | reading: Reading {
  absorbing   | sunny(14_400, 1_501)
  full        | sunny(14_350, 1_500)
  trickle     | Reading { ..sunny(14_400, 10), panel_current: 9 }
  thin_cloud  | sunny(14_349, 500)
  black_cloud | Reading { ..sunny(14_400, 0), panel_current: 0 }
  resting     | sunny(12_600, 0)
  pumping     | sunny(12_599, -4_000)
}

fn Charge.endure(edit self, weather: Weather, steps: Int) -> Stage {
  for _ in 0..steps { @step(usual, weather.reading, true) }
  @stage
}

test "a charge goes through each stage, and begins again when the battery is used" {
  var charge = Charge.new()
  expect charge.endure(:thin_cloud, 9_000) == :fast
  expect charge.endure(:absorbing, 1) == :topping
  expect charge.target_voltage(usual, 25) == 14_400
  expect charge.endure(:full, 2_999) == :topping
  expect charge.endure(:full, 1) == :maintenance
  expect charge.target_voltage(usual, 25) == 13_600
  expect charge.endure(:resting, 9_000) == :maintenance
  expect charge.endure(:pumping, 599) == :maintenance
  expect charge.endure(:pumping, 1) == :fast
}

test "dips of under a minute don't add up to a new fast charge" {
  stage = each(Stage.topping, :maintenance)
  var charge = Charge { stage }
  for _ in 0..3 {
    expect charge.endure(:pumping, 599) == stage and charge.endure(:resting, 1) == stage
  }
}

test "a cloud doesn't finish a charge, however long it lasts, and restarts the wait" {
  var charge = Charge { stage: :topping }
  expect charge.endure(:full, 2_999) == :topping

  // The last leaves the battery at its voltage for over three hours, so the sun's return ends it.
  (cloud, steps, stage_in_sun): (Weather, Int, Stage) = each(
    (:thin_cloud, 1, :topping),
    (:thin_cloud, 200_000, :topping),
    (:black_cloud, 1, :topping),
    (:black_cloud, 100_000, :topping),
    (:black_cloud, 200_000, :maintenance),
  )
  expect charge.endure(cloud, steps) == :topping
  expect charge.endure(:full, 2_999) == stage_in_sun
}

test "the longest time that can be set runs out too, and then waits for current" {
  settings = Settings { ..usual, max_topping_minutes: 65_535 }
  var charge = Charge { stage: :topping, held_steps: 65_535 * 600 - 2 }
  charge.step(settings, Weather.trickle.reading, true)
  for _ in 0..5 { charge.step(settings, Weather.trickle.reading, false) }
  expect charge.stage == :topping
  charge.step(settings, Weather.trickle.reading, true)
  expect charge.stage == :maintenance
}

test "a worn battery is topped for three hours, not counting clouds" {
  var charge = Charge { stage: :topping }
  expect charge.endure(:absorbing, 180 * 600 - 1) == :topping
  expect charge.endure(:thin_cloud, 9_000) == :topping
  expect charge.endure(:absorbing, 1) == :maintenance
}

test "a cold battery needs a higher voltage to begin topping" {
  var charge = Charge.new()
  charge.step(usual, Reading { ..sunny(14_400, 5_000), battery_temperature: 10 }, true)
  expect charge.stage == :fast
  charge.step(usual, Reading { ..sunny(14_760, 5_000), battery_temperature: 10 }, true)
  expect charge.stage == :topping
}

// The plain version looks back over the whole history, which has the weather for each minute. It's
// for a battery that may be topped for eight minutes. The step that begins topping doesn't count
// towards ending it, so the first minute at the voltage is never a whole one.
fn plain_stage(history: [Weather]) -> Stage {
  minutes = history[(history.find_last_where(weather => weather is :pumping) else 0)..]
  first = minutes.find_where(weather => weather is :absorbing | :full) else return :fast
  later = minutes[first + 1..]
  has_tailed_off = later.split_where(weather => weather is not :full).any(run => run.size >= 5)
  last_fed = later.find_last_where(weather => weather is :absorbing | :full | :trickle)
  has_timed_out = last_fed is some(last)
    and later[..last + 1].count(weather => weather.reading.battery_voltage >= 14_350) >= 8
  if has_tailed_off or has_timed_out { :maintenance } else { :topping }
}

type Minutes = Int where 1 <= it <= 6

test "the stages agree with the plain version" (spells: List<(Weather, Minutes)>) {
  settings = Settings { ..usual, max_topping_minutes: 8 }
  var charge = Charge.new(), history = List<Weather>()
  for (weather, minutes) in spells {
    for _ in 0..minutes {
      for _ in 0..600 { charge.step(settings, weather.reading, true) }
      history.push(weather)
      expect charge.stage == plain_stage(history)
    }
  }
}
