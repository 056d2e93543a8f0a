fn Meter.run(edit self, day: Int, minute: MinuteOfDay, power: Microwatts, steps: Int) {
  for _ in 0..steps {
    @record(Time { day, minute }, Entry { power, activity: :tracking })
  }
}

test "100 W for an hour is 100 Wh" {
  var meter = Meter.new()
  for minute in 600..660 { meter.run(7, minute, 100_000_000, 600) }
  expect meter.today.energy == 100_000 and meter.today.hourly_energy[10] == 100_000
  expect meter.today.hourly_steps[10] == [0, 36_000, 0, 0, 0, 0]
  expect meter.take_finished() is none
}

test "a fraction is carried past midnight, and the finished day is handed over once" {
  var meter = Meter.new()
  meter.run(7, 1_439, 1_000_000, 71)
  meter.run(8, 0, 1_000_000, 1)
  expect meter.take_finished() is some(day) and day.number == 7 and day.hourly_energy[23] == 1
  expect meter.take_finished() is none
  expect meter.today.hourly_energy[0] == 1
}

test "a stopped clock closes the day after 48 hours, even at the greatest power" {
  var meter = Meter.new()
  meter.run(7, 0, max_power, 48 * 36_000 + 1)
  expect meter.take_finished()?.energy == 48 * 62_500_000
  expect meter.today.steps == 1
}

test "the day keeps the first time of each event" {
  var meter = Meter.new()
  for minute, stage in [Stage.fast, :topping, :maintenance, :fast, :topping, :maintenance] {
    entry = Entry { power: 0, activity: :dark, stage, is_pump_allowed: minute < 3 }
    meter.record(Time { day: 1, minute }, entry)
  }

  expect meter.today.topping_began == 1 and meter.today.charge_finished == 2
  expect meter.today.pump_off_from == 3 and meter.today.pump_off_steps == 3
}

test "however the clock jumps, the hours add up to a plain total of every step" (
  steps: List<(Bool, MinuteOfDay, Microwatts)>,
) {
  var meter = Meter.new(), closed = 0, plain_total = 0
  for (is_other_day, minute, power) in steps {
    meter.run(if is_other_day { 1 } else { 0 }, minute, power, 1)
    if meter.take_finished() is some(day) { closed += day.hourly_energy.sum() }
    plain_total += power
    expect closed + meter.today.hourly_energy.sum() == plain_total / 36_000_000
  }
}
