// The examples in README.md.

import ../control/samples { usual, watering }
import ../simulation { Shed }
import ../solar { Controller }
import ./fixtures { no_shade }

test "the README's example reports an hour on a shaded panel" {
  var controller = Controller(usual), shed = Shed(battery_percent: 50)
  shed.light = [1.0, 1.0, 0.2]
  for _ in 0..3_600 * solar.steps_per_second { shed.step(edit controller) }
  report = solar.daily_report(controller.today())
  expect report.starts_with("Day 1: 124.829 Wh from the panel\n") and report.lines().has(no_shade)
}

test "the README's rain delay skips the evening's watering" {
  var controller = Controller.with_plan(usual, [watering(6, 0, 30), watering(20, 0, 15)])
  var shed = Shed(battery_percent: 50)
  shed.is_watering = true
  for _ in 0..7 * 3_600 * solar.steps_per_second { shed.step(edit controller) }
  controller.delay_for_rain(hours: 24)
  for _ in 0..14 * 3_600 * solar.steps_per_second { shed.step(edit controller) }
  expect controller.today().watering_steps?.on_time == 30m / 100ms
  expect solar.daily_report(controller.today()).lines().last()
    == "Rain put off watering for 14 h 00 min, first at 07:00."
}
