// Starting and stopping the pump neither overloads the battery nor flattens it.

import random
import ../control/samples { limited, watering }
import ../simulation { Light, Percent, Rig, Surge }
import ../solar { Milliamps, Time }
import ./fixtures { MaxCurrent, draw_third_section }

// The ways in which a controller switches its pump on.
type PumpStart = first_step | allowed_again | planned | making_up

// A rig with a nearly full battery, whose sensors were out for all of yesterday's ten minutes.
fn Rig.owing(max_current: Milliamps, light: Light) -> Rig {
  var rig = Rig(100, light, limited(max_current, tail_current: 200))
  rig.follow([watering(12, 0, 10)])
  for step in 0..11 * 600 {
    _ = rig.controller.step(Time { day: 0, minute: 719 + step / 600 }, none)
  }

  rig
}

test "a pump that's left on doesn't flatten the battery, and comes back with the sun" {
  var rig = Rig(36, [0.0; 3])
  rig.shed.is_watering = true
  rig.run(2h)
  expect not rig.is_pump_connected() and rig.shed.battery_percent() > 33.0
  rig.shed.light = [1.0; 3]
  rig.run(10m)
  expect rig.is_pump_connected()
}

test "disconnecting the pump doesn't hand its current to the battery" {
  (max_current, battery_percent, brightness) = each((3_000, 0, 1.0), (1_000, 22, 0.2))
  var rig = Rig(battery_percent, [brightness; 3], limited(max_current))
  rig.shed.is_watering = true
  while rig.is_pump_connected() { rig.run(100ms) }
  rig.expect_no_overshoot()
  expect rig.shed.battery_amps() > 0.7
}

test "a planned watering in full sun never takes the battery over its current limit" {
  var rig = Rig(40, [1.0; 3], limited(each(1_000, 3_000, 10_000)), noise: 0), pumped = 0s
  rig.follow([watering(0, 10, 5)])
  for _ in 0..30m / 100ms {
    rig.expect_no_overshoot(100ms)
    if rig.is_pump_connected() { pumped += 100ms }
  }

  expect pumped == 5m
}

test "no start or stop of the pump overloads the battery, at any point of a sweep, in any shade" (
  battery_percent: Percent,
  max_current: MaxCurrent,
  seed: u32,
) {
  var rng = random.new(seed)
  var rig = Rig(battery_percent, [0.0; 3], limited(max_current))
  rig.follow([watering(0, 1, 1), watering(0, 3, 1)])

  // The light comes, and a sweep begins, just before the pump starts or stops.
  rig.run(rng.between(1, 2) * 1m - rng.below(100) * 100ms)
  open = 1.2 * rng.float()
  rig.shed.light = draw_third_section(edit rng, open)
  rig.expect_no_overshoot(4m)
}

test "no rain delay overloads the battery, even if the next watering starts at once" (
  battery_percent: Percent,
  max_current: MaxCurrent,
  seed: u32,
) {
  var rng = random.new(seed)
  var rig = Rig(battery_percent, [0.0; 3], limited(max_current))
  rig.follow([watering(0, 1, 1), watering(0, 2, 1)])

  // The light comes, and then the rain, just before the first watering would end.
  (sun, rain) = (rng.below(200) * 100ms, rng.between(1, 20) * 100ms)
  rig.run(2m - 100ms - sun - rain)
  open = 1.2 * rng.float()
  rig.shed.light = draw_third_section(edit rng, open)
  rig.expect_no_overshoot(sun)
  rig.controller.delay_for_rain(1)
  rig.expect_no_overshoot(rain)
  expect not rig.is_pump_connected()
  rig.controller.delay_for_rain(0)
  rig.expect_no_overshoot(2m)
}

test "a pump that surges as it starts doesn't overload the battery, or lose any watering" {
  (max_current, surge) = each(
    (3_000, Surge { amps: 12.0, steps: 20 }),
    (1_000, Surge { amps: 12.0, steps: 10 }),
    (1_000, Surge { amps: 12.0, steps: 10, fades: true }),
    (10_000, Surge { amps: 20.0, steps: 20 }),
  )
  var rig = Rig(50, [1.0; 3], limited(max_current), noise: 0)
  rig.shed.pump_surge = surge
  rig.follow([watering(0, 2, 1)])
  for step in 1..=3_000 {
    rig.expect_no_overshoot(100ms)
    expect rig.is_pump_connected() == (1_200 <= step < 1_800)
  }

  if max_current == 3_000 { expect rig.controller.today().energy >= 3_700 }
}

test "no surge of up to two seconds overloads the battery, however the controller starts the pump" (
  max_current: MaxCurrent,
  seed: u32,
) {
  set_time_limit(120s)
  var rng = random.new(seed)
  settings = limited(max_current, tail_current: 200)
  open = 0.2 + rng.float()
  light = draw_third_section(edit rng, open)
  noise = u8(8 * rng.below(2))
  var rig = Rig(rng.between(40, 100), light, settings, noise)
  match each(PumpStart.all) {
    :first_step => {}
    :allowed_again => {
      rig = Rig(100, light, settings, noise: 0)
      for _ in 0..50 { _ = rig.controller.step(Time { day: 1, minute: 0 }, none) }
    }
    :planned => {
      // The light comes, and a sweep begins, at any time before the pump starts.
      rig.follow([watering(0, 1, 1)])
      rig.shed.light = [0.0; 3]
      rig.run(1m - rng.between(1, [30, 150, 600][rng.below(3)]) * 100ms)
      rig.shed.light = light
    }
    :making_up => rig = Rig.owing(max(max_current, 1_000), light)
  }

  rig.shed.is_watering = true
  rig.shed.pump_surge = Surge {
    amps: 4.0 + 56.0 * rng.float(),
    steps: rng.between(1, 20),
    fades: rng.below(2) == 0,
  }

  for _ in 0..20m / 100ms {
    if rig.controller.drive().is_pump_connected { break }
    rig.expect_no_overshoot(100ms)
  }

  expect rig.controller.drive().is_pump_connected
  rig.expect_no_overshoot(20s)
}

test "making up doesn't overload the battery, and spare sun pays for it even from a shaded panel" {
  var rig = Rig.owing(each(1_000, 3_000, 10_000), each([1.0; 3], [1.0, 1.0, 0.18]))
  rig.expect_no_overshoot(40m)
  expect rig.controller.today().watering_steps?.made_up == 6_000
}

test "in sun too weak for the pump, each try at making up draws on the battery for a minute" {
  var rig = Rig.owing(10_000, [0.2; 3]), drained = 0s, longest = 0s
  for _ in 0..30m / 100ms {
    rig.run(100ms)
    if rig.shed.battery_amps() < 0.0 { drained += 100ms }
    longest = max(longest, drained)
    if not rig.is_pump_connected() { drained = 0s }
  }

  expect longest == 1m
}
