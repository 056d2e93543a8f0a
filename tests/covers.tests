// A panel with sections covered over, which give too little current to measure.

import random
import ../control/samples { limited }
import ../simulation { Brightness, Light, Rig }
import ../solar { Milliamps }
import ./fixtures { Charger }

const covered: Light = [1.0, 0.0005, 0.0005]

test "a panel with a sack over part of it is still harvested, under any current limit" {
  (light, max_current, least_watts): (Light, Milliamps, F64) = each(
    ([1.0, 1.0, 0.001], 500, 4.0),
    ([1.0, 1.0, 0.0001], 1_000, 10.0),
    ([1.0, 0.001, 0.001], 2_000, 22.0),
    ([1.0, 0.0001, 0.0001], 5_000, 25.0),
  )
  var rig = Rig(30, light, limited(max_current))
  rig.run(10m)
  expect rig.mean_watts(15m) >= least_watts
}

test "a sack that's taken off while the converter rests doesn't overload the battery" {
  // One section in this light can't reach the battery's voltage, so the sweep finds nothing.
  var rig = Rig(30, [0.2, 0.0001, 0.0001], limited(500))
  rig.run(1s)
  while rig.ratio() > 0 { rig.run(100ms) }
  rig.run(each(1s, 59s, 129s))
  expect rig.ratio() == 0

  rig.shed.light = [each(1.0, 0.5, 0.1, 0.03, 0.05); 3]
  rig.expect_no_overshoot()
  expect rig.shed.battery_amps() > 0.2
}

test "a sack that's taken off during a sweep is seen in the next step, like a burst of sun" {
  var rig = Rig(30, [1.0, 1.0, 0.0001], limited(500))
  rig.run(each(11s, 69s, 139s))

  // The last has a cloud arrive in the same step, and leave the idle voltage just where it was.
  rig.shed.light = [each(1.0, 0.5, 0.1, 0.03, 0.05); 3]
  rig.run(100ms)
  rig.expect_no_overshoot()
  expect rig.shed.battery_amps() > 0.2
}

test "a cloud that arrives as a sack comes off doesn't overload the battery later" {
  (max_current, most_amps) = each((500, 0.38), (1_000, 0.88))
  var rig = Rig(40, [1.0, 1.0, 0.001], limited(max_current), noise: 0)
  rig.run(30s)
  rig.shed.light = [0.1; 3]
  rig.run(3s)
  for _ in 0..1_170 {
    rig.run(100ms)
    expect rig.shed.battery_amps() < most_amps + 0.005
  }
}

test "an hour of sun on a mostly covered panel is harvested, and isn't called too dark" {
  (max_current, least_watts) =
    each((10_000, 30.0), (5_000, 28.0), (3_000, 27.0), (1_000, 10.0), (500, 4.0))
  var rig = Rig(40, covered, limited(max_current), noise: 0)
  rig.expect_no_overshoot(1h)
  expect F64(rig.controller.today().energy) / 1000.0 >= least_watts and rig.dark_steps() == 0
}

test "with a nearly full battery, sun on one section is too dark only if the others get none" {
  (leak, energy, dark_steps) = each((0.0, 0, 35_999), (0.0005, 4_327, 0))
  var rig = Rig(95, [1.0, leak, leak], noise: 0)
  rig.run(1h - 100ms)
  expect rig.controller.today().energy == energy and rig.dark_steps() == dark_steps
}

test "thin cloud doesn't keep a mostly covered panel from being harvested" {
  var rig = Rig(40, covered, limited(1_000), noise: 0)
  for _ in 0..10 {
    rig.shed.light = covered
    rig.run(3m)
    rig.shed.light = [0.6, 0.0003, 0.0003]
    rig.run(3m)
  }

  expect rig.controller.today().energy >= 6_000
}

test "any cover is crossed in one sweep, under any limit and whatever thin cloud passes" (
  charger: Charger,
  seed: u32,
) {
  var rng = random.new(seed), rig = Rig(30, [0.0; 3], limited(charger.max_current)), most_amps = 0.0

  // Each cover lets through from a ten-thousandth of the light to a hundredth.
  (second, third) = (0.01 * (-4.6 * rng.float()).exp(), 0.01 * (-4.6 * rng.float()).exp())
  for _ in 0..10 {
    open = 0.6 + 0.4 * rng.float()
    rig.shed.light = [open, open * second, open * third]
    for _ in 0..300 {
      most_amps = max(most_amps, rig.mean(100ms).amps)

      // Once it's across, a cloud can cost it ten seconds of current, and so a rest.
      expect most_amps > 0.25 or rig.dark_steps() == 0
    }
  }

  expect most_amps > 0.25
}

test "a covered panel is harvested after an hour of twilight" {
  // In the second, the idle voltage doesn't rise to show that the light has changed.
  (dusk, light): (Brightness, Light) = each((0.0001, covered), (0.001, [1.0, 0.00003, 0.00003]))
  var rig = Rig(40, [dusk; 3], limited(1_000), noise: 0)
  rig.run(1h)
  rig.shed.light = light
  expect rig.mean_watts(1h) >= 5.0
}

test "a covered panel is harvested within five minutes of a thick cloud's lifting" {
  var rig = Rig(40, covered, limited(500), noise: 0)
  rig.run(each(1m, 160s, 5m))
  rig.shed.light = each([0.1, 0.00005, 0.00005], [0.0; 3])
  rig.run(each(5s, 2m, 20m))
  rig.shed.light = covered
  rig.run(5m)
  expect rig.shed.battery_amps() > 0.3
}

test "one failed reading doesn't turn an hour's sun on a covered panel into darkness" {
  set_time_limit(120s)
  fails_at = each(150s, 0s, 5s, 1m, 2m, 170s, 3m, 4m, 5m)
  var rig = Rig(40, covered, limited(500), noise: 0)
  rig.run(fails_at)
  rig.fail_reading()
  rig.run(1h - fails_at - 100ms)
  expect rig.controller.today().energy >= 3_500 and rig.dark_steps() <= 5m / 100ms
}

test "under any cover and any limit, a failed reading costs no more than starting again" (
  charger: Charger,
  seed: u32,
) {
  set_time_limit(120s)
  var rng = random.new(seed)
  open = 0.6 + 0.6 * rng.float()
  (second, third) = (0.002 * (-3.0 * rng.float()).exp(), 0.002 * (-3.0 * rng.float()).exp())
  var rig = Rig(30, [open, open * second, open * third], limited(charger.max_current))

  // They come in the first five minutes, and again once it has got across.
  for _ in 0..2 {
    failures = rng.between(1, 3)
    for _ in 0..failures {
      rig.run(rng.below(2_900 / failures) * 100ms)
      rig.fail_reading()
    }

    var most_amps = 0.0
    for _ in 0..24 { most_amps = max(most_amps, rig.mean(10s).amps) }
    expect most_amps > 0.25 and rig.dark_steps() == 0
    rig.fail_reading()
  }
}
