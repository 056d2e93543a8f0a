// Whether the report blames the right thing for a poor harvest.

import ../control/samples { limited }
import ../simulation { Brightness, Light, Percent, Rig }
import ../solar { Activity }
import ./fixtures { Charger, best_watts, june_light, no_shade }

// Runs from midnight to midnight with no shade.
fn Rig.run_june_day(edit self, noon: Brightness) {
  for second in 0..24 * 3_600 {
    @shed.light = [june_light(noon, second); 3]
    @run(1s)
  }
}

test "noise in an hour of dim, even light isn't reported as shade" {
  (noise, brightness) = each((u8(8), 0.002), (u8(4), 0.01))
  var rig = Rig(50, [brightness; 3], noise: noise)
  rig.run(1h)
  expect rig.controller.today().false_peaks == 0 and rig.reports(no_shade)
}

test "noise on a dull June day isn't reported as shade" {
  set_time_limit(120s)
  var rig = Rig(50, [0.0; 3], noise: 8)
  rig.run_june_day(0.1)
  expect rig.controller.take_finished_day()?.false_peaks == 0
}

test "a tracker that noise has led off the only peak doesn't blame shade" {
  (brightness, length) = each((0.0025, 1h), (0.009, 4h))
  var rig = Rig(50, [brightness; 3], noise: 8)
  rig.run(length)
  expect rig.controller.today().false_peaks == 0
}

test "real shade is left and reported through the noise, on a dull day too" {
  (open, shaded, least_watts) = each((0.6, 0.1, 75.0), (0.1, 0.015, 11.4))
  var rig = Rig(40, [open; 3], noise: 8)
  rig.run(1m)
  rig.shed.light = [open, open, shaded]
  rig.run(5m)
  expect rig.mean_watts(3m) >= least_watts
  expect rig.reports("1 sweep moved the panel off a false peak made by shade.")
}

test "a dull hour that gives half the current limit isn't blamed on the limit" {
  var rig = Rig(40, [0.021; 3], limited(500))
  rig.run(1h)
  expect not solar.daily_report(rig.controller.today()).contains("held at the current limit")
}

test "the report blames the current limit just when the panel has more to give" (
  charger: Charger,
  percent: Percent,
) {
  // This is up to about twice the light that the limit can use.
  light: Light = [charger.aimed_amps * F64(percent) / 700.0; 3]
  var rig = Rig(30, light, limited(charger.max_current))
  rig.run(5m)
  offered_amps = best_watts(light) * 0.96 / rig.shed.battery_volts()
  held_steps = rig.controller.today().hourly_steps[0][Int(Activity.current_limit)]
  if offered_amps < 0.95 * charger.aimed_amps { expect held_steps == 0 }
  if offered_amps > 1.2 * charger.aimed_amps { expect held_steps > 2_400 }
}
