// Finding the panel's highest peak, and leaving a false one.

import random
import ../control/samples { limited }
import ../physics/panel
import ../simulation { Light, Mean, Rig }
import ./fixtures { Charger, best_watts }

const shades: List<Light> = [[0.6, 0.6, 0.6], [0.1, 0.1, 0.1], [0.8, 0.8, 0.1], [1.0, 0.6, 0.2]]

type Daylit = Int where 2 <= it <= 120  // A percentage of full sun.

// What the battery got, as a share of the most that the panel and `max_amps` allow. A ratio stops
// at 95%, and the converter loses 4%.
fn Mean.share(self, light: Light, max_amps: F64) -> F64 {
  var best = 0.0
  for tenths in 0..400 {
    volts = @volts / 0.95 + F64(tenths) / 10.0
    best = max(best, volts * panel.amps_at(light, volts))
  }

  @amps / min(best * 0.96 / @volts, max_amps)
}

fn expect_fair_harvest(charger: Charger, light: Light) {
  var rig = Rig(30, light, limited(charger.max_current)), whole = Mean {}, best_minute = 0.0
  for _ in 0..15 {
    minute = rig.mean(1m)
    whole.amps += minute.amps / 15.0
    whole.volts += minute.volts / 15.0
    best_minute = max(best_minute, minute.share(light, charger.aimed_amps))
  }

  expect whole.share(light, F64(charger.max_current) / 1000.0) >= charger.least_share

  // At the smallest limit, one sweep can take the whole quarter of an hour.
  expect best_minute >= 0.95 or charger == :half_amp
}

test "the harvest is at least 97% of the panel's best, counting the sweeps" {
  light = each(shades)
  var rig = Rig(40, light)
  expect rig.mean_watts(30m) >= 0.97 * best_watts(light)
}

test "a quarter of an hour in any steady shade gives most of what the limit allows" (
  charger: Charger,
  a: Daylit,
  b: Daylit,
  c: Daylit,
) {
  set_time_limit(120s)
  expect_fair_harvest(charger, [F64(a) / 100.0, F64(b) / 100.0, F64(c) / 100.0])
}

test "the worst shade of 6,000 patterns for each limit still gives most of what that allows" {
  (charger, light): (Charger, Light) = each(
    (:half_amp, [0.6751, 0.0207, 0.0204]),
    (:one_amp, [0.024, 0.3777, 0.0206]),
    (:three_amps, [0.1203, 1.0159, 0.0282]),
    (:ten_amps, [0.3173, 1.1268, 0.0687]),
    (:one_amp, [0.4414, 0.0282, 0.0221]),
    (:ten_amps, [0.0202, 0.3157, 0.0219]),
  )
  expect_fair_harvest(charger, light)
}

test "a peak that only just reaches the limit is harvested, though a sweep can stride past it" {
  expect_fair_harvest(:ten_amps, [0.61, 0.73, 0.9])
}

test "however deep the shade, the highest peak is reached within the hour" (
  charger: Charger,
  seed: u32,
) {
  set_time_limit(120s)
  var rng = random.new(seed)
  open = 0.4 + 0.8 * rng.float()

  // The other two sections get from a ten-thousandth of full sun up to all of it.
  light: Light = [open, (-9.2 * rng.float()).exp(), (-9.2 * rng.float()).exp()]
  var rig = Rig(30, light, limited(charger.max_current)), share = 0.0
  for _ in 0..360 {
    share = rig.mean(10s).share(light, charger.aimed_amps)
    if share >= 0.9 { break }
  }

  expect share >= 0.9
}

test "shade that arrives is found by the next sweep" {
  var rig = Rig(40, [0.6; 3])
  rig.run(1m)
  rig.shed.light = [0.6, 0.6, 0.1]
  expect rig.mean_watts(3m) < best_watts(rig.shed.light) / 2.0
  rig.run(2m)
  expect rig.mean_watts(3m) > best_watts(rig.shed.light) * 0.99
  expect rig.controller.today().false_peaks == 1
}

test "a pump on a timer doesn't leave a shaded panel on its false peak" {
  // The false peak gives enough to hold the battery at its limit, but not to run the pump.
  var rig = Rig(50, [1.0, 1.0, 0.18], limited(3_000))
  for _ in 0..12 {
    rig.shed.is_watering = false
    rig.run(1m)
    rig.shed.is_watering = true
    rig.run(4m)
  }

  expect rig.shed.battery_percent() > 51.0
}

test "shade that lifts every few minutes is still found and reported" {
  var rig = Rig(20, [1.0; 3])
  for _ in 0..13 {
    rig.shed.light = [1.0; 3]
    rig.run(30s)
    rig.shed.light = [1.0, 1.0, 0.1]
    rig.run(4m)
  }

  expect rig.controller.today().false_peaks > 0 and rig.controller.today().energy > 60_000
}
