// Filling the battery, and holding it at its voltage through shade and cloud.

import random
import ../control/samples { usual }
import ../simulation { Light, Percent, Rig }
import ../solar { Settings }
import ./fixtures { best_watts, june_light }

type NearlyFull = Int where 85 <= it <= 100

// How long the battery is more than 50 mV from this voltage.
fn Rig.time_away_from(edit self, volts: F64, length: Duration) -> Duration {
  var away = 0s
  for _ in 0..length / 100ms {
    @run(100ms)
    if (@shed.battery_volts() - volts).abs() > 0.05 { away += 100ms }
  }

  away
}

// Draws steady shade, down to a covered section, in which the panel's best gives 14.4 V at least
// this current.
fn draw_shade(seed: u32, least_amps: F64) -> Light {
  var rng = random.new(seed)
  loop {
    open = 1.2 * (-3.0 * rng.float()).exp()
    second = if rng.below(2) == 0 { open } else { open * (-6.0 * rng.float()).exp() }
    light: Light = [open, second, open * (-6.0 * rng.float()).exp()]
    if best_watts(light) * 0.96 / 14.4 >= least_amps { return light }
  }
}

// Runs for half an hour from the start of topping.
fn Rig.expect_to_be_held(edit self) {
  var waited = 0s, sagged = 0s
  while @controller.stage() == :fast {
    @run(1s)
    waited += 1s
    expect waited < 30m
  }

  for _ in 0..30m / 100ms {
    @run(100ms)
    volts = if @controller.stage() == :maintenance { 13.6 } else { 14.4 }
    if @shed.battery_volts() < volts - 0.05 { sagged += 100ms }
  }

  expect sagged <= 1m and @controller.stage() == :maintenance
}

test "a battery is filled, and then kept at its corrected maintenance voltage" {
  (celsius, volts) = each((-10, 14.44), (25, 13.6), (45, 13.12))
  var rig = Rig(80, [1.0; 3])
  rig.shed.battery_temperature = celsius
  rig.run(4h)
  expect rig.controller.stage() == :maintenance and rig.shed.battery_percent() > 95.0
  expect (rig.shed.battery_volts() - volts).abs() < 0.02
}

test "a full battery's charge finishes under shade" {
  (noise, battery_percent, light): (u8, Percent, Light) =
    each((0, 99, [0.5, 0.5, 0.01]), (0, 100, [0.5, 0.5, 0.02]), (8, 100, [0.2, 0.2, 0.02]))
  var rig = Rig(battery_percent, light, noise: noise)
  rig.run(15m)
  expect rig.controller.stage() == :maintenance
}

test "a charged battery is kept at its maintenance voltage under shade, off the false peak" {
  set_time_limit(120s)
  var rig = Rig(99, [0.5, 0.5, 0.01], noise: 0)
  rig.run(30m)
  expect rig.time_away_from(13.6, 690m) <= 690m / 20 and rig.controller.today().false_peaks <= 1
}

test "a battery doesn't sag in maintenance on a dull June day with one section in shade" {
  set_time_limit(120s)
  var rig = Rig(100, [0.0; 3], noise: 0), maintained = 0s, sagged = 0s
  for step in 0..24h / 100ms {
    open = june_light(0.15, step / 10)
    rig.shed.light = [open, open, 0.08 * open]
    rig.run(100ms)
    if rig.controller.stage() == :maintenance and open > 0.05 {
      maintained += 100ms
      if rig.shed.battery_volts() < 13.55 { sagged += 100ms }
    }
  }

  expect maintained > 6h and sagged <= 2m
}

test "in any steady shade that can hold a full battery at its voltage, it's held and finishes" (
  seed: u32,
  has_noise: Bool,
  has_small_limit: Bool,
) {
  set_time_limit(120s)

  // This is the current that each takes at its topping voltage. A sweep needs some to spare.
  (battery_percent, amps) = each((99, 1.04), (100, 0.53))
  settings = Settings { ..usual, max_current: if has_small_limit { 3_000 } else { 10_000 } }
  light = draw_shade(seed, 1.25 * amps)
  var rig = Rig(battery_percent, light, settings, noise: if has_noise { 8 } else { 0 })
  rig.expect_to_be_held()
}

test "a full battery is held in weak light, where a cover leaves too little current to ease on" {
  (noise, light): (u8, Light) = each((8, [0.121, 0.121, 0.0004]), (0, [0.132, 0.132, 0.0006]))
  var rig = Rig(100, light, noise: noise)
  rig.expect_to_be_held()
}

test "a cloud that brings the current under the tail current doesn't finish the charge" {
  var rig = Rig(88, [1.0; 3])
  rig.run(5m)
  rig.shed.light = [each(0.0, 0.01, 0.1); 3]
  rig.run(30m)
  expect rig.shed.battery_amps() < 1.5 and rig.controller.stage() == :topping
}

test "whatever clouds pass, a battery that's called charged is at least 97% full" (
  battery_percent: NearlyFull,
  seed: u32,
) {
  set_time_limit(120s)
  var rig = Rig(battery_percent, [0.0; 3]), rng = random.new(seed)
  for spell in 0..8 {
    // Most clouds leave enough light for a current near the tail current.
    rig.shed.light = [if spell % 2 == 0 { 1.0 } else { 0.2 * rng.float() }; 3]
    for _ in 0..rng.between(1, 600) {
      rig.run(1s)
      expect rig.controller.stage() != :maintenance or rig.shed.battery_percent() >= 97.0
    }
  }
}
