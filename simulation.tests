// The controller and the shed together.

import math { pi }
import ./control/samples { limited, usual, watering }
import ./solar { Activity, Settings, Watering }

type Rig { shed: Shed, controller: Controller, was_over_limit: Bool = false }

// Unless `noise` is given, the test runs both without any and with the most that's allowed.
fn Rig.new(
  battery_percent: Percent,
  light: Light,
  settings: Settings = usual,
  noise: u8? = none,
) -> Rig {
  var shed = Shed(battery_percent)
  shed.light = light
  shed.sensor_noise = noise else each(u8(0), 8)
  Rig { shed, controller: Controller(settings) }
}

// Every step also checks what the battery really gets. A burst of sun can take it over a limit for
// the one step before the controller sees that, but never for two.
fn Rig.run(edit self, length: Duration) {
  for _ in 0..length / 100ms {
    @shed.step(edit @controller)
    max_volts = min(14.6 + 0.024 * F64(25 - @shed.battery_temperature), 15.0)
    max_amps = F64(@controller.settings.max_current) / 1000.0
    noise = (F64(@shed.sensor_noise) + 0.5) / 1000.0
    is_over_limit =
      @shed.battery_volts() > max_volts + noise or @shed.battery_amps() > max_amps + noise
    expect not (is_over_limit and @was_over_limit)
    @was_over_limit = is_over_limit
  }
}

fn Rig.mean_watts(edit self, length: Duration) -> F64 {
  before = @controller.today().energy
  @run(length)
  F64(@controller.today().energy - before) * 3.6 / length.float_seconds()
}

fn Rig.reports(self, line: Str) -> Bool {
  solar.daily_report(@controller.today()).lines().has(line)
}

// The panel's highest peak above 15 V, by trying every tenth of a volt.
fn best_watts(light: Light) -> F64 {
  var best = 0.0
  for tenths in 150..500 {
    volts = F64(tenths) / 10.0
    best = max(best, volts * panel.amps_at(light, volts))
  }

  best
}

// Two sections get the `open` light. Half the time the third does too, or else it gets any less.
fn draw_third_section(edit rng: Rng, open: Brightness) -> Light {
  [open, open, open * min(2.0 * rng.float(), 1.0)]
}

const shades: List<Light> = [[0.6, 0.6, 0.6], [0.1, 0.1, 0.1], [0.8, 0.8, 0.1], [1.0, 0.6, 0.2]]

test "the harvest is at least 97% of the panel's best, counting the sweeps" {
  light = each(shades)
  var rig = Rig(40, light)
  expect rig.mean_watts(30m) >= 0.97 * best_watts(light)
}

// What the battery had, on average, over some time.
data Mean { amps: F64 = 0.0, volts: F64 = 0.0 }

fn Rig.mean(edit self, length: Duration) -> Mean {
  steps = length / 100ms
  var mean = Mean {}
  for _ in 0..steps {
    @run(100ms)
    mean.amps += @shed.battery_amps() / F64(steps)
    mean.volts += @shed.battery_volts() / F64(steps)
  }

  mean
}

// What the battery got, as a share of the most that the panel and `max_amps` allow. A ratio stops
// at 95%, and the converter loses 4%.
fn Mean.share(self, light: Light, max_amps: F64) -> F64 {
  var best = 0.0
  for tenths in 0..400 {
    volts = @volts / 0.95 + F64(tenths) / 10.0
    best = max(best, volts * panel.amps_at(light, volts))
  }

  @amps / min(best * 0.96 / @volts, max_amps)
}

// The controller aims 3% or 128 mA under the limit. A small limit costs a larger share of the
// harvest, since that margin is more of it, and its sweeps are slower.
table Charger | max_current: Milliamps | aimed_amps: F64 | least_share: F64 {
  half_amp    | 500                    | 0.372           | 0.58
  one_amp     | 1_000                  | 0.872           | 0.73
  three_amps  | 3_000                  | 2.872           | 0.86
  ten_amps    | 10_000                 | 9.688           | 0.94
}

fn expect_fair_harvest(charger: Charger, light: Light) {
  var rig = Rig(30, light, limited(charger.max_current)), whole = Mean {}, best_minute = 0.0
  for _ in 0..15 {
    minute = rig.mean(1m)
    whole.amps += minute.amps / 15.0
    whole.volts += minute.volts / 15.0
    best_minute = max(best_minute, minute.share(light, charger.aimed_amps))
  }

  expect whole.share(light, F64(charger.max_current) / 1000.0) >= charger.least_share

  // At the smallest limit, one sweep can take the whole quarter of an hour.
  expect best_minute >= 0.95 or charger == :half_amp
}

type Daylit = Int where 2 <= it <= 120  // A percentage of full sun.

test "a quarter of an hour in any steady shade gives most of what the limit allows" (
  charger: Charger,
  a: Daylit,
  b: Daylit,
  c: Daylit,
) {
  set_time_limit(120s)
  expect_fair_harvest(charger, [F64(a) / 100.0, F64(b) / 100.0, F64(c) / 100.0])
}

test "the worst shade of 6,000 patterns for each limit still gives most of what that allows" {
  (charger, light): (Charger, Light) = each(
    (:half_amp, [0.6751, 0.0207, 0.0204]),
    (:one_amp, [0.024, 0.3777, 0.0206]),
    (:three_amps, [0.1203, 1.0159, 0.0282]),
    (:ten_amps, [0.3173, 1.1268, 0.0687]),
    (:one_amp, [0.4414, 0.0282, 0.0221]),
    (:ten_amps, [0.0202, 0.3157, 0.0219]),
  )
  expect_fair_harvest(charger, light)
}

test "a peak that only just reaches the limit is harvested, though a sweep can stride past it" {
  expect_fair_harvest(:ten_amps, [0.61, 0.73, 0.9])
}

test "however deep the shade, the highest peak is reached within the hour" (
  charger: Charger,
  seed: u32,
) {
  set_time_limit(120s)
  var rng = random.new(seed)
  open = 0.4 + 0.8 * rng.float()

  // The other two sections get from a ten-thousandth of full sun up to all of it.
  light: Light = [open, (-9.2 * rng.float()).exp(), (-9.2 * rng.float()).exp()]
  var rig = Rig(30, light, limited(charger.max_current)), share = 0.0
  for _ in 0..360 {
    share = rig.mean(10s).share(light, charger.aimed_amps)
    if share >= 0.9 { break }
  }

  expect share >= 0.9
}

test "shade that arrives is found by the next sweep" {
  var rig = Rig(40, [0.6; 3])
  rig.run(1m)
  rig.shed.light = [0.6, 0.6, 0.1]
  expect rig.mean_watts(3m) < best_watts(rig.shed.light) / 2.0
  rig.run(2m)
  expect rig.mean_watts(3m) > best_watts(rig.shed.light) * 0.99
  expect rig.controller.today().false_peaks == 1
}

test "a pump on a timer doesn't leave a shaded panel on its false peak" {
  // The false peak gives enough to hold the battery at its limit, but not to run the pump.
  var rig = Rig(50, [1.0, 1.0, 0.18], limited(3_000))
  for _ in 0..12 {
    rig.shed.is_watering = false
    rig.run(1m)
    rig.shed.is_watering = true
    rig.run(4m)
  }

  expect rig.shed.battery_percent() > 51.0
}

test "shade that lifts every few minutes is still found and reported" {
  var rig = Rig(20, [1.0; 3])
  for _ in 0..13 {
    rig.shed.light = [1.0; 3]
    rig.run(30s)
    rig.shed.light = [1.0, 1.0, 0.1]
    rig.run(4m)
  }

  expect rig.controller.today().false_peaks > 0 and rig.controller.today().energy > 60_000
}

test "a panel with a sack over part of it is still harvested, under any current limit" {
  (light, max_current, least_watts): (Light, Milliamps, F64) = each(
    ([1.0, 1.0, 0.001], 500, 4.0),
    ([1.0, 1.0, 0.0001], 1_000, 10.0),
    ([1.0, 0.001, 0.001], 2_000, 22.0),
    ([1.0, 0.0001, 0.0001], 5_000, 25.0),
  )
  var rig = Rig(30, light, limited(max_current))
  rig.run(10m)
  expect rig.mean_watts(15m) >= least_watts
}

test "a sack that's taken off while the converter rests doesn't overload the battery" {
  // One section in this light can't reach the battery's voltage, so the sweep finds nothing.
  var rig = Rig(30, [0.2, 0.0001, 0.0001], limited(500))
  rig.run(1s)
  while rig.shed.ratio > 0 { rig.run(100ms) }
  rig.run(each(1s, 59s, 129s))
  expect rig.shed.ratio == 0

  rig.shed.light = [each(1.0, 0.5, 0.1, 0.03, 0.05); 3]
  rig.expect_no_overshoot()
  expect rig.shed.battery_amps() > 0.2
}

test "a sack that's taken off during a sweep is seen in the next step, like a burst of sun" {
  var rig = Rig(30, [1.0, 1.0, 0.0001], limited(500))
  rig.run(each(11s, 69s, 139s))

  // The last has a cloud arrive in the same step, and leave the idle voltage just where it was.
  rig.shed.light = [each(1.0, 0.5, 0.1, 0.03, 0.05); 3]
  rig.run(100ms)
  rig.expect_no_overshoot()
  expect rig.shed.battery_amps() > 0.2
}

test "a cloud that arrives as a sack comes off doesn't overload the battery later" {
  (max_current, most_amps) = each((500, 0.38), (1_000, 0.88))
  var rig = Rig(40, [1.0, 1.0, 0.001], limited(max_current), noise: 0)
  rig.run(30s)
  rig.shed.light = [0.1; 3]
  rig.run(3s)
  for _ in 0..1_170 {
    rig.run(100ms)
    expect rig.shed.battery_amps() < most_amps + 0.005
  }
}

const covered: Light = [1.0, 0.0005, 0.0005]

fn Rig.dark_steps(self) -> Int {
  @controller.today().hourly_steps.sum(counts => counts[Int(Activity.dark)])
}

test "an hour of sun on a mostly covered panel is harvested, and isn't called too dark" {
  (max_current, least_watts) =
    each((10_000, 30.0), (5_000, 28.0), (3_000, 27.0), (1_000, 10.0), (500, 4.0))
  var rig = Rig(40, covered, limited(max_current), noise: 0)
  rig.expect_no_overshoot(1h)
  expect F64(rig.controller.today().energy) / 1000.0 >= least_watts and rig.dark_steps() == 0
}

test "with a nearly full battery, sun on one section is too dark only if the others get none" {
  (leak, energy, dark_steps) = each((0.0, 0, 35_999), (0.0005, 4_327, 0))
  var rig = Rig(95, [1.0, leak, leak], noise: 0)
  rig.run(1h - 100ms)
  expect rig.controller.today().energy == energy and rig.dark_steps() == dark_steps
}

test "thin cloud doesn't keep a mostly covered panel from being harvested" {
  var rig = Rig(40, covered, limited(1_000), noise: 0)
  for _ in 0..10 {
    rig.shed.light = covered
    rig.run(3m)
    rig.shed.light = [0.6, 0.0003, 0.0003]
    rig.run(3m)
  }

  expect rig.controller.today().energy >= 6_000
}

test "any cover is crossed in one sweep, under any limit and whatever thin cloud passes" (
  charger: Charger,
  seed: u32,
) {
  var rng = random.new(seed), rig = Rig(30, [0.0; 3], limited(charger.max_current)), most_amps = 0.0

  // Each cover lets through from a ten-thousandth of the light to a hundredth.
  (second, third) = (0.01 * (-4.6 * rng.float()).exp(), 0.01 * (-4.6 * rng.float()).exp())
  for _ in 0..10 {
    open = 0.6 + 0.4 * rng.float()
    rig.shed.light = [open, open * second, open * third]
    for _ in 0..300 {
      most_amps = max(most_amps, rig.mean(100ms).amps)

      // Once it's across, a cloud can cost it ten seconds of current, and so a rest.
      expect most_amps > 0.25 or rig.dark_steps() == 0
    }
  }

  expect most_amps > 0.25
}

test "a covered panel is harvested after an hour of twilight" {
  // In the second, the idle voltage doesn't rise to show that the light has changed.
  (dusk, light): (Brightness, Light) = each((0.0001, covered), (0.001, [1.0, 0.00003, 0.00003]))
  var rig = Rig(40, [dusk; 3], limited(1_000), noise: 0)
  rig.run(1h)
  rig.shed.light = light
  expect rig.mean_watts(1h) >= 5.0
}

test "a covered panel is harvested within five minutes of a thick cloud's lifting" {
  var rig = Rig(40, covered, limited(500), noise: 0)
  rig.run(each(1m, 160s, 5m))
  rig.shed.light = each([0.1, 0.00005, 0.00005], [0.0; 3])
  rig.run(each(5s, 2m, 20m))
  rig.shed.light = covered
  rig.run(5m)
  expect rig.shed.battery_amps() > 0.3
}

// Takes a step whose reading fails.
fn Rig.fail_reading(edit self) {
  @shed.advance()
  with Board = edit @shed { Board.set_ratio(@controller.step(Board.time(), none).ratio) }
}

test "one failed reading doesn't turn an hour's sun on a covered panel into darkness" {
  set_time_limit(120s)
  fails_at = each(150s, 0s, 5s, 1m, 2m, 170s, 3m, 4m, 5m)
  var rig = Rig(40, covered, limited(500), noise: 0)
  rig.run(fails_at)
  rig.fail_reading()
  rig.run(1h - fails_at - 100ms)
  expect rig.controller.today().energy >= 3_500 and rig.dark_steps() <= 5m / 100ms
}

test "under any cover and any limit, a failed reading costs no more than starting again" (
  charger: Charger,
  seed: u32,
) {
  set_time_limit(120s)
  var rng = random.new(seed)
  open = 0.6 + 0.6 * rng.float()
  (second, third) = (0.002 * (-3.0 * rng.float()).exp(), 0.002 * (-3.0 * rng.float()).exp())
  var rig = Rig(30, [open, open * second, open * third], limited(charger.max_current))

  // They come in the first five minutes, and again once it has got across.
  for _ in 0..2 {
    failures = rng.between(1, 3)
    for _ in 0..failures {
      rig.run(rng.below(2_900 / failures) * 100ms)
      rig.fail_reading()
    }

    var most_amps = 0.0
    for _ in 0..24 { most_amps = max(most_amps, rig.mean(10s).amps) }
    expect most_amps > 0.25 and rig.dark_steps() == 0
    rig.fail_reading()
  }
}

const no_shade = "No sweep found the panel on a false peak."

// `noon` is the light when the sun is highest, and `second` counts from midnight.
fn june_light(noon: Brightness, second: Int) -> Brightness {
  hour = F64(second) / 3_600.0
  height = if 4.75 < hour < 21.25 { (pi * (hour - 4.75) / 16.5).sin() } else { 0.0 }
  noon * height * height
}

// Runs from midnight to midnight with no shade.
fn Rig.run_june_day(edit self, noon: Brightness) {
  for second in 0..24 * 3_600 {
    @shed.light = [june_light(noon, second); 3]
    @run(1s)
  }
}

test "noise in an hour of dim, even light isn't reported as shade" {
  (noise, brightness) = each((u8(8), 0.002), (u8(4), 0.01))
  var rig = Rig(50, [brightness; 3], noise: noise)
  rig.run(1h)
  expect rig.controller.today().false_peaks == 0 and rig.reports(no_shade)
}

test "noise on a dull June day isn't reported as shade" {
  set_time_limit(120s)
  var rig = Rig(50, [0.0; 3], noise: 8)
  rig.run_june_day(0.1)
  expect rig.controller.take_finished_day()?.false_peaks == 0
}

test "a tracker that noise has led off the only peak doesn't blame shade" {
  (brightness, length) = each((0.0025, 1h), (0.009, 4h))
  var rig = Rig(50, [brightness; 3], noise: 8)
  rig.run(length)
  expect rig.controller.today().false_peaks == 0
}

test "real shade is left and reported through the noise, on a dull day too" {
  (open, shaded, least_watts) = each((0.6, 0.1, 75.0), (0.1, 0.015, 11.4))
  var rig = Rig(40, [open; 3], noise: 8)
  rig.run(1m)
  rig.shed.light = [open, open, shaded]
  rig.run(5m)
  expect rig.mean_watts(3m) >= least_watts
  expect rig.reports("1 sweep moved the panel off a false peak made by shade.")
}

test "with power to spare, the current stays just under its limit" {
  (max_current, least_current) = each((500, 200), (1_000, 700), (3_000, 2_700), (10_000, 9_400))
  var rig = Rig(30, [1.0; 3], limited(max_current))
  for step in 0..6_000 {
    rig.run(100ms)
    milliamps = rig.shed.battery_amps() * 1000.0
    expect milliamps <= F64(max_current) and (milliamps > F64(least_current) or step < 100)
  }
}

test "a dull hour that gives half the current limit isn't blamed on the limit" {
  var rig = Rig(40, [0.021; 3], limited(500))
  rig.run(1h)
  expect not solar.daily_report(rig.controller.today()).contains("held at the current limit")
}

test "the report blames the current limit just when the panel has more to give" (
  charger: Charger,
  percent: Percent,
) {
  // This is up to about twice the light that the limit can use.
  light: Light = [charger.aimed_amps * F64(percent) / 700.0; 3]
  var rig = Rig(30, light, limited(charger.max_current))
  rig.run(5m)
  offered_amps = best_watts(light) * 0.96 / rig.shed.battery_volts()
  held_steps = rig.controller.today().hourly_steps[0][Int(Activity.current_limit)]
  if offered_amps < 0.95 * charger.aimed_amps { expect held_steps == 0 }
  if offered_amps > 1.2 * charger.aimed_amps { expect held_steps > 2_400 }
}

// Runs for a time in which the battery has to stay under its current limit at every step.
fn Rig.expect_no_overshoot(edit self, length: Duration = 5m) {
  for _ in 0..length / 100ms {
    @run(100ms)
    expect @shed.battery_amps() * 1000.0 <= F64(@controller.settings.max_current)
  }
}

test "steady sun never takes the battery over a small current limit" {
  (brightness, max_current) = each((1.0, 500), (1.0, 1_000), (1.2, 3_000), (2.0, 10_000))
  for battery_percent in 0..50 {
    var rig = Rig(battery_percent, [brightness; 3], limited(max_current), noise: 0)
    rig.expect_no_overshoot()
  }
}

type MaxCurrent = Int where 500 <= it <= 20_000

test "no steady light takes the battery over any current limit" (
  battery_percent: Percent,
  max_current: MaxCurrent,
  light: [Percent; 3],
) {
  var rig = Rig(battery_percent, [0.0; 3], limited(max_current))
  for section, percent in light { rig.shed.light[section] = F64(percent) / 50.0 }
  rig.expect_no_overshoot()
}

test "a sweep doesn't end by jumping to a peak that has become too much for the battery" {
  // Late in the sweep, either the watering ends or a cloud lifts.
  (brightness, is_watering) = each((0.4, true), (0.15, false))
  var rig = Rig(50, [brightness; 3], limited(3_000))
  rig.shed.is_watering = is_watering
  rig.run(each(0s, 2m))
  while rig.shed.ratio < 9_000 { rig.run(100ms) }
  rig.shed.is_watering = false
  rig.shed.light = [0.4; 3]
  rig.expect_no_overshoot()

  rig.run(1m)  // A sweep in changing light can miss the peak, so this waits for the next.
  expect rig.shed.battery_amps() > 2.7
}

test "once the light and the watering have settled, no move overloads the battery" (seed: u32) {
  set_time_limit(120s)
  var rng = random.new(seed)
  max_current = rng.between(500, 10_000)
  battery_percent = each(50, 10)  // The second loses its pump.
  var rig = Rig(battery_percent, [0.0; 3], limited(max_current))
  for _ in 0..20 {
    open = rng.float() * F64(max_current) / 7_000.0  // Up to twice what the limit can use.
    rig.shed.light = draw_third_section(edit rng, open)
    rig.shed.is_watering = rng.below(2) == 0
    rig.run(3s)
    rig.expect_no_overshoot(rng.between(1, 900) * 100ms)
  }
}

test "no move overloads the battery when sacks come and go at one idle voltage" (seed: u32) {
  set_time_limit(120s)
  var rng = random.new(seed)
  max_current = rng.between(500, 2_000)
  var rig = Rig(40, [0.0; 3], limited(max_current))
  even = 0.02 + 0.1 * rng.float()
  for spell in 0..10 {
    // The idle voltage goes by the product of the three.
    open = if spell % 2 == 0 { 0.5 + 0.7 * rng.float() } else { even }
    rig.shed.light = [open, open, even.powi(3) / (open * open)]
    rig.run(3s)
    rig.expect_no_overshoot(rng.between(1, 150) * 1s)
  }
}

// Shade lifts and leaves the tracker on the far side of the peak, as the battery nears its voltage.
fn expect_safe_easing(battery_percent: Percent, max_current: Milliamps, open: Brightness) {
  var rig = Rig(battery_percent, [open, open, 0.1], limited(max_current))
  rig.shed.is_watering = true
  rig.run(20s)
  rig.shed.light = [open; 3]
  rig.run(3s)
  rig.expect_no_overshoot()
}

test "easing off at the voltage limit doesn't take the battery over its current limit" {
  expect_safe_easing(98, 8_500, 1.1)
}

test "easing off takes no nearly full battery over any current limit" (seed: u32) {
  set_time_limit(120s)
  var rng = random.new(seed)
  max_current = rng.between(2_000, 10_000)

  // Two sections give less than the pump and the limit can use, and three give more.
  open = (0.75 + 0.2 * rng.float()) * F64(max_current + 4_000) / 9_000.0
  expect_safe_easing(rng.between(90, 100), max_current, open)
}

test "a battery is filled, and then kept at its corrected maintenance voltage" {
  (celsius, volts) = each((-10, 14.44), (25, 13.6), (45, 13.12))
  var rig = Rig(80, [1.0; 3])
  rig.shed.battery_temperature = celsius
  rig.run(4h)
  expect rig.controller.stage() == :maintenance and rig.shed.battery_percent() > 95.0
  expect (rig.shed.battery_volts() - volts).abs() < 0.02
}

// How long the battery is more than 50 mV from this voltage.
fn Rig.time_away_from(edit self, volts: F64, length: Duration) -> Duration {
  var away = 0s
  for _ in 0..length / 100ms {
    @run(100ms)
    if (@shed.battery_volts() - volts).abs() > 0.05 { away += 100ms }
  }

  away
}

test "a full battery's charge finishes under shade" {
  (noise, battery_percent, light): (u8, Percent, Light) =
    each((0, 99, [0.5, 0.5, 0.01]), (0, 100, [0.5, 0.5, 0.02]), (8, 100, [0.2, 0.2, 0.02]))
  var rig = Rig(battery_percent, light, noise: noise)
  rig.run(15m)
  expect rig.controller.stage() == :maintenance
}

test "a charged battery is kept at its maintenance voltage under shade, off the false peak" {
  set_time_limit(120s)
  var rig = Rig(99, [0.5, 0.5, 0.01], noise: 0)
  rig.run(30m)
  expect rig.time_away_from(13.6, 690m) <= 690m / 20 and rig.controller.today().false_peaks <= 1
}

test "a battery doesn't sag in maintenance on a dull June day with one section in shade" {
  set_time_limit(120s)
  var rig = Rig(100, [0.0; 3], noise: 0), maintained = 0s, sagged = 0s
  for step in 0..24h / 100ms {
    open = june_light(0.15, step / 10)
    rig.shed.light = [open, open, 0.08 * open]
    rig.run(100ms)
    if rig.controller.stage() == :maintenance and open > 0.05 {
      maintained += 100ms
      if rig.shed.battery_volts() < 13.55 { sagged += 100ms }
    }
  }

  expect maintained > 6h and sagged <= 2m
}

// Draws steady shade, down to a covered section, in which the panel's best gives 14.4 V at least
// this current.
fn draw_shade(seed: u32, least_amps: F64) -> Light {
  var rng = random.new(seed)
  loop {
    open = 1.2 * (-3.0 * rng.float()).exp()
    second = if rng.below(2) == 0 { open } else { open * (-6.0 * rng.float()).exp() }
    light: Light = [open, second, open * (-6.0 * rng.float()).exp()]
    if best_watts(light) * 0.96 / 14.4 >= least_amps { return light }
  }
}

// Runs for half an hour from the start of topping.
fn Rig.expect_to_be_held(edit self) {
  var waited = 0s, sagged = 0s
  while @controller.stage() == :fast {
    @run(1s)
    waited += 1s
    expect waited < 30m
  }

  for _ in 0..30m / 100ms {
    @run(100ms)
    volts = if @controller.stage() == :maintenance { 13.6 } else { 14.4 }
    if @shed.battery_volts() < volts - 0.05 { sagged += 100ms }
  }

  expect sagged <= 1m and @controller.stage() == :maintenance
}

test "in any steady shade that can hold a full battery at its voltage, it's held and finishes" (
  seed: u32,
  has_noise: Bool,
  has_small_limit: Bool,
) {
  set_time_limit(120s)

  // This is the current that each takes at its topping voltage. A sweep needs some to spare.
  (battery_percent, amps) = each((99, 1.04), (100, 0.53))
  settings = Settings { ..usual, max_current: if has_small_limit { 3_000 } else { 10_000 } }
  light = draw_shade(seed, 1.25 * amps)
  var rig = Rig(battery_percent, light, settings, noise: if has_noise { 8 } else { 0 })
  rig.expect_to_be_held()
}

test "a full battery is held in weak light, where a cover leaves too little current to ease on" {
  (noise, light): (u8, Light) = each((8, [0.121, 0.121, 0.0004]), (0, [0.132, 0.132, 0.0006]))
  var rig = Rig(100, light, noise: noise)
  rig.expect_to_be_held()
}

test "a cloud that brings the current under the tail current doesn't finish the charge" {
  var rig = Rig(88, [1.0; 3])
  rig.run(5m)
  rig.shed.light = [each(0.0, 0.01, 0.1); 3]
  rig.run(30m)
  expect rig.shed.battery_amps() < 1.5 and rig.controller.stage() == :topping
}

type NearlyFull = Int where 85 <= it <= 100

test "whatever clouds pass, a battery that's called charged is at least 97% full" (
  battery_percent: NearlyFull,
  seed: u32,
) {
  set_time_limit(120s)
  var rig = Rig(battery_percent, [0.0; 3]), rng = random.new(seed)
  for spell in 0..8 {
    // Most clouds leave enough light for a current near the tail current.
    rig.shed.light = [if spell % 2 == 0 { 1.0 } else { 0.2 * rng.float() }; 3]
    for _ in 0..rng.between(1, 600) {
      rig.run(1s)
      expect rig.controller.stage() != :maintenance or rig.shed.battery_percent() >= 97.0
    }
  }
}

test "the converter stops at nightfall, and stays off" {
  var rig = Rig(50, [0.5; 3])
  rig.run(each(5s, 1m))
  rig.shed.light = [0.0; 3]
  for _ in 0..9_000 {
    rig.run(100ms)
    expect rig.shed.ratio == 0
  }
}

test "sensors inside their limit tell dusk from daylight" {
  var rig = Rig(50, [0.0001; 3]), steps_on = 0
  for _ in 0..36_000 {
    rig.run(100ms)
    steps_on = if rig.shed.ratio > 0 { steps_on + 1 } else { 0 }
    expect steps_on <= 100
  }
}

fn Rig.time_on(edit self, length: Duration) -> Duration {
  var on = 0s
  for _ in 0..length / 100ms {
    @run(100ms)
    if @shed.ratio > 0 { on += 100ms }
  }

  on
}

test "the converter is on for at most a quarter of an hour of twilight, and none of the night" {
  (brightness, longest) = each((0.0001, 15m), (0.0, 0m))
  var rig = Rig(40, [brightness; 3], limited(each(500, 10_000)))
  for _ in 0..2 { expect rig.time_on(1h) <= longest }
}

test "a pump that's left on doesn't flatten the battery, and comes back with the sun" {
  var rig = Rig(36, [0.0; 3])
  rig.shed.is_watering = true
  rig.run(2h)
  expect not rig.shed.is_pump_connected and rig.shed.battery_percent() > 33.0
  rig.shed.light = [1.0; 3]
  rig.run(10m)
  expect rig.shed.is_pump_connected
}

test "disconnecting the pump doesn't hand its current to the battery" {
  (max_current, battery_percent, brightness) = each((3_000, 0, 1.0), (1_000, 22, 0.2))
  var rig = Rig(battery_percent, [brightness; 3], limited(max_current))
  rig.shed.is_watering = true
  while rig.shed.is_pump_connected { rig.run(100ms) }
  rig.expect_no_overshoot()
  expect rig.shed.battery_amps() > 0.7
}

// Gives a new rig a plan, and a pump that runs whenever its switch is on.
fn Rig.follow(edit self, plan: [Watering]) {
  @controller = Controller.with_plan(@controller.settings, plan)
  @shed.is_watering = true
}

test "a planned watering in full sun never takes the battery over its current limit" {
  var rig = Rig(40, [1.0; 3], limited(each(1_000, 3_000, 10_000)), noise: 0), pumped = 0s
  rig.follow([watering(0, 10, 5)])
  for _ in 0..30m / 100ms {
    rig.expect_no_overshoot(100ms)
    if rig.shed.is_pump_connected { pumped += 100ms }
  }

  expect pumped == 5m
}

test "no start or stop of the pump overloads the battery, at any point of a sweep, in any shade" (
  battery_percent: Percent,
  max_current: MaxCurrent,
  seed: u32,
) {
  var rng = random.new(seed)
  var rig = Rig(battery_percent, [0.0; 3], limited(max_current))
  rig.follow([watering(0, 1, 1), watering(0, 3, 1)])

  // The light comes, and a sweep begins, just before the pump starts or stops.
  rig.run(rng.between(1, 2) * 1m - rng.below(100) * 100ms)
  open = 1.2 * rng.float()
  rig.shed.light = draw_third_section(edit rng, open)
  rig.expect_no_overshoot(4m)
}

test "no rain delay overloads the battery, even if the next watering starts at once" (
  battery_percent: Percent,
  max_current: MaxCurrent,
  seed: u32,
) {
  var rng = random.new(seed)
  var rig = Rig(battery_percent, [0.0; 3], limited(max_current))
  rig.follow([watering(0, 1, 1), watering(0, 2, 1)])

  // The light comes, and then the rain, just before the first watering would end.
  (sun, rain) = (rng.below(200) * 100ms, rng.between(1, 20) * 100ms)
  rig.run(2m - 100ms - sun - rain)
  open = 1.2 * rng.float()
  rig.shed.light = draw_third_section(edit rng, open)
  rig.expect_no_overshoot(sun)
  rig.controller.delay_for_rain(1)
  rig.expect_no_overshoot(rain)
  expect not rig.shed.is_pump_connected
  rig.controller.delay_for_rain(0)
  rig.expect_no_overshoot(2m)
}

test "the shed's pump surges each time it starts, if it's given a surge" {
  (surge, drawn): (Surge?, List<F64>) = each(
    (none, [4.0, 4.0, 4.0]),
    (Surge { amps: 12.0, steps: 2 }, [12.0, 12.0, 4.0]),
    (Surge { amps: 12.0, steps: 2, fades: true }, [12.0, 8.0, 4.0]),
  )
  var rig = Rig(40, [0.0; 3], limited(10_000), noise: 0)
  rig.shed.pump_surge = surge
  for amps in drawn + [0.0] + drawn {
    rig.shed.is_watering = amps > 0.0
    rig.run(100ms)
    expect rig.shed.battery_amps() == -amps
  }
}

test "a pump that surges as it starts doesn't overload the battery, or lose any watering" {
  (max_current, surge) = each(
    (3_000, Surge { amps: 12.0, steps: 20 }),
    (1_000, Surge { amps: 12.0, steps: 10 }),
    (1_000, Surge { amps: 12.0, steps: 10, fades: true }),
    (10_000, Surge { amps: 20.0, steps: 20 }),
  )
  var rig = Rig(50, [1.0; 3], limited(max_current), noise: 0)
  rig.shed.pump_surge = surge
  rig.follow([watering(0, 2, 1)])
  for step in 1..=3_000 {
    rig.expect_no_overshoot(100ms)
    expect rig.shed.is_pump_connected == (1_200 <= step < 1_800)
  }

  if max_current == 3_000 { expect rig.controller.today().energy >= 3_700 }
}

// The ways in which a controller switches its pump on.
type PumpStart = first_step | allowed_again | planned | making_up

test "no surge of up to two seconds overloads the battery, however the controller starts the pump" (
  max_current: MaxCurrent,
  seed: u32,
) {
  set_time_limit(120s)
  var rng = random.new(seed)
  settings = limited(max_current, tail_current: 200)
  open = 0.2 + rng.float()
  light = draw_third_section(edit rng, open)
  noise = u8(8 * rng.below(2))
  var rig = Rig(rng.between(40, 100), light, settings, noise)
  match each(PumpStart.all) {
    :first_step => {}
    :allowed_again => {
      rig = Rig(100, light, settings, noise: 0)
      for _ in 0..50 { _ = rig.controller.step(Time { day: 1, minute: 0 }, none) }
    }
    :planned => {
      // The light comes, and a sweep begins, at any time before the pump starts.
      rig.follow([watering(0, 1, 1)])
      rig.shed.light = [0.0; 3]
      rig.run(1m - rng.between(1, [30, 150, 600][rng.below(3)]) * 100ms)
      rig.shed.light = light
    }
    :making_up => rig = Rig.owing(max(max_current, 1_000), light)
  }

  rig.shed.is_watering = true
  rig.shed.pump_surge = Surge {
    amps: 4.0 + 56.0 * rng.float(),
    steps: rng.between(1, 20),
    fades: rng.below(2) == 0,
  }

  for _ in 0..20m / 100ms {
    if rig.controller.drive().is_pump_connected { break }
    rig.expect_no_overshoot(100ms)
  }

  expect rig.controller.drive().is_pump_connected
  rig.expect_no_overshoot(20s)
}

// A rig with a nearly full battery, whose sensors were out for all of yesterday's ten minutes.
fn Rig.owing(max_current: Milliamps, light: Light) -> Rig {
  var rig = Rig(100, light, limited(max_current, tail_current: 200))
  rig.follow([watering(12, 0, 10)])
  for step in 0..11 * 600 {
    _ = rig.controller.step(Time { day: 0, minute: 719 + step / 600 }, none)
  }

  rig
}

test "making up doesn't overload the battery, and spare sun pays for it even from a shaded panel" {
  var rig = Rig.owing(each(1_000, 3_000, 10_000), each([1.0; 3], [1.0, 1.0, 0.18]))
  rig.expect_no_overshoot(40m)
  expect rig.controller.today().watering_steps?.made_up == 6_000
}

test "in sun too weak for the pump, each try at making up draws on the battery for a minute" {
  var rig = Rig.owing(10_000, [0.2; 3]), drained = 0s, longest = 0s
  for _ in 0..30m / 100ms {
    rig.run(100ms)
    if rig.shed.battery_amps() < 0.0 { drained += 100ms }
    longest = max(longest, drained)
    if not rig.shed.is_pump_connected { drained = 0s }
  }

  expect longest == 1m
}

test "a new shed's pump doesn't run before a planned controller's first tick" {
  var rig = Rig(40, [0.0; 3], limited(10_000), noise: 0)
  rig.follow([watering(0, 10, 5)])
  rig.run(100ms)
  expect rig.shed.battery_amps() == 0.0
}

data Spell { light: [Percent; 3], is_watering: Bool, seconds: u8 }

fn Rig.endure(edit self, spell: Spell) {
  for section, percent in spell.light { @shed.light[section] = F64(percent) / 80.0 }
  @shed.is_watering = spell.is_watering
  @run(Int(spell.seconds) * 1s)
}

test "sudden sun, shade and watering never keep the battery over a limit" (
  battery_percent: Percent,
  spells: List<Spell>,
) {
  var rig = Rig(battery_percent, [0.0; 3])
  for spell in spells { rig.endure(spell) }
}

type ShedCelsius = Int where -30 <= it <= 60

test "sudden sun, shade and watering never keep the battery over any limit, at any temperature" (
  battery_percent: Percent,
  max_current: MaxCurrent,
  celsius: ShedCelsius,
  spells: List<Spell>,
) {
  var rig = Rig(battery_percent, [0.0; 3], limited(max_current))
  rig.shed.battery_temperature = celsius
  for spell in spells {
    rig.endure(spell)
    if not (-20 <= celsius <= 50) { expect rig.shed.battery_amps() <= 0.0 }
  }
}

test "the README's example reports an hour on a shaded panel" {
  var controller = Controller(usual), shed = Shed(battery_percent: 50)
  shed.light = [1.0, 1.0, 0.2]
  for _ in 0..3_600 * solar.steps_per_second { shed.step(edit controller) }
  report = solar.daily_report(controller.today())
  expect report.starts_with("Day 1: 124.829 Wh from the panel\n") and report.lines().has(no_shade)
}

test "the README's rain delay skips the evening's watering" {
  var controller = Controller.with_plan(usual, [watering(6, 0, 30), watering(20, 0, 15)])
  var shed = Shed(battery_percent: 50)
  shed.is_watering = true
  for _ in 0..7 * 3_600 * solar.steps_per_second { shed.step(edit controller) }
  controller.delay_for_rain(hours: 24)
  for _ in 0..14 * 3_600 * solar.steps_per_second { shed.step(edit controller) }
  expect controller.today().watering_steps?.on_time == 30m / 100ms
  expect solar.daily_report(controller.today()).lines().last()
    == "Rain put off watering for 14 h 00 min, first at 07:00."
}

test "the shed's clock passes midnight, whatever the day's number" {
  var controller = Controller(usual), shed = Shed(battery_percent: 50)
  (today, tomorrow) = each((1, 2), (Int.max_value(), Int.min_value()))
  (shed.day, shed.step_of_day) = (today, 863_998)
  shed.step(edit controller)
  expect controller.today().number == today and controller.today().hourly_steps[23].sum() == 1
  shed.step(edit controller)
  expect controller.today().number == tomorrow and controller.today().hourly_steps[0].sum() == 1
}
