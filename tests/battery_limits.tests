// The battery's limits come before more power.

import random
import ../control/samples { limited }
import ../simulation { Brightness, Percent, Rig }
import ../solar { Milliamps }
import ./fixtures { MaxCurrent, draw_third_section }

data Spell { light: [Percent; 3], is_watering: Bool, seconds: u8 }

type ShedCelsius = Int where -30 <= it <= 60

fn Rig.endure(edit self, spell: Spell) {
  for section, percent in spell.light { @shed.light[section] = F64(percent) / 80.0 }
  @shed.is_watering = spell.is_watering
  @run(Int(spell.seconds) * 1s)
}

// Shade lifts and leaves the tracker on the far side of the peak, as the battery nears its voltage.
fn expect_safe_easing(battery_percent: Percent, max_current: Milliamps, open: Brightness) {
  var rig = Rig(battery_percent, [open, open, 0.1], limited(max_current))
  rig.shed.is_watering = true
  rig.run(20s)
  rig.shed.light = [open; 3]
  rig.run(3s)
  rig.expect_no_overshoot()
}

test "with power to spare, the current stays just under its limit" {
  (max_current, least_current) = each((500, 200), (1_000, 700), (3_000, 2_700), (10_000, 9_400))
  var rig = Rig(30, [1.0; 3], limited(max_current))
  for step in 0..6_000 {
    rig.run(100ms)
    milliamps = rig.shed.battery_amps() * 1000.0
    expect milliamps <= F64(max_current) and (milliamps > F64(least_current) or step < 100)
  }
}

test "steady sun never takes the battery over a small current limit" {
  (brightness, max_current) = each((1.0, 500), (1.0, 1_000), (1.2, 3_000), (2.0, 10_000))
  for battery_percent in 0..50 {
    var rig = Rig(battery_percent, [brightness; 3], limited(max_current), noise: 0)
    rig.expect_no_overshoot()
  }
}

test "no steady light takes the battery over any current limit" (
  battery_percent: Percent,
  max_current: MaxCurrent,
  light: [Percent; 3],
) {
  var rig = Rig(battery_percent, [0.0; 3], limited(max_current))
  for section, percent in light { rig.shed.light[section] = F64(percent) / 50.0 }
  rig.expect_no_overshoot()
}

test "a sweep doesn't end by jumping to a peak that has become too much for the battery" {
  // Late in the sweep, either the watering ends or a cloud lifts.
  (brightness, is_watering) = each((0.4, true), (0.15, false))
  var rig = Rig(50, [brightness; 3], limited(3_000))
  rig.shed.is_watering = is_watering
  rig.run(each(0s, 2m))
  while rig.ratio() < 9_000 { rig.run(100ms) }
  rig.shed.is_watering = false
  rig.shed.light = [0.4; 3]
  rig.expect_no_overshoot()

  rig.run(1m)  // A sweep in changing light can miss the peak, so this waits for the next.
  expect rig.shed.battery_amps() > 2.7
}

test "once the light and the watering have settled, no move overloads the battery" (seed: u32) {
  set_time_limit(120s)
  var rng = random.new(seed)
  max_current = rng.between(500, 10_000)
  battery_percent = each(50, 10)  // The second loses its pump.
  var rig = Rig(battery_percent, [0.0; 3], limited(max_current))
  for _ in 0..20 {
    open = rng.float() * F64(max_current) / 7_000.0  // Up to twice what the limit can use.
    rig.shed.light = draw_third_section(edit rng, open)
    rig.shed.is_watering = rng.below(2) == 0
    rig.run(3s)
    rig.expect_no_overshoot(rng.between(1, 900) * 100ms)
  }
}

test "no move overloads the battery when sacks come and go at one idle voltage" (seed: u32) {
  set_time_limit(120s)
  var rng = random.new(seed)
  max_current = rng.between(500, 2_000)
  var rig = Rig(40, [0.0; 3], limited(max_current))
  even = 0.02 + 0.1 * rng.float()
  for spell in 0..10 {
    // The idle voltage goes by the product of the three.
    open = if spell % 2 == 0 { 0.5 + 0.7 * rng.float() } else { even }
    rig.shed.light = [open, open, even.powi(3) / (open * open)]
    rig.run(3s)
    rig.expect_no_overshoot(rng.between(1, 150) * 1s)
  }
}

test "easing off at the voltage limit doesn't take the battery over its current limit" {
  expect_safe_easing(98, 8_500, 1.1)
}

test "easing off takes no nearly full battery over any current limit" (seed: u32) {
  set_time_limit(120s)
  var rng = random.new(seed)
  max_current = rng.between(2_000, 10_000)

  // Two sections give less than the pump and the limit can use, and three give more.
  open = (0.75 + 0.2 * rng.float()) * F64(max_current + 4_000) / 9_000.0
  expect_safe_easing(rng.between(90, 100), max_current, open)
}

test "sudden sun, shade and watering never keep the battery over a limit" (
  battery_percent: Percent,
  spells: List<Spell>,
) {
  var rig = Rig(battery_percent, [0.0; 3])
  for spell in spells { rig.endure(spell) }
}

test "sudden sun, shade and watering never keep the battery over any limit, at any temperature" (
  battery_percent: Percent,
  max_current: MaxCurrent,
  celsius: ShedCelsius,
  spells: List<Spell>,
) {
  var rig = Rig(battery_percent, [0.0; 3], limited(max_current))
  rig.shed.battery_temperature = celsius
  for spell in spells {
    rig.endure(spell)
    if not (-20 <= celsius <= 50) { expect rig.shed.battery_amps() <= 0.0 }
  }
}
