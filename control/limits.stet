// The battery's limits, which decide how much the tracker may do in each step.
//
// Each limit has two levels. Above the first, which is the one aimed for, the ratio is eased down.
// That isn't enough by itself, since on the far side of a peak a lower ratio gives more power. So
// above the second, the converter is switched off.

import ./settings { Settings, voltage_margin }
import ./units { Microwatts, Milliamps, Millivolts, Reading, max_error, ratio_scale }

// One unit of ratio for this much distance from the current that's aimed for. Where its curve is
// steepest, a 200 W panel gives a 12 V battery about 60 mA more for each unit, so one move doesn't
// use up all the headroom.
const milliamps_per_unit = 128

// One unit for this much distance from the voltage that's aimed for, while the panel's own voltage
// is high. `units_for` gives two or four when it's lower.
const millivolts_per_unit = 8

// The panel's voltages under which moves grow, in quarters of the battery's. On the same slope of
// the panel's curve, what a unit does to the battery goes by the cube of that voltage. An unshaded
// panel with power to spare is at about 12 quarters, so a unit does under half as much at 9, and
// under a quarter as much at 7.
const half_effect_quarters = 9
const quarter_effect_quarters = 7

// The units for a battery that's the whole margin over its voltage. A low panel gets no more, since
// more easing could add more current than the current's margin has room for.
const max_easing_units = voltage_margin / millivolts_per_unit

// A battery that's this close to its target, in millivolts, is being held there.
const hold_tolerance = 50

// A change of ratio.
pub type Stride = Int where 1 <= it <= 100_000

pub type Verdict =
  | stop          // Switch the converter off.
  | ease(Stride)  // Lower the ratio by this much.
  | seek(Stride)  // Look for more power, in moves no larger than this.

pub type Limit = temperature | voltage | current

// `target` is the voltage that the charging stage aims for.
pub fn judge(settings: Settings, target: Millivolts, reading: Reading) -> Verdict {
  if is_too_hot_or_cold(settings, reading)
      or reading.battery_voltage > target + voltage_margin
      or reading.battery_current > trip_current(settings) {
    return :stop
  }

  voltage_room = target - reading.battery_voltage
  current_room = aimed_current(settings) - reading.battery_current

  // The tighter limit sets the move, in units of ratio. Those are rounded towards 0, so each stride
  // has one more, or the ratio would stand still just beside a limit.
  units_under = min(units_for(voltage_room, reading), current_room / milliamps_per_unit)
  if voltage_room >= 0 and current_room >= 0 { return :seek(1 + units_under) }

  units_over = -units_under
  stride = 1 + units_over

  // Under the current that's aimed for, the margin has room for any easing.
  if current_room < 0 and could_overload(settings, reading, stride) { :stop } else { :ease(stride) }
}

// The verdict while the pump's motor may be surging. The room that a surge makes can be gone by the
// next step, so the battery has to be able to take all the power that's `drawn` from the panel.
pub fn Verdict.in_surge(self, settings: Settings, reading: Reading, drawn: Microwatts) -> Verdict {
  // Easing would end a sweep at a limit that the pump is about to lift, perhaps on a false peak.
  if drawn > aimed_current(settings) * reading.battery_voltage { return :stop }

  // The surge pulls the battery's voltage down too, so that can't say how far to move.
  if self is :seek(_) { :seek(1) } else { self }
}

// The units of ratio for this distance under the battery's target, which is negative if it's over.
// A unit does less when the panel's voltage is low, as it is with shaded sections bypassed. Moves
// that didn't grow to match would lag behind a full battery, and swing it from over its target to
// well under.
fn units_for(millivolts: Int, reading: Reading) -> Int {
  if not is_panel_under(half_effect_quarters, reading) { return millivolts / millivolts_per_unit }
  units = if is_panel_under(quarter_effect_quarters, reading) {
    millivolts / (millivolts_per_unit / 4)
  } else {
    millivolts / (millivolts_per_unit / 2)
  }

  max(units, -max_easing_units)
}

// Whether the panel's voltage is under this many quarters of the battery's.
fn is_panel_under(quarters: u8, reading: Reading) -> Bool {
  4 * reading.panel_voltage < quarters * reading.battery_voltage
}

// Whether lowering the ratio by `stride` could take the battery over its current limit. At worst,
// what the converter supplies grows by as much as the ratio shrinks.
fn could_overload(settings: Settings, reading: Reading, stride: Stride) -> Bool {
  if reading.battery_voltage == 0 or reading.panel_voltage == 0 { return true }  // No telling.
  ratio = reading.battery_voltage * ratio_scale / reading.panel_voltage
  supplied = reading.panel_power() / reading.battery_voltage
  spare = settings.max_current - max_error - reading.battery_current
  supplied * stride > spare * (ratio - stride)
}

// The milliamps that a move may add, if the verdict allows this stride. It's half the headroom.
pub fn spare_current(max_stride: Stride) -> Int { max_stride * milliamps_per_unit / 2 }

// The limit that the battery is near or over, or none if it has room to spare.
pub fn reached(settings: Settings, target: Millivolts, reading: Reading) -> Limit? {
  if is_too_hot_or_cold(settings, reading) { return :temperature }
  if reading.battery_voltage >= target - hold_tolerance { return :voltage }
  if reading.battery_current >= settings.max_current - 2 * current_margin(settings) {
    return :current
  }

  none
}

fn aimed_current(settings: Settings) -> Int { settings.max_current - current_margin(settings) }

// How far under the limit to aim, so that neither ripple nor the smallest nudge switches the
// converter off.
fn current_margin(settings: Settings) -> Milliamps {
  max(settings.max_current / 32, milliamps_per_unit)
}

// It's just under the limit, so that easing on the far side of a peak can't creep over that.
fn trip_current(settings: Settings) -> Int { settings.max_current - current_margin(settings) / 8 }

fn is_too_hot_or_cold(settings: Settings, reading: Reading) -> Bool {
  not (settings.min_temperature <= reading.battery_temperature <= settings.max_temperature)
}
