// Takes the battery through fast, topping and maintenance charging.
//
// A low current can mean a full battery, or only a cloud. The voltage tells them apart: under a
// cloud it sags, so time counts towards a finished charge only while the voltage stays up.

import ./limits
import ./settings { Settings }
import ./units { Celsius, Millivolts, Reading, steps_per_minute }

// Longer than a battery's voltage can coast once a cloud has taken its current away.
const tail_delay = 5 * steps_per_minute
const recharge_delay = steps_per_minute

pub type Stage = fast | topping | maintenance

pub type Charge {
  pub readonly stage: Stage = :fast,
  // All the time at the topping voltage, in this charge, until `max_topping_minutes` is up.
  pub readonly held_steps: Size = 0,
  // The latest unbroken part of that with no more than the tail current.
  pub readonly tail_steps: Size = 0,
  sagging_steps: Size = 0,  // Unbroken time below the recharge voltage.
}
  where held_steps <= 65_535 * steps_per_minute
    and tail_steps < tail_delay
    and sagging_steps < recharge_delay
  claim @stage == :topping or (@held_steps == 0 and @tail_steps == 0)

pub fn Charge.new() -> Charge { Charge {} }

pub fn Charge.target_voltage(self, settings: Settings, temperature: Celsius) -> Millivolts {
  voltage = match @stage {
    :fast | :topping => settings.topping_voltage
    :maintenance => settings.maintenance_voltage
  }

  settings.corrected(voltage, temperature)
}

// `is_running` is whether the converter was on for this reading.
pub fn Charge.step(edit self, settings: Settings, reading: Reading, is_running: Bool) {
  if reading.battery_voltage >= settings.recharge_voltage {
    @sagging_steps = 0
  } else if @sagging_steps + 1 < recharge_delay {
    @sagging_steps += 1
  } else {
    self = Charge.new()
  }

  match @stage {
    :fast => if is_running and reading.has_panel_current() and @is_held(settings, reading) {
      @stage = :topping
    }
    :topping if @is_held(settings, reading) => @count_held_step(settings, reading, is_running)
    :topping => @interrupt()
    :maintenance => {}
  }
}

// Whether the battery is at its stage's voltage, and within its temperatures. One that's too hot to
// charge has so low a target that it can be there without any help.
pub fn Charge.is_held(self, settings: Settings, reading: Reading) -> Bool {
  target = @target_voltage(settings, reading.battery_temperature)
  limits.reached(settings, target, reading) == :voltage
}

// For a step in which the battery isn't known to be held at its voltage.
pub fn Charge.interrupt(edit self) { @tail_steps = 0 }

fn Charge.count_held_step(edit self, settings: Settings, reading: Reading, is_running: Bool) {
  proved require @stage == :topping

  is_tailing_off =
    is_running and reading.has_panel_current() and reading.battery_current <= settings.tail_current
  tail_steps = if is_tailing_off { @tail_steps + 1 } else { 0 }
  max_held_steps = Int(settings.max_topping_minutes) * steps_per_minute
  held_steps = min(@held_steps + 1, max_held_steps)

  // The converter steps the current up, so a small battery's may show only on its own side.
  is_fed = is_running and (reading.has_panel_current() or reading.has_charging_current())
  self = if tail_steps >= tail_delay or (held_steps == max_held_steps and is_fed) {
    Charge { stage: :maintenance }
  } else {
    Charge { ..self, held_steps, tail_steps }
  }
}
