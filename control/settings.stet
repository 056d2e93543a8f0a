// What the controller has to know about the battery.

import ./units { Celsius, Milliamps, Millivolts }

// How far the battery may go over the voltage being aimed for, before the converter is cut off.
pub const voltage_margin = 200

// Data sheets give their charging voltages for this temperature.
const reference_temperature = 25

// The defaults suit a 12 V lead-acid battery. The currents depend on its size, so they have none.
pub data Settings {
  max_current: Milliamps,
  // A battery that takes no more than this at the topping voltage is full.
  tail_current: Milliamps,
  max_voltage: Millivolts = 15_000,  // This holds however cold it is.
  topping_voltage: Millivolts = 14_400,
  maintenance_voltage: Millivolts = 13_600,
  drop_per_degree: Millivolts = 24,  // Corrects those two voltages, which are given for 25 °C.
  recharge_voltage: Millivolts = 12_600,  // Below this, a new fast charge begins.
  max_topping_minutes: u16 = 180,  // A worn battery's current may never fall to the tail current.
  pump_off_voltage: Millivolts = 11_800,
  pump_on_voltage: Millivolts = 12_800,
  min_temperature: Celsius = -20,
  max_temperature: Celsius = 50,
}

pub table BadSettings | advice: Str {
  max_current         | "max_current must be at least 500 mA"
  tail_current        | "tail_current must be above 0, and at most half of max_current"
  temperatures        | "min_temperature must be below max_temperature"
  topping_voltage     | "topping_voltage must be at least 200 mV below max_voltage"
  maintenance_voltage | "maintenance_voltage must not be above topping_voltage"
  recharge_voltage    | "recharge_voltage must be below the maintenance voltage at max_temperature"
  max_topping_minutes | "max_topping_minutes must be above 0"
  pump_off_voltage    | "pump_off_voltage must be below pump_on_voltage"
  pump_on_voltage     | "pump_on_voltage must be below the maintenance voltage at max_temperature"
}

pub BadSettings is Shown {
  fn text(self) -> Text { @advice }
}

// Fails if the settings contradict each other.
pub fn Settings.validate(self) fails BadSettings {
  lowest_target = @corrected(@maintenance_voltage, @max_temperature)
  if @max_current < 500 { fail :max_current }  // The ratio is too coarse to hold less.
  if not (0 < @tail_current <= @max_current / 2) { fail :tail_current }
  if @min_temperature >= @max_temperature { fail :temperatures }
  if @topping_voltage + voltage_margin > @max_voltage { fail :topping_voltage }
  if @maintenance_voltage > @topping_voltage { fail :maintenance_voltage }
  if @recharge_voltage >= lowest_target { fail :recharge_voltage }
  if @max_topping_minutes == 0 { fail :max_topping_minutes }
  if @pump_off_voltage >= @pump_on_voltage { fail :pump_off_voltage }
  if @pump_on_voltage >= lowest_target { fail :pump_on_voltage }
}

// A charging voltage, corrected for the battery's temperature. A cold battery needs more, but it
// never gets so much that the margin would reach past `max_voltage`.
pub fn Settings.corrected(self, voltage: Millivolts, temperature: Celsius) -> Millivolts {
  wanted = voltage - (temperature - reference_temperature) * @drop_per_degree
  max(min(wanted, @max_voltage - voltage_margin), 0)
}

pub proof fn warmth_never_raises_a_voltage(
  settings: Settings,
  voltage: Millivolts,
  cooler: Celsius,
  warmer: Celsius,
) {
  require cooler <= warmer

  claim settings.corrected(voltage, warmer) <= settings.corrected(voltage, cooler)
}
