// The whole numbers that the controller works in, and what its sensors tell it.

// Every delay and energy total is counted in steps, so the caller has to keep to this rate.
pub const steps_per_second = 10
pub const steps_per_minute = 60 * steps_per_second
pub const steps_per_hour = 60 * steps_per_minute

// Only a stopped clock gives a day this long. Closing it keeps the totals from overflowing.
pub const max_day_steps = 48 * steps_per_hour

pub const minutes_per_day = 24 * 60
pub type MinuteOfDay = Int where 0 <= it < minutes_per_day

// These ranges are far beyond any one panel, and show that no product of readings overflows.
pub type Millivolts = Int where 0 <= it <= 250_000
pub type Milliamps = Int where 0 <= it <= 250_000
pub type SignedMilliamps = Int where -250_000 <= it <= 250_000
pub type Celsius = Int where -273 <= it <= 1_000

pub const max_power = 250_000 * 250_000
pub type Microwatts = Int where 0 <= it <= max_power

// The converter's switch is closed for `ratio / ratio_scale` of each cycle, and 0 is off. It has to
// open for part of every cycle to recharge its gate driver, so the ratio stops at 95%.
pub const ratio_scale = 10_000
pub const max_ratio = 9_500
pub type Ratio = Int where 0 <= it <= max_ratio

pub data Reading {
  panel_voltage: Millivolts,
  panel_current: Milliamps,  // Current that flows back into the panel is given as 0.
  battery_voltage: Millivolts,
  // What goes into the battery, after the pump has had its share.
  battery_current: SignedMilliamps,
  battery_temperature: Celsius,
}

// How far out a reading may be, in millivolts or milliamps.
pub const max_error = 8

// Less current than this can't be told from a sensor's noise.
const min_current = 10

pub fn Reading.has_panel_current(self) -> Bool { @panel_current >= min_current }

pub fn Reading.has_charging_current(self) -> Bool { @battery_current >= min_current }

pub fn Reading.panel_power(self) -> Microwatts { @panel_voltage * @panel_current }
