// Values that the tests share.

import ./plan { Watering }
import ./settings { Settings }
import ./units { Milliamps, Millivolts, Reading, SignedMilliamps }

pub const usual = Settings { max_current: 10_000, tail_current: 1_500 }

// Settings with another current limit. The usual tail current is too large for a small one.
pub fn limited(max_current: Milliamps, tail_current: Milliamps = 100) -> Settings {
  Settings { max_current, tail_current }
}

// A reading on a bright day at 25 °C.
pub fn sunny(battery_voltage: Millivolts, battery_current: SignedMilliamps) -> Reading {
  Reading {
    panel_voltage: 40_000,
    panel_current: 2_000,
    battery_voltage,
    battery_current,
    battery_temperature: 25,
  }
}

// A reading at night, at 25 °C.
pub fn at_night(battery_voltage: Millivolts, battery_current: SignedMilliamps) -> Reading {
  Reading { ..sunny(battery_voltage, battery_current), panel_voltage: 0, panel_current: 0 }
}

pub fn watering(hour: Int, minute: Int, minutes: Int) -> Watering {
  Watering { start: hour * 60 + minute, minutes }
}
