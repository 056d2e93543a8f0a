// What readings show of the panel's curve of current against voltage, beyond the sensors' error.

import ./units { Microwatts, Milliamps, Millivolts }

// How far out a reading may be, in millivolts or milliamps.
const max_error = 8

// One reading of the panel.
pub data Sample { voltage: Millivolts, current: Milliamps }

pub fn Sample.power(self) -> Microwatts { @voltage * @current }

// Whether the least power that this could stand for is over the most that `other` could.
pub fn Sample.surely_beats(self, other: Sample) -> Bool {
  least = max(@voltage - max_error, 0) * max(@current - max_error, 0)
  least > (other.voltage + max_error) * (other.current + max_error)
}
