// Decides whether there's enough light to run the converter.
//
// The panel's voltage isn't enough to go by. At twilight it's high with no current behind it, and
// some converters hold it up from the battery for as long as they run. So a converter that gets no
// current is rested, which also lets the panel show its real voltage.

import ./units { Reading, steps_per_minute, steps_per_second }

// How far the idle panel has to be above the battery, in millivolts.
const wake_margin = 2_000
const give_up_delay = 10 * steps_per_second
const rest_length = steps_per_minute

pub type Daylight { fruitless_steps: Size = 0, rest_left: Size = 0 }
  where fruitless_steps < give_up_delay and rest_left < rest_length

pub fn Daylight.new() -> Daylight { Daylight {} }

pub spec fn Daylight.is_resting(self) -> Bool { @rest_left > 0 }

pub spec fn Daylight.is_rested_within(self, steps: Int) -> Bool { @rest_left <= steps }

pub spec fn Daylight.is_fruitless_for(self, steps: Int) -> Bool { @fruitless_steps >= steps }

// Returns whether the converter may run. `is_running` is whether it was on for this reading.
pub fn Daylight.step(edit self, reading: Reading, is_running: Bool) -> Bool {
  if not is_running or reading.has_panel_current() {
    @fruitless_steps = 0
  } else if @fruitless_steps + 1 < give_up_delay {
    @fruitless_steps += 1
  } else {
    @rest_left = rest_length
  }

  if @rest_left > 0 {
    @rest_left -= 1
    return false
  }

  margin = if is_running { 0 } else { wake_margin }
  reading.panel_voltage > reading.battery_voltage + margin
}
