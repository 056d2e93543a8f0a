// Disconnects the pump from a low battery, until the battery has had some charge.

import ./settings { Settings }
import ./units { Millivolts, steps_per_minute, steps_per_second }

// Long enough to ride through the dip when the motor starts.
const disconnect_delay = 5 * steps_per_second
const reconnect_delay = steps_per_minute

pub type PumpSwitch {
  pub readonly is_connected: Bool = true,
  low_steps: Size = 0,
  recovered_steps: Size = 0,
} where low_steps < disconnect_delay and recovered_steps < reconnect_delay

pub fn PumpSwitch.new() -> PumpSwitch { PumpSwitch {} }

pub spec fn PumpSwitch.is_off_or_low_for(self, steps: Int) -> Bool {
  not @is_connected or @low_steps >= steps
}

pub spec fn PumpSwitch.is_on_or_recovered_for(self, steps: Int) -> Bool {
  @is_connected or @recovered_steps >= steps
}

pub spec fn PumpSwitch.has_recovered_for_at_most(self, steps: Int) -> Bool {
  @is_connected or @recovered_steps <= steps
}

// A battery whose voltage couldn't be read counts as low.
pub fn PumpSwitch.step(edit self, settings: Settings, battery_voltage: Millivolts?) {
  if @is_connected {
    is_healthy = battery_voltage is some(voltage) and voltage >= settings.pump_off_voltage

    // A good reading takes back only one low one, or a pulsing pump could run the battery flat.
    low_steps = if is_healthy { max(@low_steps - 1, 0) } else { @low_steps + 1 }
    self = if low_steps < disconnect_delay {
      PumpSwitch { low_steps }
    } else {
      PumpSwitch { is_connected: false }
    }
  } else {
    has_recovered = battery_voltage is some(voltage) and voltage >= settings.pump_on_voltage
    recovered_steps = if has_recovered { @recovered_steps + 1 } else { 0 }
    self = if recovered_steps < reconnect_delay {
      PumpSwitch { is_connected: false, recovered_steps }
    } else {
      PumpSwitch { is_connected: true }
    }
  }
}
