// Disconnects the pump from a low battery, until the battery has had some charge.

import ./settings { Settings }
import ./units { Millivolts, steps_per_minute, steps_per_second }

// Long enough to ride through the dip when the motor starts.
const disconnect_delay = 5 * steps_per_second
const reconnect_delay = steps_per_minute

pub type PumpSwitch {
  pub readonly is_connected: Bool = true,
  low_steps: Size = 0,
  // Whether any of those readings, or any since they disconnected it, was low and not just failed.
  pub readonly has_seen_low: Bool = false,
  recovered_steps: Size = 0,
} where low_steps < disconnect_delay and recovered_steps < reconnect_delay
  claim if @has_seen_low { @low_steps > 0 or not @is_connected }

pub fn PumpSwitch.new() -> PumpSwitch { PumpSwitch {} }

pub spec fn PumpSwitch.is_off_or_low_for(self, steps: Int) -> Bool {
  not @is_connected or @low_steps >= steps
}

pub spec fn PumpSwitch.is_on_or_recovered_for(self, steps: Int) -> Bool {
  @is_connected or @recovered_steps >= steps
}

pub spec fn PumpSwitch.has_recovered_for_at_most(self, steps: Int) -> Bool {
  @is_connected or @recovered_steps <= steps
}

// A battery whose voltage couldn't be read counts as low, but it needs no charge to recover.
pub fn PumpSwitch.step(edit self, settings: Settings, battery_voltage: Millivolts?) {
  is_healthy = battery_voltage is some(voltage) and voltage >= settings.pump_off_voltage
  if is_healthy and @is_connected and @low_steps == 0 { return }  // Nearly every step is like this.

  has_seen_low = @has_seen_low or (battery_voltage is not none and not is_healthy)
  if @is_connected {
    // A good reading takes back only one low one, or a pulsing pump could run the battery flat.
    low_steps = if is_healthy { max(@low_steps - 1, 0) } else { @low_steps + 1 }
    self = if low_steps < disconnect_delay {
      PumpSwitch { low_steps, has_seen_low: has_seen_low and low_steps > 0 }
    } else {
      PumpSwitch { is_connected: false, has_seen_low }
    }
  } else {
    needed = if has_seen_low { settings.pump_on_voltage } else { settings.pump_off_voltage }
    has_recovered = battery_voltage is some(voltage) and voltage >= needed
    recovered_steps = if has_recovered { @recovered_steps + 1 } else { 0 }
    self = if recovered_steps < reconnect_delay {
      PumpSwitch { is_connected: false, has_seen_low, recovered_steps }
    } else {
      PumpSwitch { is_connected: true }
    }
  }
}
