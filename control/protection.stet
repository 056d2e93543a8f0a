// Protects a low battery by forbidding the pump, until the battery has had some charge.
//
// The whole package uses these words in the same way:
// - The protection *allows* or *forbids* the pump. The pump is *connected* while its switch is on,
//   which with a plan is for only part of the time that it's allowed.
// - A reading is *healthy* if it shows at least `pump_off_voltage`, and *low* if it shows less. An
//   *unhealthy* one is low, or has failed.

import ./settings { Settings }
import ./units { Millivolts, steps_per_minute, steps_per_second }

// Long enough to ride through the dip when the motor starts.
const forbid_delay = 5 * steps_per_second
const allow_delay = steps_per_minute

pub type Protection {
  pub readonly is_pump_allowed: Bool = true,
  unhealthy_steps: Size = 0,  // The readings that count towards forbidding the pump.
  // Whether any of those was low, or any reading since they forbade it.
  pub readonly has_seen_low: Bool = false,
  recovered_steps: Size = 0,
} where unhealthy_steps < forbid_delay and recovered_steps < allow_delay
  claim if @has_seen_low { @unhealthy_steps > 0 or not @is_pump_allowed }

pub fn Protection.new() -> Protection { Protection {} }

pub spec fn Protection.forbids_or_has_counted(self, steps: Int) -> Bool {
  not @is_pump_allowed or @unhealthy_steps >= steps
}

pub spec fn Protection.allows_or_has_recovered_for(self, steps: Int) -> Bool {
  @is_pump_allowed or @recovered_steps >= steps
}

pub spec fn Protection.has_recovered_for_at_most(self, steps: Int) -> Bool {
  @is_pump_allowed or @recovered_steps <= steps
}

// A battery whose voltage couldn't be read loses its pump too, but it needs no charge to recover.
pub fn Protection.step(edit self, settings: Settings, battery_voltage: Millivolts?) {
  is_healthy = battery_voltage is some(voltage) and voltage >= settings.pump_off_voltage

  // Nearly every step is like this.
  if is_healthy and @is_pump_allowed and @unhealthy_steps == 0 { return }

  is_low = battery_voltage is not none and not is_healthy
  has_seen_low = @has_seen_low or is_low
  if @is_pump_allowed {
    // A healthy reading takes back only one step, or a pulsing pump could run the battery flat.
    unhealthy_steps = if is_healthy { max(@unhealthy_steps - 1, 0) } else { @unhealthy_steps + 1 }
    self = if unhealthy_steps < forbid_delay {
      Protection { unhealthy_steps, has_seen_low: has_seen_low and unhealthy_steps > 0 }
    } else {
      Protection { is_pump_allowed: false, has_seen_low }
    }
  } else {
    needed = if has_seen_low { settings.pump_on_voltage } else { settings.pump_off_voltage }
    has_recovered = battery_voltage is some(voltage) and voltage >= needed
    recovered_steps = if has_recovered { @recovered_steps + 1 } else { 0 }
    self = if recovered_steps < allow_delay {
      Protection { is_pump_allowed: false, has_seen_low, recovered_steps }
    } else {
      Protection { is_pump_allowed: true }
    }
  }
}
