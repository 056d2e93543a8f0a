// The pump's switch, and the surge of current that may follow switching it on.

import ./units { steps_per_second }

// A motor's starting surge may last two seconds, and the readings may lag it by a step.
const surge_length = 2 * steps_per_second + 1

pub type Pump {
  pub readonly is_connected: Bool = false,
  pub readonly surge_left: Size = 0,  // The readings that may still show a surge.
}

// A pump that's connected from the start has only just been switched on, so it may surge too.
pub fn Pump.new(is_connected: Bool) -> Pump {
  var pump = Pump {}
  pump.step(is_connected)
  pump
}

// Whether the next reading may show a surge.
pub fn Pump.may_surge(self) -> Bool { @surge_left > 0 }

// Sets the switch until the next step.
pub fn Pump.step(edit self, is_connected: Bool) {
  is_starting = is_connected and not @is_connected
  @surge_left = if is_starting { surge_length } else { max(@surge_left - 1, 0) }
  @is_connected = is_connected
}
