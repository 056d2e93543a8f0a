// The limits and the light that the tests in this folder share.

import math { pi }
import random { Rng }
import ../physics/panel
import ../simulation { Brightness, Light }
import ../solar { Milliamps }

pub const no_shade = "No sweep found the panel on a false peak."

pub type MaxCurrent = Int where 500 <= it <= 20_000

// The controller aims 3% or 128 mA under the limit. A small limit costs a larger share of the
// harvest, since that margin is more of it, and its sweeps are slower.
pub table Charger | max_current: Milliamps | aimed_amps: F64 | least_share: F64 {
  half_amp        | 500                    | 0.372           | 0.58
  one_amp         | 1_000                  | 0.872           | 0.73
  three_amps      | 3_000                  | 2.872           | 0.86
  ten_amps        | 10_000                 | 9.688           | 0.94
}

// The panel's highest peak above 15 V, by trying every tenth of a volt.
pub fn best_watts(light: Light) -> F64 {
  var best = 0.0
  for tenths in 150..500 {
    volts = F64(tenths) / 10.0
    best = max(best, volts * panel.amps_at(light, volts))
  }

  best
}

// Two sections get the `open` light. Half the time the third does too, or else it gets any less.
pub fn draw_third_section(edit rng: Rng, open: Brightness) -> Light {
  [open, open, open * min(2.0 * rng.float(), 1.0)]
}

// `noon` is the light when the sun is highest, and `second` counts from midnight.
pub fn june_light(noon: Brightness, second: Int) -> Brightness {
  hour = F64(second) / 3_600.0
  height = if 4.75 < hour < 21.25 { (pi * (hour - 4.75) / 16.5).sin() } else { 0.0 }
  noon * height * height
}
