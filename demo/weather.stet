// A June day on an English allotment, with an apple tree to the east of the shed.

import math { pi, tau }
import ../simulation { Light }
import ../solar { Celsius }

const steps_per_hour = 3_600 * solar.steps_per_second
pub const steps_per_day = 24 * steps_per_hour

const sunrise = 4.75
const sunset = 21.25

// `sun` and `cloud` are the light in the open and under a cloud, and `warmth` is the day's mean.
pub table Weather | description: Str       | sun: F64 | cloud: F64 | warmth: F64 {
  overcast        | "Overcast"             | 0.15     | 0.08       | 12.0
  showery         | "Sunshine and showers" | 1.0      | 0.12       | 16.0
  clear           | "Clear and hot"        | 1.0      | 1.0        | 24.0
}

// The hours since midnight at one of a day's steps.
pub fn hour_at(step: Int) -> F64 { F64(step) / F64(steps_per_hour) }

pub fn Weather.light(self, hour: F64) -> Light {
  if not (sunrise < hour < sunset) { return [0.0; 3] }
  height = (pi * (hour - sunrise) / (sunset - sunrise)).sin()

  // Two waves that are out of step make clouds of uneven length, with edges of a few seconds.
  cover = (20.0 * ((hour * 17.0).sin() + (hour * 7.3).sin() - 0.3)).clamp(0.0, 1.0)
  open = height * height * (@sun + (@cloud - @sun) * cover)

  // Under thick cloud, the tree casts no shadow.
  shaded = min(open, 0.15 * height * height)
  [open, if hour < 7.0 { shaded } else { open }, if hour < 11.5 { shaded } else { open }]
}

pub fn Weather.temperature(self, hour: F64) -> Celsius {
  degrees = @warmth + 6.0 * (tau * (hour - 15.0) / 24.0).cos()
  degrees.round().to_int() else panic("the hour isn't finite")
}
