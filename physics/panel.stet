// A 200 W panel of 72 cells, in three sections that each have a bypass diode.
//
// The same current flows through every section. A shaded one either holds that current down or, if
// more is drawn, is bypassed and adds no voltage. So each level of shade makes a peak of power.

// The single-diode model of one section, in volts, amps and ohms.
const full_sun_amps = 5.8
const saturation_amps = 1.4e-8
const thermal_volts = 0.74
const series_ohms = 0.12
const bypass_volts = 0.5

// A share of full sunlight.
pub type Brightness = F64 where 0.0 <= it <= 2.0

// The light on each section.
pub type Light = [Brightness; 3]

pub fn volts_at(light: Light, amps: F64) -> F64 {
  var volts = 0.0
  for brightness in light { volts += section_volts(brightness, amps) }
  volts
}

// The inverse of `volts_at`, by bisection, for a load that adds `ohms` volts for each amp. It's 0
// at or above the open-circuit voltage.
pub fn amps_at(light: Light, volts: F64, ohms: F64 = 0.0) -> F64 {
  var low = 0.0, high = full_sun_amps * max(light[0], max(light[1], light[2]))
  for _ in 0..14 {
    middle = (low + high) / 2.0
    if volts_at(light, middle) > volts + middle * ohms { low = middle } else { high = middle }
  }

  low
}

fn section_volts(brightness: Brightness, amps: F64) -> F64 {
  spare_amps = brightness * full_sun_amps - amps
  if spare_amps < 0.0 { return -bypass_volts }
  max(thermal_volts * (spare_amps / saturation_amps + 1.0).ln() - amps * series_ohms, -bypass_volts)
}
