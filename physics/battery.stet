// A 12 V lead-acid battery of 80 Ah.
//
// Its voltage is a resting voltage, plus a drop across its plates, plus a surface charge that
// builds and fades slowly. The fuller it is, the less current that surface charge lets through.

const capacity_amp_seconds = 80.0 * 3600.0
pub const plate_ohms = 0.03
const surface_farads = 200.0

pub type Battery {
  pub readonly charge: F64,  // From 0 for empty to 1 for full.
  pub readonly amps: F64 = 0.0,
  surface_volts: F64 = 0.0,
}

pub fn Battery.new(charge: F64) -> Battery { Battery { charge } }

pub fn Battery.volts(self) -> F64 { @volts_at(@amps) }

pub fn Battery.volts_at(self, amps: F64) -> F64 {
  11.6 + 1.2 * @charge + amps * plate_ohms + @surface_volts
}

// Passes a current into the battery, or out of it if it's negative, for a fraction of a second.
pub fn Battery.pass(edit self, amps: F64, seconds: F64, celsius: F64) {
  stored_amps = @surface_volts / @surface_ohms(celsius)
  @amps = amps
  @surface_volts += (amps - stored_amps) * seconds / surface_farads

  // What a full battery can't store turns to gas.
  @charge = (@charge + stored_amps * seconds / capacity_amp_seconds).clamp(0.0, 1.0)
}

fn Battery.surface_ohms(self, celsius: F64) -> F64 {
  at_25 = if @surface_volts > 0.0 { 0.02 + 0.03 / (1.01 - @charge) } else { 0.02 }
  at_25 * (0.015 * (25.0 - celsius)).exp()
}
