// A solar charge controller for one panel, one battery and a pump.
//
// Call `Controller.step` ten times a second with what the sensors show, and apply what it returns.

pub module

// A panic would leave the converter running at its last ratio, with nothing watching the battery.
must not panic

import ./control/daylight { Daylight }
import ./control/limits
import ./control/pump { PumpSwitch }
import ./control/settings
import ./control/stages { Charge }
import ./control/tracker { Tracker }
import ./control/units

pub const steps_per_second = units.steps_per_second
pub const ratio_scale = units.ratio_scale

pub type Millivolts = units.Millivolts
pub type Milliamps = units.Milliamps
pub type SignedMilliamps = units.SignedMilliamps
pub type Celsius = units.Celsius
pub type Microwatts = units.Microwatts
pub type Ratio = units.Ratio
pub type Reading = units.Reading
pub type Settings = settings.Settings
pub type BadSettings = settings.BadSettings
pub type Stage = stages.Stage

// What the hardware should do until the next step.
pub data Drive { ratio: Ratio, is_pump_connected: Bool }

pub type Controller {
  pub readonly settings: Settings,
  charge: Charge = Charge.new(),
  daylight: Daylight = Daylight.new(),
  tracker: Tracker = Tracker.new(),
  pump: PumpSwitch = PumpSwitch.new(),
}
  claim @settings.max_voltage >= settings.voltage_margin

pub fn Controller.new(battery: Settings) -> Controller fails BadSettings {
  battery.validate()
  Controller { settings: battery }
}

pub fn Controller.stage(self) -> Stage { @charge.stage }

// What the latest step returned.
pub fn Controller.drive(self) -> Drive {
  Drive { ratio: @tracker.ratio, is_pump_connected: @pump.is_connected }
}

// Takes one control step. `sensed` is none if the sensors couldn't be read.
pub fn Controller.step(edit self, sensed: Reading?) -> Drive {
  claim never allocates
  claim terminates
  claim result == @drive() and @settings == old @settings

  // The converter runs only in the light, with the battery known to be within its limits.
  claim result.ratio == 0 or (sensed is some(reading) and may_run(@settings, @stage(), reading))

  // Short of those limits, it's already backing off.
  claim if sensed is some(reading) and is_over_target(@settings, @stage(), reading) {
    result.ratio == 0 or result.ratio < (old self).drive().ratio
  }

  // A charge finishes only from topping, and only while the panel is holding the voltage up.
  claim if @stage() == :maintenance and (old self).stage() != :maintenance {
    (old self).stage() == :topping and sensed is some(reading) and is_topping_up(@settings, reading)
  }

  // None of that is met by staying off: with light and room in the battery, the converter starts.
  claim if sensed is some(reading)
      and (old self).is_ready_to_start(reading)
      and may_run(@settings, @stage(), reading)
      and not is_over_target(@settings, @stage(), reading) {
    result.ratio > 0
  }

  @pump.step(@settings, sensed?.battery_voltage)
  if sensed is some(reading) {
    @charge.step(@settings, reading)
    @steer(reading)
  } else {
    @charge.interrupt()
    @tracker.stop()
  }

  @drive()
}

fn Controller.steer(edit self, reading: Reading) {
  if not @daylight.step(reading, @tracker.ratio > 0) {
    @tracker.stop()
    return
  }

  target = @charge.target_voltage(@settings, reading.battery_temperature)
  _ = @tracker.step(limits.judge(@settings, target, reading), reading)
}

// The claims' terms. They repeat the code's numbers, so that one slip can't change both.

spec fn target_voltage(battery: Settings, stage: Stage, reading: Reading) -> Int {
  at_25 = if stage == :maintenance { battery.maintenance_voltage } else { battery.topping_voltage }
  corrected = at_25 + (25 - reading.battery_temperature) * battery.drop_per_degree
  max(0, min(corrected, battery.max_voltage - 200))
}

spec fn may_run(battery: Settings, stage: Stage, reading: Reading) -> Bool {
  reading.panel_voltage > reading.battery_voltage
    and reading.battery_voltage <= battery.max_voltage
    and reading.battery_voltage <= target_voltage(battery, stage, reading) + 200
    and reading.battery_current <= battery.max_current
    and battery.min_temperature <= reading.battery_temperature <= battery.max_temperature
}

spec fn is_over_target(battery: Settings, stage: Stage, reading: Reading) -> Bool {
  reading.battery_voltage > target_voltage(battery, stage, reading)
    or reading.battery_current > (battery.max_current * 31).ceil_div(32)
}

spec fn is_topping_up(battery: Settings, reading: Reading) -> Bool {
  reading.panel_current >= 10
    and reading.battery_voltage >= target_voltage(battery, :topping, reading) - 50
}

spec fn Controller.is_ready_to_start(self, reading: Reading) -> Bool {
  @tracker.ratio == 0
    and not @daylight.is_resting()
    and reading.panel_voltage > reading.battery_voltage + 2_000
}
