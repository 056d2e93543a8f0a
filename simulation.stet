// A simulated shed to run the controller in: a 200 W panel, a step-down converter, an 80 Ah battery
// and a pump.

pub module

must not panic

import random { Rng }
import ./physics/battery { Battery, plate_ohms }
import ./physics/panel
import ./solar {
  Board, Celsius, Controller, Milliamps, Millivolts, Ratio, Reading, SignedMilliamps, Time,
}

const converter_efficiency = 0.96
const pump_amps = 4.0
const steps_per_minute = 60 * solar.steps_per_second
const steps_per_day = 24 * 60 * steps_per_minute

type StepOfDay = Int where 0 <= it < steps_per_day

pub type Brightness = panel.Brightness
pub type Light = panel.Light
pub type Percent = Int where 0 <= it <= 100

// What the pump draws for some steps each time it starts, in place of its usual 4 A. If `fades`,
// the current falls evenly to that.
pub data Surge { amps: F64, steps: Size, fades: Bool = false }

// Set the public fields between steps, to make the weather and do the watering. The pump runs while
// `is_watering` and its switch are both on, so leave that true for a controller that has a plan.
pub type Shed {
  pub light: Light = [0.0; 3],
  pub battery_temperature: Celsius = 25,
  pub is_watering: Bool = false,
  pub pump_surge: Surge? = none,
  pub sensor_noise: u8 = 0,  // Each reading is out by up to this many millivolts or milliamps.
  battery: Battery,
  ratio: Ratio = 0,
  is_pump_connected: Bool = true,
  surged_steps: Size = 0,  // Since the pump last started.
  panel_volts: F64 = 0.0,
  panel_amps: F64 = 0.0,
  day: Int = 1,
  step_of_day: StepOfDay = 0,
  noise: Rng = random.new(1),
}

// A shed at midnight, at the start of day 1.
pub fn Shed.new(battery_percent: Percent) -> Shed {
  Shed { battery: Battery(F64(battery_percent) / 100.0) }
}

// These are the true values, without the sensors' noise.
pub fn Shed.battery_percent(self) -> F64 { @battery.charge * 100.0 }
pub fn Shed.battery_volts(self) -> F64 { @battery.volts() }
pub fn Shed.battery_amps(self) -> F64 { @battery.amps }

// Lets a tenth of a second pass, and then gives the controller a tick.
pub fn Shed.step(edit self, edit controller: Controller) {
  // A new shed's switch is on, but a controller with a plan has it off even before its first tick.
  if not controller.drive().is_pump_connected { @is_pump_connected = false }
  @advance()
  with Board = edit self { controller.tick() }
}

fn Shed.advance(edit self) {
  @step_of_day = (@step_of_day + 1) % steps_per_day
  if @step_of_day == 0 { @day = @day +% 1 }  // A day's number only has to change at midnight.

  used = @run_pump()
  var supplied = 0.0
  @panel_volts = panel.volts_at(@light, 0.0)
  @panel_amps = 0.0
  if @ratio > 0 {
    // The drop across the battery's plates follows the current at once, so the two are solved
    // together. Taking it from the step before would make the current ring in bright sun.
    gain = F64(solar.ratio_scale) / F64(@ratio)
    volts = gain * @battery.volts_at(-used)
    ohms = gain * gain * converter_efficiency * plate_ohms

    // A diode stops current flowing back into a panel that can't reach this voltage.
    if volts < @panel_volts {
      @panel_amps = panel.amps_at(@light, volts, ohms)
      @panel_volts = volts + @panel_amps * ohms
      supplied = @panel_amps * gain * converter_efficiency
    }
  }

  @battery.pass(supplied - used, 1.0 / F64(solar.steps_per_second), F64(@battery_temperature))
}

// Returns the amps that the pump draws in this step.
fn Shed.run_pump(edit self) -> F64 {
  if not (@is_watering and @is_pump_connected) {
    @surged_steps = 0
    return 0.0
  }

  surge = @pump_surge else return pump_amps
  if @surged_steps >= surge.steps { return pump_amps }
  faded = if surge.fades { F64(@surged_steps) / F64(surge.steps) } else { 0.0 }
  @surged_steps += 1
  surge.amps + (pump_amps - surge.amps) * faded
}

pub Shed is Board {
  fn time(self) -> Time { Time { day: @day, minute: @step_of_day / steps_per_minute } }

  fn sense(edit self) -> Reading? {
    Reading {
      panel_voltage: try Millivolts.of(max(try @measure(@panel_volts), 0)),
      panel_current: try Milliamps.of(max(try @measure(@panel_amps), 0)),
      battery_voltage: try Millivolts.of(try @measure(@battery.volts())),
      battery_current: try SignedMilliamps.of(try @measure(@battery.amps)),
      battery_temperature: @battery_temperature,
    }
  }

  fn set_ratio(edit self, ratio: Ratio) { @ratio = ratio }
  fn set_pump(edit self, is_connected: Bool) { @is_pump_connected = is_connected }
}

// A value in thousandths, with noise.
fn Shed.measure(edit self, value: F64) -> Int? {
  error = (2.0 * @noise.float() - 1.0) * F64(@sensor_noise)
  (value * 1000.0 + error).round().to_int()
}
