// A solar charge controller for one panel, one battery and a pump.
//
// Provide a `Board`, and call `Controller.tick` ten times a second. To do the input and output
// yourself, call `Controller.step` instead.

pub module

// A panic would leave the converter running at its last ratio, with nothing watching the battery.
must not panic

import ./control/daylight { Daylight }
import ./control/limits
import ./control/plan { Plan }
import ./control/protection { Protection }
import ./control/pump { Pump }
import ./control/scheduler { Conditions, Scheduler }
import ./control/settings
import ./control/stages { Charge }
import ./control/tracker { Tracker }
import ./control/units
import ./harvest/meter { Entry, Meter }
import ./harvest/report

pub const steps_per_second = units.steps_per_second
pub const ratio_scale = units.ratio_scale

pub type Millivolts = units.Millivolts
pub type Milliamps = units.Milliamps
pub type SignedMilliamps = units.SignedMilliamps
pub type Celsius = units.Celsius
pub type Microwatts = units.Microwatts
pub type Ratio = units.Ratio
pub type Reading = units.Reading
pub type Settings = settings.Settings
pub type BadSettings = settings.BadSettings
pub type Watering = plan.Watering
pub type BadPlan = plan.BadPlan
pub type BadRainDelay = scheduler.BadRainDelay
pub type WateringSteps = scheduler.WateringSteps
pub type Stage = stages.Stage
pub type MilliwattHours = meter.MilliwattHours
pub type MinuteOfDay = units.MinuteOfDay
pub type Time = meter.Time
pub type Activity = meter.Activity
pub type Day = meter.Day

// The hardware that the controller drives.
pub port Board {
  time() -> Time
  sense() -> Reading?  // None if a sensor failed, or gave a number that's out of range.
  set_ratio(ratio: Ratio)
  set_pump(is_connected: Bool)
}

// What the hardware should do until the next step.
pub data Drive { ratio: Ratio, is_pump_connected: Bool }

pub type Controller {
  pub readonly settings: Settings,
  internal readonly charge: Charge = Charge.new(),
  internal readonly daylight: Daylight = Daylight.new(),
  internal readonly tracker: Tracker = Tracker.new(),
  internal readonly protection: Protection = Protection.new(),
  internal readonly scheduler: Scheduler? = none,
  internal readonly pump: Pump,
  meter: Meter = Meter.new(),
}
  claim @settings.max_current >= 500
  claim @settings.max_voltage >= settings.voltage_margin
  claim @settings.pump_off_voltage < @settings.pump_on_voltage
  claim @settings.max_topping_minutes > 0
  claim @tracker.ratio == 0 or not @daylight.is_resting()
  claim @meter.today.watering_steps == @scheduler?.today
  claim if @scheduler is some(schedule) {
    schedule.is_watering() == @pump.is_connected and schedule.steps_counted() <= @meter.today.steps
  }
  // Only a rain delay gives up more than the day has missed.
  claim if @meter.today.watering_steps is some(steps) and @meter.today.rain_delay_steps == 0 {
    steps.on_time + steps.given_up <= steps.planned
  }

// A controller that leaves the pump's switch on, unless the battery is low.
pub fn Controller.new(battery: Settings) -> Controller fails BadSettings {
  claim if succeeds {
    result.scheduler is none and result.drive().is_pump_connected
  }

  claim if succeeds { 20 < result.pump.surge_left <= 30 }

  battery.validate()
  Controller { settings: battery, pump: Pump(is_connected: true) }
}

// A controller that switches the pump on only to water. It takes one to four, in any order.
pub fn Controller.with_plan(battery: Settings, waterings: [Watering]) -> Controller
    fails BadSettings | BadPlan {
  claim if succeeds { result.today().watering_steps == WateringSteps {} }
  claim if succeeds {
    not result.drive().is_pump_connected and result.scheduler?.spare_steps == 0
  }

  battery.validate()
  schedule = Scheduler(Plan(waterings))
  var record = Meter.new()
  record.record_watering(schedule.today)
  Controller {
    settings: battery,
    scheduler: schedule,
    pump: Pump(is_connected: false),
    meter: record,
  }
}

// Puts off watering for 0 to 72 hours from the next step, in place of any earlier delay.
pub fn Controller.delay_for_rain(edit self, hours: Int) fails BadRainDelay {
  claim succeeds == (old @scheduler is not none and 0 <= hours <= 72)
  claim if fails { identical(self, old self) }

  // It sets the time that's left and nothing else, so of several calls only the last counts.
  claim if succeeds and old @scheduler is some(before) {
    identical(self, Controller { ..old self, scheduler: @scheduler })
      and @scheduler is some(after)
      and scheduler.is_delayed_by(before, after, hours * 36_000)
  }

  edit schedule = @scheduler else fail :no_plan
  schedule.delay_for_rain(hours)
}

pub fn Controller.stage(self) -> Stage { @charge.stage }

// What the latest step returned.
pub fn Controller.drive(self) -> Drive {
  Drive { ratio: @tracker.ratio, is_pump_connected: @pump.is_connected }
}

// The record of the day so far.
pub fn Controller.today(self) -> read Day { @meter.today }

// Returns the latest day to have ended, once. A day that isn't taken is replaced by the next.
pub fn Controller.take_finished_day(edit self) -> Day? {
  // It changes nothing else, so the rules about runs of steps hold whenever it's called.
  claim result == old @meter.finished and @meter.finished is none
  claim @meter.today == old @meter.today and @meter.fraction == old @meter.fraction
  claim identical(self, Controller { ..old self, meter: @meter })

  @meter.take_finished()
}

// A page of text that explains a day's harvest, or the day so far.
pub fn daily_report(day: Day) -> Text { report.of(day) }

// Reads the board, takes one control step, and sets the board's outputs.
pub fn Controller.tick(edit self) uses Board {
  claim Board.sense.calls.size == 1
  claim Controller.step.calls.size == 1
  claim before Controller.step(_, time, sensed) {
    last Board.time returned shown
      and shown == time
      and last Board.sense returned seen
      and seen == sensed
  }

  claim Board.set_ratio.calls.map(call => call.args.ratio) == [@drive().ratio]
  claim Board.set_pump.calls.map(call => call.args.is_connected) == [@drive().is_pump_connected]
  claim @drive().ratio == 0
    or (last Board.sense returned some(reading) and may_run(@settings, @stage(), reading))

  drive = @step(Board.time(), Board.sense())
  Board.set_ratio(drive.ratio)
  Board.set_pump(drive.is_pump_connected)
}

// Takes one control step. `sensed` is none if the sensors couldn't be read.
pub fn Controller.step(edit self, time: Time, sensed: Reading?) -> Drive {
  claim never panics
  claim never allocates
  claim terminates
  claim result == @drive() and @settings == old @settings

  // The converter runs only in the light, with the battery known to be within its limits.
  claim result.ratio == 0 or (sensed is some(reading) and may_run(@settings, @stage(), reading))

  // Short of those limits, it's already backing off.
  claim if sensed is some(reading) and is_over_target(@settings, @stage(), reading) {
    result.ratio == 0 or result.ratio < (old self).drive().ratio
  }

  // No plan overrides the battery's protection. Without a plan, nothing else switches the pump off.
  claim if result.is_pump_connected { @protection.is_pump_allowed }
  claim if old @scheduler is none {
    @scheduler is none and result.is_pump_connected == @protection.is_pump_allowed
  }

  // Switching the pump off never leaves the converter sending the pump's share to the battery.
  claim if (old self).drive().is_pump_connected and not result.is_pump_connected {
    (old self).drive().ratio == 0 or result.ratio == 0
  }

  // Switching the pump on, and nothing else, allows for a surge in the next two to three seconds.
  claim if result.is_pump_connected and not (old self).drive().is_pump_connected {
    20 <= @pump.surge_left <= 30
  } else {
    @pump.surge_left == max(old @pump.surge_left - 1, 0)
  }

  // In that time, the converter runs on only if the battery could take all of its power.
  claim if old @pump.surge_left > 0 and (old self).drive().ratio > 0 and result.ratio > 0 {
    sensed is some(reading) and not needs_pump(@settings, reading)
  }

  // Topping begins only when the panel brings the battery up to its voltage.
  claim if @stage() == :topping and (old self).stage() != :topping {
    (old self).drive().ratio > 0 and sensed is some(reading) and is_topping_up(@settings, reading)
  }

  // A charge finishes only from topping, and only at that voltage with some current flowing.
  claim if @stage() == :maintenance and (old self).stage() != :maintenance {
    (old self).stage() == :topping
      and (old self).drive().ratio > 0
      and sensed is some(reading)
      and may_finish(@settings, reading)
  }

  // None of that is met by staying off: with light and room in the battery, the converter starts.
  claim if sensed is some(reading)
      and (old self).is_ready_to_start(reading)
      and may_run(@settings, @stage(), reading)
      and not is_over_target(@settings, @stage(), reading) {
    result.ratio > 0
  }

  // With those and some current, a sweep goes on, unless the pump's start or stop ends it.
  claim if sensed is some(reading)
      and (old self).is_mid_sweep()
      and reading.panel_current >= 10
      and may_run(@settings, @stage(), reading)
      and not is_over_target(@settings, @stage(), reading) {
    @tracker.is_sweeping()
      or (old @pump.surge_left > 0 and needs_pump(@settings, reading))
      or ((old self).drive().is_pump_connected and not result.is_pump_connected)
  }

  // All that the running converter draws from the panel is recorded, in the hour that the clock
  // shows.
  claim meter.is_recorded(old @meter, @meter, time, drawn_power((old self).drive(), sensed))

  before = @drive()
  @protection.step(@settings, sensed?.battery_voltage)
  entry = @charge_battery(sensed)
  @meter.record(time, entry)
  if edit @scheduler is some(schedule) {
    conditions = watering_conditions(@settings, @charge, @protection.is_pump_allowed, sensed)
    run_plan(edit schedule, edit @meter, time.minute, conditions)
    @pump.step(schedule.is_watering())
  } else {
    @pump.step(@protection.is_pump_allowed)
  }

  @stop_converter_with_pump(before)
  @drive()
}

// Chooses the stage and the ratio, and returns what happened for the day's record.
fn Controller.charge_battery(edit self, sensed: Reading?) -> Entry {
  is_pump_allowed = @protection.is_pump_allowed
  var entry = Entry { power: 0, activity: :no_reading, is_pump_allowed }
  if sensed is some(reading) {
    @follow_reading(reading, edit entry)
  } else {
    @charge.interrupt()
    @daylight.interrupt()
    @tracker.stop()
  }

  entry.stage = @charge.stage
  entry
}

// The charging for a step whose sensors answered. It notes what happened in `entry`.
fn Controller.follow_reading(edit self, reading: Reading, edit entry: Entry) {
  was_running = @tracker.ratio > 0
  if was_running { entry.power = reading.panel_power() }

  @charge.step(@settings, reading, was_running)
  if not @daylight.step(reading, was_running, @tracker.is_sweeping()) {
    @tracker.stop()

    // A small full battery can take so little that the converter is rested in full sun.
    is_sun_spare = shows_spare_sun(@settings, @charge, reading)
    entry.activity = if is_sun_spare { :voltage_limit } else { :dark }
    return
  }

  target = @charge.target_voltage(@settings, reading.battery_temperature)
  var verdict = limits.judge(@settings, target, reading)
  if @pump.may_surge() { verdict = verdict.in_surge(@settings, reading, entry.power) }

  // Proving this product here keeps it out of the proof of the whole step.
  prove if @pump.may_surge() and was_running and needs_pump(@settings, reading) { verdict == :stop }

  entry.left_false_peak = @tracker.step(verdict, reading)
  is_held_back = verdict is not :seek(_) or @tracker.has_eased_lately()
  entry.activity = activity_at(limits.reached(@settings, target, reading), is_held_back)
}

// Whether the panel is lit, and the battery is already at its stage's voltage.
fn shows_spare_sun(battery: Settings, charge: Charge, reading: Reading) -> Bool {
  daylight.looks_lit(reading) and charge.is_held(battery, reading)
}

fn watering_conditions(
  battery: Settings,
  charge: Charge,
  is_pump_allowed: Bool,
  sensed: Reading?,
) -> Conditions {
  is_sun_spare = sensed is some(reading) and shows_spare_sun(battery, charge, reading)
  Conditions { is_pump_allowed, is_sun_spare, battery_current: sensed?.battery_current }
}

// Takes the plan's step. It follows `Meter.record`, which decides when a day begins, and adds the
// watering to that day. Controller's claims may not hold in between, so it can't be a method.
// It's inline so that the proofs know what `step` knows.
inline fn run_plan(
  edit schedule: Scheduler,
  edit record: Meter,
  minute: MinuteOfDay,
  conditions: Conditions,
) {
  if record.is_new_day() { schedule.begin_day() }
  if schedule.is_rain_delayed() { record.record_rain_delay(minute) }
  schedule.step(minute, conditions)
  record.record_watering(schedule.today)
}

// Stops a converter that was feeding a pump which has now been switched off. The pump's share could
// be too much for the battery, so the converter starts again from nothing.
fn Controller.stop_converter_with_pump(edit self, before: Drive) {
  was_feeding_pump = before.ratio > 0 and before.is_pump_connected
  if was_feeding_pump and not @pump.is_connected { @tracker.stop() }
}

// Half of a small current limit counts as near it, and may be all that the panel has.
table activity_at(limit: limits.Limit?, is_held_back: Bool) -> Activity {
  none               | _     => :tracking
  some(:current)     | false => :tracking
  some(:current)     | true  => :current_limit
  some(:voltage)     | _     => :voltage_limit
  some(:temperature) | _     => :temperature_limit
}

// The claims' terms. They repeat the code's numbers, so that one slip can't change both.

spec fn target_voltage(battery: Settings, stage: Stage, reading: Reading) -> Int {
  at_25 = if stage == :maintenance { battery.maintenance_voltage } else { battery.topping_voltage }
  corrected = at_25 + (25 - reading.battery_temperature) * battery.drop_per_degree
  max(0, min(corrected, battery.max_voltage - 200))
}

internal spec fn may_run(battery: Settings, stage: Stage, reading: Reading) -> Bool {
  reading.panel_voltage > reading.battery_voltage
    and reading.battery_voltage <= battery.max_voltage
    and reading.battery_voltage <= target_voltage(battery, stage, reading) + 200
    and reading.battery_current <= battery.max_current
    and battery.min_temperature <= reading.battery_temperature <= battery.max_temperature
}

internal spec fn is_over_target(battery: Settings, stage: Stage, reading: Reading) -> Bool {
  reading.battery_voltage > target_voltage(battery, stage, reading)
    or reading.battery_current > aimed_current(battery)
}

spec fn aimed_current(battery: Settings) -> Int {
  min((battery.max_current * 31).ceil_div(32), battery.max_current - 128)
}

// Whether the panel is giving more power than the battery alone is meant to take.
internal spec fn needs_pump(battery: Settings, reading: Reading) -> Bool {
  reading.panel_voltage * reading.panel_current > aimed_current(battery) * reading.battery_voltage
}

internal spec fn is_at_topping_voltage(battery: Settings, reading: Reading) -> Bool {
  reading.battery_voltage >= target_voltage(battery, :topping, reading) - 50
    and battery.min_temperature <= reading.battery_temperature <= battery.max_temperature
}

internal spec fn is_topping_up(battery: Settings, reading: Reading) -> Bool {
  is_at_topping_voltage(battery, reading) and reading.panel_current >= 10
}

internal spec fn has_spare_sun(battery: Settings, stage: Stage, reading: Reading) -> Bool {
  reading.battery_voltage >= target_voltage(battery, stage, reading) - 50
    and battery.min_temperature <= reading.battery_temperature <= battery.max_temperature
    and reading.panel_voltage > reading.battery_voltage + 2_000
}

internal spec fn may_finish(battery: Settings, reading: Reading) -> Bool {
  is_at_topping_voltage(battery, reading)
    and (reading.panel_current >= 10 or reading.battery_current >= 10)
}

spec fn Controller.is_ready_to_start(self, reading: Reading) -> Bool {
  @tracker.ratio == 0
    and not @daylight.is_resting()
    and reading.panel_voltage > reading.battery_voltage + 2_000
}

spec fn Controller.is_mid_sweep(self) -> Bool { @tracker.is_sweeping() and @tracker.ratio < 9_500 }

spec fn drawn_power(drive: Drive, sensed: Reading?) -> Int {
  if drive.ratio > 0 and sensed is some(reading) {
    reading.panel_voltage * reading.panel_current
  } else {
    0
  }
}
