// Rules that span many steps. This module is only here for its proofs.
//
// Each `run_` function takes the real controller through any inputs, and its claims are the rules.
// This file has the terms that they share, and each part defines its own before it uses them. The
// rules about a single step are on `Controller.step`, in solar.stet.
//
// - proved/charging.stet: what finishes a charge, and that a cloud doesn't.
// - proved/low_battery.stet: when the pump is forbidden, and when it's allowed again.
// - proved/watering.stet: a plan's record, its 12 hours, making up and rain delays.
// - proved/light.stet: stopping in the dark and in twilight, and starting in the light.
// - proved/sweeps.stet: that sweeps keep coming, cover the whole range and don't leap.
// - proved/false_peaks.stet: that a counted false peak had a ledge, and a real gain.

part proved/charging, proved/low_battery, proved/watering
part proved/light, proved/sweeps, proved/false_peaks

// A run that panicked would meet any claim, and a project that adds the package would be warned.
must not panic

import ./control/curve { Sample }
import ./control/plan { Slot }
import ./solar {
  Controller, Drive, Millivolts, Ratio, Reading, Settings, Stage, Time, WateringSteps,
}

// A rain delay may be asked for before any step, so every rule here holds through them.
pub data Input { rain_delay_hours: Int?, time: Time, sensed: Reading? }

fn apply(edit controller: Controller, input: Input) -> Drive {
  if input.rain_delay_hours is some(hours) {
    controller.delay_for_rain(hours) catch _ {}  // The rules have to hold after a refusal too.
  }

  controller.step(input.time, input.sensed)
}

// One step: the outputs, the stage, the battery's protection and any allowance for a surge that
// were in force, what the sensors showed, and the stage that this led to.
pub data Step {
  drive: Drive,
  stage_before: Stage,
  was_pump_allowed: Bool,
  was_pump_starting: Bool,
  sensed: Reading?,
  stage: Stage,
}

fn take_step(edit controller: Controller, input: Input) -> Step {
  drive = controller.drive()
  stage_before = controller.stage()
  was_pump_allowed = controller.protection.is_pump_allowed
  was_pump_starting = controller.pump.surge_left > 0
  _ = apply(edit controller, input)
  stage = controller.stage()
  Step { drive, stage_before, was_pump_allowed, was_pump_starting, sensed: input.sensed, stage }
}

// What the latest step added to one of the day's counts, which went from `before` to `after`. If it
// was its day's first step, then `before` was another day's, and the count began again from 0.
fn added_by_step(controller: Controller, before: Size, after: Size) -> Int {
  is_new_day = controller.today().steps == 1
  after - if is_new_day { 0 } else { before }
}

// How many of the latest steps pass a test, without a break.
spec fn streak(steps: [Step], passes: fn(Step) -> Bool) -> Int {
  claim 0 <= result <= steps.size

  last = steps.last() else return 0
  if passes(last) { streak(steps[..steps.size - 1], passes) + 1 } else { 0 }
}

spec fn is_pump_connected(controller: Controller) -> Bool { controller.drive().is_pump_connected }

spec fn is_at_limit(battery: Settings, step: Step) -> Bool {
  step.sensed is some(reading) and solar.is_over_target(battery, step.stage, reading)
}
