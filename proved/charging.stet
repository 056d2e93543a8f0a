// What finishes a charge, and that a cloud doesn't.

part of proved

spec fn is_held(battery: Settings, step: Step) -> Bool {
  step.drive.ratio > 0 and step.sensed is some(reading) and solar.is_topping_up(battery, reading)
}

// Whether it counts towards `max_topping_minutes`, which goes by the battery alone.
spec fn is_topped(battery: Settings, step: Step) -> Bool {
  step.stage_before == :topping
    and step.sensed is some(reading)
    and solar.is_at_topping_voltage(battery, reading)
}

spec fn is_fed(battery: Settings, step: Step) -> Bool {
  step.drive.ratio > 0 and step.sensed is some(reading) and solar.may_finish(battery, reading)
}

spec fn is_full(battery: Settings, step: Step) -> Bool {
  is_held(battery, step)
    and step.sensed is some(reading)
    and reading.battery_current <= battery.tail_current
}

spec fn is_sagging(battery: Settings, step: Step) -> Bool {
  step.sensed is some(reading) and reading.battery_voltage < battery.recharge_voltage
}

// Runs from any moment of a fast charge until the charge finishes, and returns the steps taken.
pub fn run_to_finished_charge(edit controller: Controller, inputs: [Input]) -> List<Step> {
  proved require controller.stage() == :fast

  spec battery = old controller.settings
  spec topped_steps = result.count(step => is_topped(battery, step))
  spec full_steps = streak(result, step => is_full(battery, step))
  spec max_topped_steps = 600 * battery.max_topping_minutes
  spec has_timed_out =
    topped_steps >= max_topped_steps and result.last() is some(last) and is_fed(battery, last)

  // It takes five unbroken minutes at the tail current, or the whole time allowed for topping and
  // then some current. Time that the battery spends under its voltage adds to neither.
  claim if controller.stage() == :maintenance { full_steps >= 3_000 or has_timed_out }

  // Either of those does finish it, unless the battery has been low enough to begin again.
  claim if controller.stage() != :maintenance {
    result.size == inputs.size
      and (result.any(step => is_sagging(battery, step))
        or (full_steps <= 3_000 and not has_timed_out))
  }

  // Nor can the time be put off, since one step with the panel holding the voltage begins topping.
  claim if controller.stage() == :fast {
    result.any(step => is_sagging(battery, step)) or not result.any(step => is_held(battery, step))
  }

  var steps = List<Step>()
  for done, input in inputs {
    spec topped = steps.count(step => is_topped(battery, step))
    spec full = streak(steps, step => is_full(battery, step))

    invariant steps.size == done and controller.settings == battery
    invariant controller.stage() != :maintenance and controller.charge.tail_steps <= full
    invariant controller.charge.held_steps <= topped
    invariant if not steps.any(step => is_sagging(battery, step)) {
      if controller.stage() == :fast {
        topped == 0 and full == 0 and not steps.any(step => is_held(battery, step))
      } else {
        controller.charge.held_steps == min(topped, max_topped_steps)
          and full <= controller.charge.tail_steps + 1
          and not (topped >= max_topped_steps
            and steps.last() is some(last)
            and is_fed(battery, last))
      }
    }

    steps.push(take_step(edit controller, input))
    if controller.stage() == :maintenance { break }
  }

  steps
}
