// When the battery's protection forbids the pump, and when it allows it again.

part of proved

// Whether the battery's protection lets the pump run. Without a plan, it's then on.
spec fn is_pump_allowed(controller: Controller) -> Bool { controller.protection.is_pump_allowed }

spec fn is_healthy(battery: Settings, step: Step) -> Bool {
  step.sensed is some(reading) and reading.battery_voltage >= battery.pump_off_voltage
}

spec fn is_low(battery: Settings, step: Step) -> Bool {
  step.sensed is not none and not is_healthy(battery, step)
}

spec fn has_recovered(battery: Settings, step: Step) -> Bool {
  step.sensed is some(reading) and reading.battery_voltage >= battery.pump_on_voltage
}

// How many unhealthy readings count towards forbidding the pump. A healthy one takes one back.
spec fn unhealthy_count(battery: Settings, steps: [Step]) -> Int {
  claim result >= 0

  last = steps.last() else return 0
  if not last.was_pump_allowed { return 0 }
  change = if is_healthy(battery, last) { -1 } else { 1 }
  max(unhealthy_count(battery, steps[..steps.size - 1]) + change, 0)
}

// Whether a reading has shown a low battery, since that count was last at 0 with the pump allowed.
spec fn has_seen_low(battery: Settings, steps: [Step]) -> Bool {
  last = steps.last() else return false
  earlier = steps[..steps.size - 1]
  is_low(battery, last)
    or ((not last.was_pump_allowed or unhealthy_count(battery, earlier) > 0)
      and has_seen_low(battery, earlier))
}

spec fn may_allow_again(battery: Settings, steps: [Step]) -> Bool {
  streak(steps, step => has_recovered(battery, step)) >= 600
    or (streak(steps, step => is_healthy(battery, step)) >= 600
      and not has_seen_low(battery, steps))
}

// Whatever came before, five seconds of unhealthy readings forbid the pump and disconnect it.
pub fn run_on_unhealthy_battery(edit controller: Controller, inputs: [Input]) {
  proved require every input in inputs {
    if input.sensed is some(reading) {
      reading.battery_voltage < controller.settings.pump_off_voltage
    }
  }

  claim if inputs.size >= 50 {
    not is_pump_allowed(controller) and not is_pump_connected(controller)
  }

  for done, input in inputs {
    invariant controller.protection.forbids_or_has_counted(done)

    _ = apply(edit controller, input)
  }
}

// Whatever came before, a minute of a recovered battery leaves the pump allowed.
pub fn run_on_recovered_battery(edit controller: Controller, inputs: [Input]) {
  proved require every input in inputs {
    input.sensed is some(reading) and reading.battery_voltage >= controller.settings.pump_on_voltage
  }

  claim if inputs.size >= 600 { is_pump_allowed(controller) }

  for done, input in inputs {
    invariant controller.protection.allows_or_has_recovered_for(done)

    _ = apply(edit controller, input)
  }
}

// Runs from any moment when the pump is allowed, as it is at first, and returns the steps taken.
pub fn run_pump(edit controller: Controller, inputs: [Input]) -> List<Step> {
  proved require is_pump_allowed(controller)

  spec battery = old controller.settings

  // No earlier reading counts.
  spec was_clear = not (old controller).protection.forbids_or_has_counted(1)

  claim result.size == inputs.size

  // Once it's forbidden, nothing but an unbroken minute of a recovered battery brings it back,
  // or of a healthy one if no reading has shown it low.
  claim if result.last() is some(last)
      and not last.was_pump_allowed
      and is_pump_allowed(controller) {
    may_allow_again(battery, result)
  }

  // Nor is it kept off for more than a healthy minute, unless a reading has shown a low battery.
  claim if was_clear and not is_pump_allowed(controller) and not has_seen_low(battery, result) {
    streak(result, step => is_healthy(battery, step)) < 600
  }

  // It's never taken away from a healthy battery.
  claim if result.last() is some(last)
      and last.was_pump_allowed
      and not is_pump_allowed(controller) {
    not is_healthy(battery, last)
  }

  // Gaps don't hide a low battery. It goes once the unhealthy readings are 50 ahead of the others.
  claim if is_pump_allowed(controller) and result.all(step => step.was_pump_allowed) {
    result.count(step => not is_healthy(battery, step))
        - result.count(step => is_healthy(battery, step))
      < 50
  }

  var steps = List<Step>()
  for done, input in inputs {
    spec protection = controller.protection
    spec recovered = streak(steps, step => has_recovered(battery, step))
    spec healthy = streak(steps, step => is_healthy(battery, step))
    spec count = unhealthy_count(battery, steps)
    spec does_low_count =
      has_seen_low(battery, steps) and (count > 0 or not protection.is_pump_allowed)

    invariant steps.size == done and controller.settings == battery
    invariant protection.has_recovered_for_at_most(
      if protection.has_seen_low { recovered } else { healthy }
    )
    invariant protection.has_seen_low or protection.allows_or_has_recovered_for(healthy)

    // It may also remember readings from before the run.
    invariant protection.forbids_or_has_counted(count)
      and (protection.has_seen_low or not does_low_count)
    invariant if was_clear {
      protection.has_seen_low == does_low_count
        and not (protection.is_pump_allowed and protection.forbids_or_has_counted(count + 1))
    }

    invariant if steps.last() is some(last)
        and last.was_pump_allowed != is_pump_allowed(controller) {
      if is_pump_allowed(controller) {
        may_allow_again(battery, steps)
      } else {
        not is_healthy(battery, last)
      }
    }

    invariant if steps.all(step => step.was_pump_allowed) {
      controller.protection.forbids_or_has_counted(
        steps.count(step => not is_healthy(battery, step))
          - steps.count(step => is_healthy(battery, step))
      )
    }

    steps.push(take_step(edit controller, input))
  }

  steps
}
