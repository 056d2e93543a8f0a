// The converter stops in the dark and in twilight, and starts in the light.

part of proved

// Whatever voltage the panel shows, a running converter stops after ten seconds without current, or
// after five minutes if it's sweeping. Returns whether it stopped.
pub fn run_without_current(edit controller: Controller, inputs: [Input]) -> Bool {
  proved require controller.drive().ratio > 0
  proved require every input in inputs {
    if input.sensed is some(reading) { reading.panel_current < 10 }
  }

  spec was_sweeping = (old controller).tracker.is_sweeping()

  claim if inputs.size >= 3_000 { result }
  claim if inputs.size >= 100 and not was_sweeping { result }

  for done, input in inputs {
    invariant controller.drive().ratio > 0
    invariant controller.daylight.fruitless_steps - controller.daylight.undone_steps >= done
    invariant was_sweeping or not controller.tracker.is_sweeping()

    if apply(edit controller, input).ratio == 0 { return true }
  }

  false
}

// Runs from any moment for as long as the twilight is steady: no reading shows 10 mA, and the idle
// panel stays between `low` and 200 mV more. Returns how many readings found the converter on.
pub fn run_in_twilight(edit controller: Controller, low: Millivolts, inputs: [Input]) -> Int {
  proved require inputs.size <= 36_000

  spec may_fail = inputs.any(input => input.sensed is none)

  // That's at most 15 minutes of any hour, or 20 of one that has a failed reading, whatever the
  // settings and the battery.
  claim result <= if may_fail { 12_000 } else { 9_000 }

  // A long sweep runs for five minutes, or ten if failed readings give it its time back. All but
  // its first ten seconds are overtime.
  spec sweep_overtime = (if may_fail { 6_000 } else { 3_000 }) - 100

  var on = 0
  spec var overtime = 0  // The part of `on` that came after ten seconds without current.
  for done, input in inputs {
    spec daylight = controller.daylight
    spec this_try = min(daylight.fruitless_steps, 100)
    spec this_overtime = daylight.fruitless_steps - this_try
    spec may_rise = daylight.lowest_idle_voltage is some(lowest) and lowest < low

    // The light can seem to grow only once, and before any overtime. That may restart one try.
    invariant if may_rise { overtime == 0 }

    // Apart from overtime, every 100 steps of running are followed by 599 of rest. So in hundredths
    // of a step, each uses up 100 + 599 = 699 of the time, where a step of overtime uses 100. Only
    // this try, and one that a rise restarted, can still be without their rest.
    invariant 699 * (on - overtime) + 100 * overtime
      <= 100 * (done + daylight.rest_left) + 599 * (this_try + if may_rise { 0 } else { 100 })
    invariant if daylight.is_resting() { on == 0 or this_try == 0 }

    // Each step of overtime adds 24 to the wait, unless that outlasts the hour.
    invariant 25 * overtime <= done + daylight.wait_left + 24 * this_overtime
      or done + daylight.wait_left > 36_000

    // So the hour's last long sweep may have all of its overtime, and one step in 25 of the rest of
    // the hour can be overtime too. That's 4,224 steps, or 7,104 if readings fail.
    invariant 0 <= overtime <= sweep_overtime + (36_000 - sweep_overtime) / 25
    invariant 0 <= on <= done

    // Time that was given back before the run can help only its first try.
    invariant if not may_fail and daylight.undone_steps > 0 {
      overtime <= daylight.fruitless_steps - daylight.undone_steps
    }

    is_on = controller.drive().ratio > 0
    if input.sensed is some(reading) {
      is_steady = is_on or low <= reading.panel_voltage <= low + 200
      if reading.panel_current >= 10 or not is_steady { break }
      if is_on { on += 1 }
      spec overtime += if is_on and this_try == 100 { 1 } else { 0 }
    }

    _ = apply(edit controller, input)
  }

  on
}

spec fn invites_start(battery: Settings, step: Step) -> Bool {
  step.sensed is some(reading)
    and reading.panel_voltage > reading.battery_voltage + 2_000
    and solar.may_run(battery, step.stage, reading)
    and not is_at_limit(battery, step)
}

// Runs from any moment when the converter is off until it starts, and returns the steps taken.
pub fn run_to_start(edit controller: Controller, inputs: [Input]) -> List<Step> {
  proved require controller.drive().ratio == 0
  proved require every input in inputs { input.sensed is not none }  // A rest counts only readings.

  spec battery = old controller.settings

  // No rest outlasts a minute. After that, any step with light and room in the battery starts it.
  claim if controller.drive().ratio == 0 {
    result.size == inputs.size
      and every at in 599..result.size { not invites_start(battery, result[at]) }
  }

  var steps = List<Step>()
  for done, input in inputs {
    invariant controller.drive().ratio == 0
    invariant controller.daylight.rest_left <= max(599 - done, 0)

    steps.push(take_step(edit controller, input))
    if controller.drive().ratio > 0 { break }
  }

  steps
}
