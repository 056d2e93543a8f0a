// Sweeps keep coming, cover the whole range and don't leap.

part of proved

spec fn has_light_and_room(battery: Settings, step: Step) -> Bool {
  step.sensed is some(reading)
    and reading.panel_current >= 10
    and solar.may_run(battery, step.stage, reading)
    and not is_at_limit(battery, step)
}

spec fn may_feed_surge(battery: Settings, step: Step) -> Bool {
  step.was_pump_starting and step.sensed is some(reading) and solar.needs_pump(battery, reading)
}

spec fn is_small_rise(before: Drive, after: Drive) -> Bool {
  before.ratio < after.ratio <= before.ratio + before.ratio / 32 + 1
}

// Starts the converter with `first`, and runs until the sweep ends. Returns the steps after
// `first`.
pub fn run_sweep(edit controller: Controller, first: Input, inputs: [Input]) -> List<Step> {
  proved require controller.drive().ratio == 0

  spec battery = old controller.settings

  // Every start is a sweep, and it goes on for as long as there's light and room in the battery,
  // right up to the highest ratio. Only starting or stopping the pump ends it sooner.
  claim if result.last() is some(last) {
    if controller.tracker.is_sweeping() {
      result.size == inputs.size
    } else {
      last.drive.ratio == 9_500
        or not has_light_and_room(battery, last)
        or may_feed_surge(battery, last)
        or (last.drive.is_pump_connected and not is_pump_connected(controller))
    }
  } else {
    inputs.is_empty() or controller.drive().ratio == 0
  }

  // It begins with the panel at its idle voltage, where no light can make it give much current.
  claim if result.first() is some(start) {
    first.sensed is some(idle)
      and start.drive.ratio <= max(idle.battery_voltage * 10_000 / max(idle.panel_voltage, 1), 1)
  }

  // It rises in every step, and never by more than about 3%.
  claim every at in 1..result.size { is_small_rise(result[at - 1].drive, result[at].drive) }

  var steps = List<Step>()
  start = apply(edit controller, first)
  if start.ratio == 0 { return steps }
  for input in inputs {
    invariant controller.tracker.is_sweeping() and controller.settings == battery
    invariant if steps.last() is some(last) { is_small_rise(last.drive, controller.drive()) }

    step = take_step(edit controller, input)
    prove if step.drive.ratio < 9_500 and has_light_and_room(battery, step) {
      controller.tracker.is_sweeping()
        or may_feed_surge(battery, step)
        or (step.drive.is_pump_connected and not is_pump_connected(controller))
    }

    steps.push(step)
    if not controller.tracker.is_sweeping() { break }
  }

  steps
}

// Runs from any moment outside a sweep until the way back from it is over, which is where
// `run_between_sweeps` begins. Returns how many steps that took.
pub fn run_back_from_sweep(edit controller: Controller, inputs: [Input]) -> Int {
  proved require not controller.tracker.is_sweeping()

  claim not controller.tracker.is_sweeping()
  claim result == inputs.size or not controller.tracker.is_returning()

  // Each step lowers the ratio, so it takes at most 15 minutes and 50 seconds.
  claim result <= 9_500

  for done, input in inputs {
    invariant not controller.tracker.is_sweeping() and done <= 9_500
    invariant if controller.tracker.is_returning() { controller.drive().ratio <= 9_500 - done }

    if not controller.tracker.is_returning() { return done }
    _ = apply(edit controller, input)
  }

  inputs.size
}

// Runs from any moment between sweeps until the converter is switched off, as it is before each
// one. Returns the steps taken.
pub fn run_between_sweeps(edit controller: Controller, inputs: [Input]) -> List<Step> {
  proved require not controller.tracker.is_sweeping() and not controller.tracker.is_returning()

  spec battery = old controller.settings

  claim result.size == inputs.size or controller.drive().ratio == 0

  // Only a battery at its limit puts that off for more than five minutes, and three steps.
  claim streak(result, step => not is_at_limit(battery, step)) <= 3_003

  // However often it meets one, a sweep that's due then waits only for ten seconds clear of it.
  claim result.size <= 3_003 or streak(result, step => not is_at_limit(battery, step)) <= 101

  var steps = List<Step>()
  for done, input in inputs {
    invariant steps.size == done and controller.settings == battery
    invariant controller.tracker.is_due_within(
      max(3_003 - done, 101 - streak(steps, step => not is_at_limit(battery, step)))
    )

    if controller.drive().ratio == 0 { break }
    steps.push(take_step(edit controller, input))
  }

  steps
}

// Runs from any moment for as long as the converter is on at no more than `ceiling`, and returns
// how many steps that was.
pub fn run_under(edit controller: Controller, ceiling: Ratio, inputs: [Input]) -> Int {
  // It never leaps to a ratio that it hasn't been up to in the last three seconds.
  claim if result >= 28 { controller.drive().ratio <= ceiling + ceiling / 32 + 1 }

  for done, input in inputs {
    invariant controller.tracker.is_done_jumping_within(26 - done, ceiling)
    invariant done < 28 or controller.drive().ratio <= ceiling + ceiling / 32 + 1

    if not (0 < controller.drive().ratio <= ceiling) { return done }
    _ = apply(edit controller, input)
  }

  inputs.size
}
