// Rules that span many steps. This file is only here for its proofs.

// A run that panicked would meet any claim, and a project that adds the package would be warned.
must not panic

import ./control/curve { Sample }
import ./control/plan { Slot }
import ./solar {
  Controller, Drive, Millivolts, Ratio, Reading, Settings, Stage, Time, WateringSteps,
}

// A rain delay may be asked for before any step, so every rule here holds through them.
pub data Input { rain_delay_hours: Int?, time: Time, sensed: Reading? }

fn apply(edit controller: Controller, input: Input) -> Drive {
  if input.rain_delay_hours is some(hours) {
    controller.delay_for_rain(hours) catch _ {}  // The rules have to hold after a refusal too.
  }

  controller.step(input.time, input.sensed)
}

// One step: the outputs, the stage, the battery's protection and any allowance for a surge that
// were in force, what the sensors showed, and the stage that this led to.
pub data Step {
  drive: Drive,
  stage_before: Stage,
  was_pump_allowed: Bool,
  was_pump_starting: Bool,
  sensed: Reading?,
  stage: Stage,
}

fn take_step(edit controller: Controller, input: Input) -> Step {
  drive = controller.drive()
  stage_before = controller.stage()
  was_pump_allowed = controller.protection.is_pump_allowed
  was_pump_starting = controller.pump.surge_left > 0
  _ = apply(edit controller, input)
  stage = controller.stage()
  Step { drive, stage_before, was_pump_allowed, was_pump_starting, sensed: input.sensed, stage }
}

// How many of the latest steps pass a test, without a break.
spec fn streak(steps: [Step], passes: fn(Step) -> Bool) -> Int {
  claim 0 <= result <= steps.size

  last = steps.last() else return 0
  if passes(last) { streak(steps[..steps.size - 1], passes) + 1 } else { 0 }
}

// Runs from any moment of a fast charge until the charge finishes, and returns the steps taken.
pub fn run_to_finished_charge(edit controller: Controller, inputs: [Input]) -> List<Step> {
  proved require controller.stage() == :fast

  spec battery = old controller.settings
  spec topped_steps = result.count(step => is_topped(battery, step))
  spec full_steps = streak(result, step => is_full(battery, step))
  spec max_topped_steps = 600 * battery.max_topping_minutes
  spec has_timed_out =
    topped_steps >= max_topped_steps and result.last() is some(last) and is_fed(battery, last)

  // It takes five unbroken minutes at the tail current, or the whole time allowed for topping and
  // then some current. Time that the battery spends under its voltage adds to neither.
  claim if controller.stage() == :maintenance { full_steps >= 3_000 or has_timed_out }

  // Either of those does finish it, unless the battery has been low enough to begin again.
  claim if controller.stage() != :maintenance {
    result.size == inputs.size
      and (result.any(step => is_sagging(battery, step))
        or (full_steps <= 3_000 and not has_timed_out))
  }

  // Nor can the time be put off, since one step with the panel holding the voltage begins topping.
  claim if controller.stage() == :fast {
    result.any(step => is_sagging(battery, step)) or not result.any(step => is_held(battery, step))
  }

  var steps = List<Step>()
  for done, input in inputs {
    spec topped = steps.count(step => is_topped(battery, step))
    spec full = streak(steps, step => is_full(battery, step))

    invariant steps.size == done and controller.settings == battery
    invariant controller.stage() != :maintenance and controller.charge.tail_steps <= full
    invariant controller.charge.held_steps <= topped
    invariant if not steps.any(step => is_sagging(battery, step)) {
      if controller.stage() == :fast {
        topped == 0 and full == 0 and not steps.any(step => is_held(battery, step))
      } else {
        controller.charge.held_steps == min(topped, max_topped_steps)
          and full <= controller.charge.tail_steps + 1
          and not (topped >= max_topped_steps
            and steps.last() is some(last)
            and is_fed(battery, last))
      }
    }

    steps.push(take_step(edit controller, input))
    if controller.stage() == :maintenance { break }
  }

  steps
}

spec fn is_held(battery: Settings, step: Step) -> Bool {
  step.drive.ratio > 0 and step.sensed is some(reading) and solar.is_topping_up(battery, reading)
}

// Whether it counts towards `max_topping_minutes`, which goes by the battery alone.
spec fn is_topped(battery: Settings, step: Step) -> Bool {
  step.stage_before == :topping
    and step.sensed is some(reading)
    and solar.is_at_topping_voltage(battery, reading)
}

spec fn is_fed(battery: Settings, step: Step) -> Bool {
  step.drive.ratio > 0 and step.sensed is some(reading) and solar.may_finish(battery, reading)
}

spec fn is_full(battery: Settings, step: Step) -> Bool {
  is_held(battery, step)
    and step.sensed is some(reading)
    and reading.battery_current <= battery.tail_current
}

spec fn is_sagging(battery: Settings, step: Step) -> Bool {
  step.sensed is some(reading) and reading.battery_voltage < battery.recharge_voltage
}

// Whatever came before, five seconds of unhealthy readings forbid the pump and disconnect it.
pub fn run_on_unhealthy_battery(edit controller: Controller, inputs: [Input]) {
  proved require every input in inputs {
    if input.sensed is some(reading) {
      reading.battery_voltage < controller.settings.pump_off_voltage
    }
  }

  claim if inputs.size >= 50 {
    not is_pump_allowed(controller) and not is_pump_connected(controller)
  }

  for done, input in inputs {
    invariant controller.protection.forbids_or_has_counted(done)

    _ = apply(edit controller, input)
  }
}

// Whatever came before, a minute of a recovered battery leaves the pump allowed.
pub fn run_on_recovered_battery(edit controller: Controller, inputs: [Input]) {
  proved require every input in inputs {
    input.sensed is some(reading) and reading.battery_voltage >= controller.settings.pump_on_voltage
  }

  claim if inputs.size >= 600 { is_pump_allowed(controller) }

  for done, input in inputs {
    invariant controller.protection.allows_or_has_recovered_for(done)

    _ = apply(edit controller, input)
  }
}

// Runs from any moment when the pump is allowed, as it is at first, and returns the steps taken.
pub fn run_pump(edit controller: Controller, inputs: [Input]) -> List<Step> {
  proved require is_pump_allowed(controller)

  spec battery = old controller.settings

  // No earlier reading counts.
  spec was_clear = not (old controller).protection.forbids_or_has_counted(1)

  claim result.size == inputs.size

  // Once it's forbidden, nothing but an unbroken minute of a recovered battery brings it back,
  // or of a healthy one if no reading has shown it low.
  claim if result.last() is some(last)
      and not last.was_pump_allowed
      and is_pump_allowed(controller) {
    may_allow_again(battery, result)
  }

  // Nor is it kept off for more than a healthy minute, unless a reading has shown a low battery.
  claim if was_clear and not is_pump_allowed(controller) and not has_seen_low(battery, result) {
    streak(result, step => is_healthy(battery, step)) < 600
  }

  // It's never taken away from a healthy battery.
  claim if result.last() is some(last)
      and last.was_pump_allowed
      and not is_pump_allowed(controller) {
    not is_healthy(battery, last)
  }

  // Gaps don't hide a low battery. It goes once the unhealthy readings are 50 ahead of the others.
  claim if is_pump_allowed(controller) and result.all(step => step.was_pump_allowed) {
    result.count(step => not is_healthy(battery, step))
        - result.count(step => is_healthy(battery, step))
      < 50
  }

  var steps = List<Step>()
  for done, input in inputs {
    spec protection = controller.protection
    spec recovered = streak(steps, step => has_recovered(battery, step))
    spec healthy = streak(steps, step => is_healthy(battery, step))
    spec count = unhealthy_count(battery, steps)
    spec does_low_count =
      has_seen_low(battery, steps) and (count > 0 or not protection.is_pump_allowed)

    invariant steps.size == done and controller.settings == battery
    invariant protection.has_recovered_for_at_most(
      if protection.has_seen_low { recovered } else { healthy }
    )
    invariant protection.has_seen_low or protection.allows_or_has_recovered_for(healthy)

    // It may also remember readings from before the run.
    invariant protection.forbids_or_has_counted(count)
      and (protection.has_seen_low or not does_low_count)
    invariant if was_clear {
      protection.has_seen_low == does_low_count
        and not (protection.is_pump_allowed and protection.forbids_or_has_counted(count + 1))
    }

    invariant if steps.last() is some(last)
        and last.was_pump_allowed != is_pump_allowed(controller) {
      if is_pump_allowed(controller) {
        may_allow_again(battery, steps)
      } else {
        not is_healthy(battery, last)
      }
    }

    invariant if steps.all(step => step.was_pump_allowed) {
      controller.protection.forbids_or_has_counted(
        steps.count(step => not is_healthy(battery, step))
          - steps.count(step => is_healthy(battery, step))
      )
    }

    steps.push(take_step(edit controller, input))
  }

  steps
}

// Whether the battery's protection lets the pump run. Without a plan, it's then on.
spec fn is_pump_allowed(controller: Controller) -> Bool { controller.protection.is_pump_allowed }

spec fn is_pump_connected(controller: Controller) -> Bool { controller.drive().is_pump_connected }

spec fn has_recovered(battery: Settings, step: Step) -> Bool {
  step.sensed is some(reading) and reading.battery_voltage >= battery.pump_on_voltage
}

spec fn is_healthy(battery: Settings, step: Step) -> Bool {
  step.sensed is some(reading) and reading.battery_voltage >= battery.pump_off_voltage
}

spec fn is_low(battery: Settings, step: Step) -> Bool {
  step.sensed is not none and not is_healthy(battery, step)
}

spec fn may_allow_again(battery: Settings, steps: [Step]) -> Bool {
  streak(steps, step => has_recovered(battery, step)) >= 600
    or (streak(steps, step => is_healthy(battery, step)) >= 600
      and not has_seen_low(battery, steps))
}

// How many unhealthy readings count towards forbidding the pump. A healthy one takes one back.
spec fn unhealthy_count(battery: Settings, steps: [Step]) -> Int {
  claim result >= 0

  last = steps.last() else return 0
  if not last.was_pump_allowed { return 0 }
  change = if is_healthy(battery, last) { -1 } else { 1 }
  max(unhealthy_count(battery, steps[..steps.size - 1]) + change, 0)
}

// Whether a reading has shown a low battery, since that count was last at 0 with the pump allowed.
spec fn has_seen_low(battery: Settings, steps: [Step]) -> Bool {
  last = steps.last() else return false
  earlier = steps[..steps.size - 1]
  is_low(battery, last)
    or ((not last.was_pump_allowed or unhealthy_count(battery, earlier) > 0)
      and has_seen_low(battery, earlier))
}

// Takes any step of a controller that has a plan, and returns the day's watering after it.
pub fn run_planned_step(edit controller: Controller, input: Input) -> WateringSteps {
  proved require has_plan(controller)

  spec day = (old controller).today()
  spec is_same_day = day.number == input.time.day and day.steps < 48 * 36_000
  spec before = watering(old controller)

  claim has_plan(controller)

  // No watering is lost from the record, or invented.
  claim result.owed_before + result.planned
    == result.on_time + result.made_up + result.given_up + result.still_owed
  claim result.owed_before == if is_same_day { before.owed_before } else { before.still_owed }

  // The step counts as watered just if it has the switch on.
  claim result.on_time + result.made_up
    == (if is_same_day { before.on_time + before.made_up } else { 0 })
      + Int(is_pump_connected(controller))

  _ = apply(edit controller, input)
  watering(controller)
}

// Runs from any moment for up to 12 hours. Returns the steps that were recorded as planned, which
// are all that's watered on time or comes to be owed.
pub fn run_half_a_day(edit controller: Controller, inputs: [Input]) -> Int {
  proved require has_plan(controller) and inputs.size <= 12 * 36_000

  // Beyond what was already due, each watering whose minute the clock shows comes at most once.
  claim old controller.scheduler is some(before)
    and result <= before.due_steps + before.plan.slots.sum(slot => steps_if_shown(slot, inputs))

  var planned = 0
  for done, input in inputs {
    // Each watering that has fallen due in the run can't do so again before its end.
    invariant old controller.scheduler is some(first)
      and controller.scheduler is some(now)
      and now.plan == first.plan
      and planned + now.due_steps
        <= first.due_steps + [0, 1, 2, 3].sum(at => {
          if now.gaps_left[at] > 432_000 - done {
            steps_if_shown(now.plan.slots[at], inputs)
          } else {
            0
          }
        })

    before = watering(controller).planned
    _ = apply(edit controller, input)
    is_new_day = controller.today().steps == 1
    planned += watering(controller).planned - if is_new_day { 0 } else { before }
  }

  planned
}

spec fn steps_if_shown(slot: Slot, inputs: [Input]) -> Int {
  if inputs.any(input => input.time.minute == slot.start) { slot.steps } else { 0 }
}

// Runs from any moment for as long as each step is made up. Returns how many of the readings that
// followed such a step failed, or showed the battery discharging.
pub fn run_making_up(edit controller: Controller, inputs: [Input]) -> Int {
  claim result <= 600

  var drained = 0
  for done, input in inputs {
    invariant if done == 0 {
      drained == 0
    } else {
      controller.scheduler is some(schedule)
        and schedule.job == :making_up
        and drained <= schedule.drain_steps
    }

    if done > 0 and (input.sensed?.battery_current else -1) < 0 { drained += 1 }
    made_up = watering(controller).made_up
    _ = apply(edit controller, input)
    if not has_made_up_more(controller, made_up) { break }
  }

  drained
}

// Runs a new controller until a try at making up begins, other than in the first `from` steps.
// Returns the steps taken, or none if no such try begins.
pub fn run_to_making_up(edit controller: Controller, from: Int, inputs: [Input]) -> List<Step>? {
  proved require controller.scheduler?.spare_steps == 0 and not is_pump_connected(controller)

  spec battery = old controller.settings

  // Every try needs its own five unbroken minutes of spare sun with the pump off.
  claim if result is some(taken) { streak(taken, step => is_spare(battery, step)) >= 3_000 }

  var steps = List<Step>(), was_making_up = false
  for done, input in inputs {
    invariant controller.settings == battery and steps.size == done
    invariant controller.scheduler is some(schedule)
      and schedule.spare_steps <= streak(steps, step => is_spare(battery, step))
      and was_making_up == (schedule.job == :making_up)

    made_up = watering(controller).made_up
    steps.push(take_step(edit controller, input))
    is_making_up = has_made_up_more(controller, made_up)
    if is_making_up and not was_making_up and done >= from { return steps }
    was_making_up = is_making_up
  }

  none
}

// From any moment, asks for a rain delay that isn't replaced, and takes the steps of `inputs` and
// then `last`. Returns what `last` added to the day's time under a delay.
pub fn run_rain_delay(
  edit controller: Controller,
  hours: Int,
  inputs: [Input],
  last: Input,
) -> Int {
  proved require has_plan(controller) and 0 <= hours <= 72
  proved require every input in inputs { input.rain_delay_hours is none }
  proved require last.rain_delay_hours is none

  spec is_in_delay = inputs.size < hours * 36_000

  // It lasts exactly its hours, whatever the clock does.
  claim succeeds and result == Int(is_in_delay)

  // At each of its steps the pump is off, and no watering is kept for afterwards.
  claim if is_in_delay {
    not is_pump_connected(controller)
      and watering(controller).still_owed == 0
      and controller.scheduler?.due_steps == 0
  }

  controller.delay_for_rain(hours)
  for done, input in inputs {
    invariant controller.scheduler?.rain_delay_left == max(hours * 36_000 - done, 0)

    _ = apply(edit controller, input)
  }

  before = controller.today().rain_delay_steps
  _ = apply(edit controller, last)
  is_new_day = controller.today().steps == 1
  controller.today().rain_delay_steps - if is_new_day { 0 } else { before }
}

spec fn has_plan(controller: Controller) -> Bool { controller.today().watering_steps is not none }

fn watering(controller: Controller) -> WateringSteps {
  controller.today().watering_steps else WateringSteps {}
}

// Whether the latest step added to the time made up, which was `before`.
fn has_made_up_more(controller: Controller, before: Size) -> Bool {
  is_new_day = controller.today().steps == 1
  watering(controller).made_up > if is_new_day { 0 } else { before }
}

spec fn is_spare(battery: Settings, step: Step) -> Bool {
  not step.drive.is_pump_connected
    and step.sensed is some(reading)
    and solar.has_spare_sun(battery, step.stage, reading)
}

// Whatever voltage the panel shows, a running converter stops after ten seconds without current, or
// after five minutes if it's sweeping. Returns whether it stopped.
pub fn run_without_current(edit controller: Controller, inputs: [Input]) -> Bool {
  proved require controller.drive().ratio > 0
  proved require every input in inputs {
    if input.sensed is some(reading) { reading.panel_current < 10 }
  }

  spec was_sweeping = (old controller).tracker.is_sweeping()

  claim if inputs.size >= 3_000 { result }
  claim if inputs.size >= 100 and not was_sweeping { result }

  for done, input in inputs {
    invariant controller.drive().ratio > 0
    invariant controller.daylight.fruitless_steps - controller.daylight.undone_steps >= done
    invariant was_sweeping or not controller.tracker.is_sweeping()

    if apply(edit controller, input).ratio == 0 { return true }
  }

  false
}

// Runs from any moment for as long as the twilight is steady: no reading shows 10 mA, and the idle
// panel stays between `low` and 200 mV more. Returns how many readings found the converter on.
pub fn run_in_twilight(edit controller: Controller, low: Millivolts, inputs: [Input]) -> Int {
  proved require inputs.size <= 36_000

  spec may_fail = inputs.any(input => input.sensed is none)

  // That's at most 15 minutes of any hour, or 20 of one that has a failed reading, whatever the
  // settings and the battery.
  claim result <= if may_fail { 12_000 } else { 9_000 }

  var on = 0
  spec var overtime = 0  // Those of them that came after ten seconds without current.
  for done, input in inputs {
    spec daylight = controller.daylight
    spec this_try = min(daylight.fruitless_steps, 100)
    spec this_overtime = daylight.fruitless_steps - this_try
    spec may_rise = daylight.lowest_idle_voltage is some(lowest) and lowest < low

    // The light can seem to grow only once, and before any overtime. That may restart one try.
    invariant if may_rise { overtime == 0 }

    // Apart from overtime, every 100 steps of running are followed by 599 of rest.
    invariant 699 * (on - overtime) + 100 * overtime
      <= 100 * (done + daylight.rest_left) + 599 * (this_try + if may_rise { 0 } else { 100 })
    invariant if daylight.is_resting() { on == 0 or this_try == 0 }

    // Each step of overtime adds 24 to the wait, unless that outlasts the hour.
    invariant 25 * overtime <= done + daylight.wait_left + 24 * this_overtime
      or done + daylight.wait_left > 36_000
    invariant 0 <= overtime <= (if may_fail { 7_105 } else { 4_225 }) and 0 <= on <= done

    // Time that was given back before the run can help only its first try.
    invariant if not may_fail and daylight.undone_steps > 0 {
      overtime <= daylight.fruitless_steps - daylight.undone_steps
    }

    is_on = controller.drive().ratio > 0
    if input.sensed is some(reading) {
      is_steady = is_on or low <= reading.panel_voltage <= low + 200
      if reading.panel_current >= 10 or not is_steady { break }
      if is_on { on += 1 }
      spec overtime += if is_on and this_try == 100 { 1 } else { 0 }
    }

    _ = apply(edit controller, input)
  }

  on
}

// Runs from any moment when the converter is off until it starts, and returns the steps taken.
pub fn run_to_start(edit controller: Controller, inputs: [Input]) -> List<Step> {
  proved require controller.drive().ratio == 0
  proved require every input in inputs { input.sensed is not none }  // A rest counts only readings.

  spec battery = old controller.settings

  // No rest outlasts a minute. After that, any step with light and room in the battery starts it.
  claim if controller.drive().ratio == 0 {
    result.size == inputs.size
      and every at in 599..result.size { not invites_start(battery, result[at]) }
  }

  var steps = List<Step>()
  for done, input in inputs {
    invariant controller.drive().ratio == 0
    invariant controller.daylight.rest_left <= max(599 - done, 0)

    steps.push(take_step(edit controller, input))
    if controller.drive().ratio > 0 { break }
  }

  steps
}

spec fn invites_start(battery: Settings, step: Step) -> Bool {
  step.sensed is some(reading)
    and reading.panel_voltage > reading.battery_voltage + 2_000
    and solar.may_run(battery, step.stage, reading)
    and not is_at_limit(battery, step)
}

// Runs from any moment outside a sweep until the way back from it is over, which is where
// `run_between_sweeps` begins. Returns how many steps that took.
pub fn run_back_from_sweep(edit controller: Controller, inputs: [Input]) -> Int {
  proved require not controller.tracker.is_sweeping()

  claim not controller.tracker.is_sweeping()
  claim result == inputs.size or not controller.tracker.is_returning()

  // Each step lowers the ratio, so it takes at most 15 minutes and 50 seconds.
  claim result <= 9_500

  for done, input in inputs {
    invariant not controller.tracker.is_sweeping() and done <= 9_500
    invariant if controller.tracker.is_returning() { controller.drive().ratio <= 9_500 - done }

    if not controller.tracker.is_returning() { return done }
    _ = apply(edit controller, input)
  }

  inputs.size
}

// Runs from any moment between sweeps until the converter is switched off, as it is before each
// one. Returns the steps taken.
pub fn run_between_sweeps(edit controller: Controller, inputs: [Input]) -> List<Step> {
  proved require not controller.tracker.is_sweeping() and not controller.tracker.is_returning()

  spec battery = old controller.settings

  claim result.size == inputs.size or controller.drive().ratio == 0

  // Only a battery at its limit puts that off for more than five minutes, and three steps.
  claim streak(result, step => not is_at_limit(battery, step)) <= 3_003

  // However often it meets one, a sweep that's due then waits only for ten seconds clear of it.
  claim result.size <= 3_003 or streak(result, step => not is_at_limit(battery, step)) <= 101

  var steps = List<Step>()
  for done, input in inputs {
    invariant steps.size == done and controller.settings == battery
    invariant controller.tracker.is_due_within(
      max(3_003 - done, 101 - streak(steps, step => not is_at_limit(battery, step)))
    )

    if controller.drive().ratio == 0 { break }
    steps.push(take_step(edit controller, input))
  }

  steps
}

// Starts the converter with `first`, and runs until the sweep ends. Returns the steps after
// `first`.
pub fn run_sweep(edit controller: Controller, first: Input, inputs: [Input]) -> List<Step> {
  proved require controller.drive().ratio == 0

  spec battery = old controller.settings

  // Every start is a sweep, and it goes on for as long as there's light and room in the battery,
  // right up to the highest ratio. Only starting or stopping the pump ends it sooner.
  claim if result.last() is some(last) {
    if controller.tracker.is_sweeping() {
      result.size == inputs.size
    } else {
      last.drive.ratio == 9_500
        or not has_light_and_room(battery, last)
        or may_feed_surge(battery, last)
        or (last.drive.is_pump_connected and not is_pump_connected(controller))
    }
  } else {
    inputs.is_empty() or controller.drive().ratio == 0
  }

  // It begins with the panel at its idle voltage, where no light can make it give much current.
  claim if result.first() is some(start) {
    first.sensed is some(idle)
      and start.drive.ratio <= max(idle.battery_voltage * 10_000 / max(idle.panel_voltage, 1), 1)
  }

  // It rises in every step, and never by more than about 3%.
  claim every at in 1..result.size { is_small_rise(result[at - 1].drive, result[at].drive) }

  var steps = List<Step>()
  start = apply(edit controller, first)
  if start.ratio == 0 { return steps }
  for input in inputs {
    invariant controller.tracker.is_sweeping() and controller.settings == battery
    invariant if steps.last() is some(last) { is_small_rise(last.drive, controller.drive()) }

    step = take_step(edit controller, input)
    prove if step.drive.ratio < 9_500 and has_light_and_room(battery, step) {
      controller.tracker.is_sweeping()
        or may_feed_surge(battery, step)
        or (step.drive.is_pump_connected and not is_pump_connected(controller))
    }

    steps.push(step)
    if not controller.tracker.is_sweeping() { break }
  }

  steps
}

// Runs from any moment for as long as the converter is on at no more than `ceiling`, and returns
// how many steps that was.
pub fn run_under(edit controller: Controller, ceiling: Ratio, inputs: [Input]) -> Int {
  // It never leaps to a ratio that it hasn't been up to in the last three seconds.
  claim if result >= 28 { controller.drive().ratio <= ceiling + ceiling / 32 + 1 }

  for done, input in inputs {
    invariant controller.tracker.is_done_jumping_within(26 - done, ceiling)
    invariant done < 28 or controller.drive().ratio <= ceiling + ceiling / 32 + 1

    if not (0 < controller.drive().ratio <= ceiling) { return done }
    _ = apply(edit controller, input)
  }

  inputs.size
}

spec fn is_at_limit(battery: Settings, step: Step) -> Bool {
  step.sensed is some(reading) and solar.is_over_target(battery, step.stage, reading)
}

spec fn has_light_and_room(battery: Settings, step: Step) -> Bool {
  step.sensed is some(reading)
    and reading.panel_current >= 10
    and solar.may_run(battery, step.stage, reading)
    and not is_at_limit(battery, step)
}

spec fn may_feed_surge(battery: Settings, step: Step) -> Bool {
  step.was_pump_starting and step.sensed is some(reading) and solar.needs_pump(battery, reading)
}

spec fn is_small_rise(before: Drive, after: Drive) -> Bool {
  before.ratio < after.ratio <= before.ratio + before.ratio / 32 + 1
}

// What the panel showed in a sweep, and the false peaks counted between its start and the next's.
pub data Finding { samples: List<Sample>, false_peaks: Int }

// Runs from any moment when the converter is off, as it is at first, until it's off again. Every
// step of a controller's life is in one such run.
pub fn run_to_next_sweep(edit controller: Controller, first: Input, inputs: [Input]) -> Finding {
  proved require controller.drive().ratio == 0

  // The day's count rises only after a sweep whose own readings show a ledge, and then only by one.
  claim result.false_peaks == 0 or (result.false_peaks == 1 and curve.shows_ledge(result.samples))

  var samples: List<Sample> = [Sample { voltage: first.sensed?.panel_voltage else 0, current: 0 }]
  var false_peaks = count_step(edit controller, first)
  for input in inputs {
    invariant controller.tracker.goes_by(samples)
    invariant false_peaks == 0
      or (false_peaks == 1
        and curve.shows_ledge(samples)
        and controller.tracker.is_done_with_sweep())

    if controller.drive().ratio == 0 { break }
    if controller.tracker.is_sweeping() and input.sensed is some(reading) {
      samples.push(Sample { voltage: reading.panel_voltage, current: reading.panel_current })
    }

    false_peaks += count_step(edit controller, input)
  }

  Finding { samples, false_peaks }
}

// Takes a step, and returns what it added to the day's count of false peaks.
fn count_step(edit controller: Controller, input: Input) -> Int {
  before = controller.today().false_peaks
  _ = apply(edit controller, input)
  is_new_day = controller.today().steps == 1
  controller.today().false_peaks - if is_new_day { 0 } else { before }
}

// Takes two steps, and returns whether the second added a false peak to the day's count.
pub fn run_to_false_peak(edit controller: Controller, first: Input, second: Input) -> Bool {
  // It does so only if the panel's power really rose, whichever way the sensors were out.
  claim if result {
    first.sensed is some(before) and second.sensed is some(after) and really_rose(before, after)
  }

  _ = apply(edit controller, first)
  var count = controller.today().false_peaks
  _ = apply(edit controller, second)
  if controller.today().steps == 1 { count = 0 }  // A new day has begun.

  // The tracker compares the worst case, and the lemma shows that this covers every other.
  prove if controller.today().false_peaks > count {
    first.sensed is some(before) and second.sensed is some(after) and rose_at_worst(before, after)
  }

  if first.sensed is some(before) and second.sensed is some(after) {
    proof worst_case_is_enough(before, after)
  }

  controller.today().false_peaks > count
}

proof fn worst_case_is_enough(before: Reading, after: Reading) {
  claim if rose_at_worst(before, after) { really_rose(before, after) }
}

// The worst case is a first reading that's too low, and a second that's too high.
spec fn rose_at_worst(before: Reading, after: Reading) -> Bool {
  max(after.panel_voltage - 8, 0) * max(after.panel_current - 8, 0)
    > (before.panel_voltage + 8) * (before.panel_current + 8)
}

spec fn really_rose(before: Reading, after: Reading) -> Bool {
  every low: Truth, high: Truth {
    if could_show(low, before) and could_show(high, after) {
      high.millivolts * high.milliamps > low.millivolts * low.milliamps
    }
  }
}

// What the panel is really giving.
data Truth { millivolts: Size, milliamps: Size }

spec fn could_show(truth: Truth, reading: Reading) -> Bool {
  (reading.panel_voltage - truth.millivolts).abs() <= 8
    and (reading.panel_current - truth.milliamps).abs() <= 8
}
