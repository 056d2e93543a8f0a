// A plan's record, its 12 hours, making up and rain delays.

part of proved

spec fn has_plan(controller: Controller) -> Bool { controller.today().watering_steps is not none }

fn watering(controller: Controller) -> WateringSteps {
  controller.today().watering_steps else WateringSteps {}
}

// Takes any step of a controller that has a plan, and returns the day's watering after it.
pub fn run_planned_step(edit controller: Controller, input: Input) -> WateringSteps {
  proved require has_plan(controller)

  spec day = (old controller).today()
  spec is_same_day = day.number == input.time.day and day.steps < 48 * 36_000
  spec before = watering(old controller)

  claim has_plan(controller)

  // No watering is lost from the record, or invented.
  claim result.owed_before + result.planned
    == result.on_time + result.made_up + result.given_up + result.still_owed
  claim result.owed_before == if is_same_day { before.owed_before } else { before.still_owed }

  // The step counts as watered just if it has the switch on.
  claim result.on_time + result.made_up
    == (if is_same_day { before.on_time + before.made_up } else { 0 })
      + Int(is_pump_connected(controller))

  _ = apply(edit controller, input)
  watering(controller)
}

spec fn steps_if_shown(slot: Slot, inputs: [Input]) -> Int {
  if inputs.any(input => input.time.minute == slot.start) { slot.steps } else { 0 }
}

// Runs from any moment for up to 12 hours. Returns the steps that were recorded as planned, which
// are all that's watered on time or comes to be owed.
pub fn run_half_a_day(edit controller: Controller, inputs: [Input]) -> Int {
  proved require has_plan(controller) and inputs.size <= 12 * 36_000

  // Beyond what was already due, each watering whose minute the clock shows comes at most once.
  claim old controller.scheduler is some(before)
    and result <= before.due_steps + before.plan.slots.sum(slot => steps_if_shown(slot, inputs))

  var planned = 0
  for done, input in inputs {
    // Each watering that has fallen due in the run can't do so again before its end.
    invariant old controller.scheduler is some(first)
      and controller.scheduler is some(now)
      and now.plan == first.plan
      and planned + now.due_steps
        <= first.due_steps + [0, 1, 2, 3].sum(at => {
          if now.gaps_left[at] > 432_000 - done {
            steps_if_shown(now.plan.slots[at], inputs)
          } else {
            0
          }
        })

    before = watering(controller).planned
    _ = apply(edit controller, input)
    planned += added_by_step(controller, before, watering(controller).planned)
  }

  planned
}

// Whether the latest step added to the time made up, which was `before`.
fn has_made_up_more(controller: Controller, before: Size) -> Bool {
  added_by_step(controller, before, watering(controller).made_up) > 0
}

// Runs from any moment for as long as each step is made up. Returns how many of the readings that
// followed such a step failed, or showed the battery discharging.
pub fn run_making_up(edit controller: Controller, inputs: [Input]) -> Int {
  claim result <= 600

  var drained = 0
  for done, input in inputs {
    invariant if done == 0 {
      drained == 0
    } else {
      controller.scheduler is some(schedule)
        and schedule.job == :making_up
        and drained <= schedule.drain_steps
    }

    if done > 0 and (input.sensed?.battery_current else -1) < 0 { drained += 1 }
    made_up = watering(controller).made_up
    _ = apply(edit controller, input)
    if not has_made_up_more(controller, made_up) { break }
  }

  drained
}

spec fn is_spare(battery: Settings, step: Step) -> Bool {
  not step.drive.is_pump_connected
    and step.sensed is some(reading)
    and solar.has_spare_sun(battery, step.stage, reading)
}

// Runs a new controller until a try at making up begins, other than in the first `from` steps.
// Returns the steps taken, or none if no such try begins.
pub fn run_to_making_up(edit controller: Controller, from: Int, inputs: [Input]) -> List<Step>? {
  proved require controller.scheduler?.spare_steps == 0 and not is_pump_connected(controller)

  spec battery = old controller.settings

  // Every try needs its own five unbroken minutes of spare sun with the pump off.
  claim if result is some(taken) { streak(taken, step => is_spare(battery, step)) >= 3_000 }

  var steps = List<Step>(), was_making_up = false
  for done, input in inputs {
    invariant controller.settings == battery and steps.size == done
    invariant controller.scheduler is some(schedule)
      and schedule.spare_steps <= streak(steps, step => is_spare(battery, step))
      and was_making_up == (schedule.job == :making_up)

    made_up = watering(controller).made_up
    steps.push(take_step(edit controller, input))
    is_making_up = has_made_up_more(controller, made_up)
    if is_making_up and not was_making_up and done >= from { return steps }
    was_making_up = is_making_up
  }

  none
}

// From any moment, asks for a rain delay that isn't replaced, and takes the steps of `inputs` and
// then `last`. Returns what `last` added to the day's time under a delay.
pub fn run_rain_delay(
  edit controller: Controller,
  hours: Int,
  inputs: [Input],
  last: Input,
) -> Int {
  proved require has_plan(controller) and 0 <= hours <= 72
  proved require every input in inputs { input.rain_delay_hours is none }
  proved require last.rain_delay_hours is none

  spec is_in_delay = inputs.size < hours * 36_000

  // It lasts exactly its hours, whatever the clock does.
  claim succeeds and result == Int(is_in_delay)

  // At each of its steps the pump is off, and no watering is kept for afterwards.
  claim if is_in_delay {
    not is_pump_connected(controller)
      and watering(controller).still_owed == 0
      and controller.scheduler?.due_steps == 0
  }

  controller.delay_for_rain(hours)
  for done, input in inputs {
    invariant controller.scheduler?.rain_delay_left == max(hours * 36_000 - done, 0)

    _ = apply(edit controller, input)
  }

  before = controller.today().rain_delay_steps
  _ = apply(edit controller, last)
  added_by_step(controller, before, controller.today().rain_delay_steps)
}
