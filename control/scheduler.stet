// Decides when the pump waters, and keeps account of the watering that's missed.
//
// The clock only says when a watering falls due. Its length is counted in steps, so setting the
// clock can't stretch it or cut it short.

import ./plan { Plan, max_waterings }
import ./units { MinuteOfDay }

// It takes a clock whose day changes at every step, for centuries, to have this much due.
const max_due_steps = 1 << 56

// A day's watering, in steps. The first two add up to the other four.
pub data WateringSteps {
  owed_before: Size = 0,
  planned: Size = 0,
  on_time: Size = 0,
  made_up: Size = 0,
  given_up: Size = 0,
  still_owed: Size = 0,
}

pub type Scheduler {
  pub readonly plan: Plan,
  pub readonly is_watering: Bool = false,
  // For each of the plan's slots, whether it has today.
  pub readonly has_fallen_due: [Bool; max_waterings] = [false; max_waterings],
  // What's left of the watering that's under way, and of any that follow it.
  pub readonly due_steps: Size = 0,
  pub readonly today: WateringSteps = WateringSteps {},
}
  claim @today.owed_before + @today.planned
    == @today.on_time + @today.made_up + @today.given_up + @today.still_owed
  claim @today.owed_before <= @plan.steps() and @today.still_owed <= @plan.steps()

pub fn Scheduler.new(daily: Plan) -> Scheduler { Scheduler { plan: daily } }

pub fn Scheduler.begin_day(edit self) {
  @has_fallen_due = [false; max_waterings]
  @today = WateringSteps { owed_before: @today.still_owed, still_owed: @today.still_owed }
}

// `is_allowed` is whether the battery's protection lets the pump run.
pub fn Scheduler.step(edit self, minute: MinuteOfDay, is_allowed: Bool) {
  @watch_clock(minute)
  @is_watering = @due_steps > 0 and is_allowed
  if @due_steps > 0 { @follow_plan(is_allowed) }
}

fn Scheduler.watch_clock(edit self, minute: MinuteOfDay) {
  for at in 0..max_waterings {
    if @plan.slots[at].start == minute and not @has_fallen_due[at] {
      @has_fallen_due[at] = true
      @due_steps = min(@due_steps + @plan.slots[at].steps, max_due_steps)
    }
  }
}

fn Scheduler.follow_plan(edit self, is_allowed: Bool) {
  proved require @due_steps > 0

  @due_steps -= 1
  @today.planned += 1
  if is_allowed {
    @today.on_time += 1
  } else if @today.still_owed < @plan.steps() {
    @today.still_owed += 1
  } else {
    @today.given_up += 1  // Or a dull week would end in a flood.
  }
}
