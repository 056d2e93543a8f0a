// Decides when the pump waters.
//
// The clock only says when a watering falls due. Its length is counted in steps, so setting the
// clock can't stretch it or cut it short.

import ./plan { Plan, max_waterings }
import ./units { MinuteOfDay }

// It takes a clock whose day changes at every step, for centuries, to have this much due.
const max_due_steps = 1 << 56

pub type Scheduler {
  pub readonly plan: Plan,
  pub readonly is_watering: Bool = false,
  // For each of the plan's slots, whether it has today.
  pub readonly has_fallen_due: [Bool; max_waterings] = [false; max_waterings],
  // What's left of the watering that's under way, and of any that follow it.
  pub readonly due_steps: Size = 0,
}

pub fn Scheduler.new(daily: Plan) -> Scheduler { Scheduler { plan: daily } }

pub fn Scheduler.begin_day(edit self) { @has_fallen_due = [false; max_waterings] }

// `is_allowed` is whether the battery's protection lets the pump run.
pub fn Scheduler.step(edit self, minute: MinuteOfDay, is_allowed: Bool) {
  @watch_clock(minute)
  @is_watering = @due_steps > 0 and is_allowed
  if @due_steps > 0 { @due_steps -= 1 }
}

fn Scheduler.watch_clock(edit self, minute: MinuteOfDay) {
  for at in 0..max_waterings {
    if @plan.slots[at].start == minute and not @has_fallen_due[at] {
      @has_fallen_due[at] = true
      @due_steps = min(@due_steps + @plan.slots[at].steps, max_due_steps)
    }
  }
}
