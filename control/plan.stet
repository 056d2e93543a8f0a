// The waterings that are wanted each day.

import ./units { MinuteOfDay, minutes_per_day, steps_per_minute }

pub const max_waterings = 4

pub data Watering { start: MinuteOfDay, minutes: Int }

pub table BadPlan | advice: Str {
  empty           | "a plan must have at least one watering"
  too_many        | "a plan must have at most four waterings"
  too_short       | "each watering must last at least a minute"
  past_midnight   | "each watering must end by midnight"
  overlap         | "each watering must end by the time that the next begins"
}

pub BadPlan is Shown {
  fn text(self) -> Text { @advice }
}

type Length = Int where 0 <= it <= minutes_per_day * steps_per_minute

// One that the plan doesn't use has no steps.
pub data Slot { start: MinuteOfDay = 0, steps: Length = 0 }

pub type Plan { pub readonly slots: [Slot; max_waterings] }

pub fn Plan.new(waterings: [Watering]) -> Plan fails BadPlan {
  if waterings.is_empty() { fail :empty }
  if waterings.size > max_waterings { fail :too_many }

  var slots = [Slot {}; max_waterings]
  for at, watering in waterings {
    if watering.minutes < 1 { fail :too_short }
    if watering.minutes > minutes_per_day - watering.start { fail :past_midnight }
    if waterings[..at].any(other => watering.overlaps(other)) { fail :overlap }
    slots[at] = Slot { start: watering.start, steps: watering.minutes * steps_per_minute }
  }

  Plan { slots }
}

// The length of one day's plan.
pub fn Plan.steps(self) -> Size { @slots.sum(slot => slot.steps) }

fn Watering.overlaps(self, other: Watering) -> Bool {
  other.start - @start < @minutes and @start - other.start < other.minutes
}
