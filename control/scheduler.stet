// Decides when the pump waters, and makes up from spare sun what a low battery prevented.
//
// The clock only says when a watering falls due. Its length is counted in steps, as a rain delay's
// is, so setting the clock can't stretch either or cut it short.

import ./plan { Plan, max_waterings }
import ./units { MinuteOfDay, SignedMilliamps, max_day_steps, steps_per_hour, steps_per_minute }

const make_up_delay = 5 * steps_per_minute

// Spare sun may not be enough for the pump, and only trying can tell. This is how long a try may
// draw on the battery, which also sees it through the sweeps.
const max_drain_steps = steps_per_minute

// A wrong day number can't be told from a new day, so this is what keeps a watering from repeating.
const min_gap = 12 * steps_per_hour

// It takes a clock that runs at twice its speed, for millions of years, to have this much due.
const max_due_steps = 1 << 56

const max_delay_hours = 72

pub table BadRainDelay | advice: Str {
  no_plan              | "a rain delay needs a plan, so use Controller.with_plan"
  out_of_range         | "a rain delay must be from 0 to 72 hours"
}

pub BadRainDelay is Shown {
  fn text(self) -> Text { @advice }
}

// A day's watering, in steps. The first two add up to the other four.
pub data WateringSteps {
  owed_before: Size = 0,
  planned: Size = 0,
  on_time: Size = 0,
  made_up: Size = 0,
  given_up: Size = 0,  // Missed beyond what may be owed, or owed when a rain delay began.
  still_owed: Size = 0,
}

// What one step has found out about the battery and the sun.
pub data Conditions {
  is_pump_allowed: Bool,
  is_sun_spare: Bool,
  battery_current: SignedMilliamps?,  // None if the reading failed.
}

pub type Job = waiting | following_plan | making_up

pub type Scheduler {
  pub readonly plan: Plan,
  pub readonly job: Job = :waiting,
  // Which of the plan's slots have fallen due today, or been skipped as too soon.
  pub readonly has_had_turn: [Bool; max_waterings] = [false; max_waterings],
  // The steps until each may fall due again.
  pub readonly gaps_left: [Size; max_waterings] = [0; max_waterings],
  // What's left of the watering that's under way, and of any that follow it.
  pub readonly due_steps: Size = 0,
  pub readonly today: WateringSteps = WateringSteps {},
  pub readonly spare_steps: Size = 0,      // Unbroken spare sun with the pump off.
  pub readonly drain_steps: Size = 0,      // This try's readings that failed or showed a discharge.
  pub readonly rain_delay_left: Size = 0,  // In steps, counting from the next.
} where spare_steps <= make_up_delay and drain_steps < max_drain_steps
  claim @today.owed_before + @today.planned
    == @today.on_time + @today.made_up + @today.given_up + @today.still_owed
  claim @today.on_time <= @today.planned
  claim @today.owed_before <= @plan.steps() and @today.still_owed <= @plan.steps()

pub fn Scheduler.new(daily: Plan) -> Scheduler { Scheduler { plan: daily } }

pub fn Scheduler.is_watering(self) -> Bool { @job != :waiting }

pub spec fn Scheduler.steps_counted(self) -> Int { @today.planned + @today.made_up }

// Whether `after` is `before` with this much rain delay left, and no other change.
pub spec fn is_delayed_by(before: Scheduler, after: Scheduler, steps: Int) -> Bool {
  after.rain_delay_left == steps
    and identical(after, Scheduler { ..before, rain_delay_left: after.rain_delay_left })
}

// Whether the next step is under a rain delay.
pub fn Scheduler.is_rain_delayed(self) -> Bool { @rain_delay_left > 0 }

// Nothing is dropped until the next step, since another call may replace this one before then.
pub fn Scheduler.delay_for_rain(edit self, hours: Int) fails BadRainDelay {
  if not (0 <= hours <= max_delay_hours) { fail :out_of_range }
  @rain_delay_left = hours * steps_per_hour
}

pub fn Scheduler.begin_day(edit self) {
  @has_had_turn = [false; max_waterings]
  @today = WateringSteps { owed_before: @today.still_owed, still_owed: @today.still_owed }
}

pub inline fn Scheduler.step(edit self, minute: MinuteOfDay, conditions: Conditions) {
  proved require @steps_counted() < max_day_steps

  @watch_clock(minute)
  @watch_battery(conditions.is_sun_spare, conditions.battery_current)
  has_sun = @job == :making_up or @spare_steps == make_up_delay
  if @is_rain_delayed() {
    @leave_to_rain()
  } else if @due_steps > 0 {
    @follow_plan(conditions.is_pump_allowed)
  } else if @today.still_owed > 0 and conditions.is_pump_allowed and has_sun {
    @job = :making_up
    @today.still_owed -= 1
    @today.made_up += 1
  } else {
    @job = :waiting
  }
}

fn Scheduler.watch_clock(edit self, minute: MinuteOfDay) {
  for at in 0..max_waterings {
    @gaps_left[at] = max(@gaps_left[at] - 1, 0)
    if @plan.slots[at].start == minute and not @has_had_turn[at] {
      @has_had_turn[at] = true
      if @gaps_left[at] == 0 {
        @gaps_left[at] = min_gap
        @due_steps = min(@due_steps + @plan.slots[at].steps, max_due_steps)
      }
    }
  }
}

// The reading was taken during the job that the last step chose. It may end a try at making up.
fn Scheduler.watch_battery(edit self, is_sun_spare: Bool, battery_current: SignedMilliamps?) {
  is_spare = is_sun_spare and @job == :waiting
  @spare_steps = if is_spare { min(@spare_steps + 1, make_up_delay) } else { 0 }

  if @job != :making_up {
    @drain_steps = 0
  } else if not (battery_current is some(current) and current >= 0) {
    if @drain_steps + 1 < max_drain_steps { @drain_steps += 1 } else { @job = :waiting }
  }
}

// The rain has done the watering, both what's due and what's owed.
fn Scheduler.leave_to_rain(edit self) {
  proved require @is_rain_delayed() and @steps_counted() < max_day_steps

  @job = :waiting
  @rain_delay_left -= 1
  @due_steps = 0
  @today.given_up += @today.still_owed  // Or the day's times wouldn't add up.
  @today.still_owed = 0
}

fn Scheduler.follow_plan(edit self, is_pump_allowed: Bool) {
  proved require @due_steps > 0 and @steps_counted() < max_day_steps

  @job = if is_pump_allowed { :following_plan } else { :waiting }
  @due_steps -= 1
  @today.planned += 1
  if is_pump_allowed {
    @today.on_time += 1
  } else if @today.still_owed < @plan.steps() {
    @today.still_owed += 1
  } else {
    @today.given_up += 1  // Or a dull week would end in a flood.
  }
}
