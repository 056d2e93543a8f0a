// Keeps the record of each day: the energy of each hour, and what the controller was doing.
//
// Like a household meter, it counts whole units and carries the fraction on, even past midnight.
// So nothing is lost to rounding, and the hours add up to the day.

import ../control/scheduler { WateringSteps }
import ../control/stages { Stage }
import ../control/units { Microwatts, MinuteOfDay, max_day_steps, max_power, steps_per_hour }

// A milliwatt-hour, in microwatt-steps.
const energy_unit = 1_000 * steps_per_hour
const max_units_per_step = max_power / energy_unit + 1

pub type MilliwattHours = Size

// The local time. `day` is any number that changes at midnight.
pub data Time { day: Int, minute: MinuteOfDay }

// What set the harvest in one step.
pub type Activity = dark | tracking | current_limit | voltage_limit | temperature_limit | no_reading
const activity_count = Activity.all.size

// What happened in one step.
pub data Entry {
  power: Microwatts,
  activity: Activity,
  stage: Stage = :fast,
  is_pump_allowed: Bool = true,
  left_false_peak: Bool = false,
}

pub type Day {
  pub readonly number: Int,
  pub readonly energy: MilliwattHours = 0,
  pub readonly hourly_energy: [MilliwattHours; 24] = [0; 24],
  pub readonly steps: Size = 0,
  // For each hour, the steps spent on each Activity, in the order of `Activity.all`.
  pub readonly hourly_steps: [[Size; activity_count]; 24] = [[0; activity_count]; 24],
  pub readonly stage: Stage = :fast,  // After the latest step.
  pub readonly false_peaks: Size = 0,
  pub readonly pump_off_steps: Size = 0,  // Those in which the battery's protection forbade it.
  pub readonly rain_delay_steps: Size = 0,
  pub readonly watering_steps: WateringSteps? = none,  // None without a plan.
  // When each of these first happened.
  pub readonly topping_began: MinuteOfDay? = none,
  pub readonly charge_finished: MinuteOfDay? = none,
  pub readonly pump_off_from: MinuteOfDay? = none,
  pub readonly rain_delay_from: MinuteOfDay? = none,
  // Whether a charge finished before topping began. The times can't say, if the clock was set.
  pub readonly finished_before_topping: Bool = false,
}
  claim @energy == @hourly_energy.sum()
  claim @steps <= max_day_steps and @energy <= @steps * max_units_per_step
  claim @false_peaks <= @steps and @pump_off_steps <= @steps and @rain_delay_steps <= @steps
  claim every counts in @hourly_steps {
    every count in counts { count <= @steps }
  }

pub type Meter {
  pub readonly today: Day = Day { number: 0 },
  pub readonly finished: Day? = none,
  pub readonly fraction: Size = 0,
} where fraction < energy_unit

pub fn Meter.new() -> Meter { Meter {} }

// Whether `after` is `before` with one step at this power added to the right hour, and nothing
// lost.
pub spec fn is_recorded(before: Meter, after: Meter, time: Time, power: Int) -> Bool {
  is_same_day = before.today.number == time.day and before.today.steps < 48 * 36_000
  added = after.today.energy - if is_same_day { before.today.energy } else { 0 }
  is_closed = not is_same_day and before.today.steps > 0
  after.today.number == time.day
    and added * 36_000_000 + after.fraction == before.fraction + power
    and after.finished == (if is_closed { some(before.today) } else { before.finished })
    and every hour in 0..24 {
      kept = if is_same_day { before.today.hourly_energy[hour] } else { 0 }
      after.today.hourly_energy[hour] == kept + if hour == time.minute / 60 { added } else { 0 }
    }
}

pub fn Meter.record(edit self, time: Time, entry: Entry) {
  claim is_recorded(old self, self, time, entry.power)

  if time.day != @today.number or @today.steps == max_day_steps {
    if @today.steps > 0 { @finished = @today }
    @today = Day { number: time.day, stage: @today.stage }
  }

  unrecorded = @fraction + entry.power
  @fraction = unrecorded % energy_unit
  @today.add(time.minute, unrecorded / energy_unit, entry)
}

// Whether the step that was just recorded is its day's first. The clock can't say, since a day also
// ends if the clock has stopped.
pub fn Meter.is_new_day(self) -> Bool { @today.steps == 1 }

// Sets the day's watering so far. It follows `record`, which may have begun a new day.
pub fn Meter.record_watering(edit self, steps: WateringSteps) { @today.watering_steps = steps }

// Counts the step that was just recorded as under a rain delay.
pub fn Meter.record_rain_delay(edit self, minute: MinuteOfDay) {
  proved require @today.rain_delay_steps < @today.steps

  @today.rain_delay_steps += 1
  @today.rain_delay_from = @today.rain_delay_from else minute
}

pub fn Meter.take_finished(edit self) -> Day? { @finished.take() }

fn Day.add(edit self, minute: MinuteOfDay, energy: MilliwattHours, entry: Entry) {
  proved require @steps < max_day_steps and energy <= max_units_per_step

  hour = minute / 60
  @energy += energy
  @hourly_energy[hour] += energy
  @steps += 1
  @hourly_steps[hour][Int(entry.activity)] += 1
  if entry.left_false_peak { @false_peaks += 1 }
  if entry.stage != @stage {
    @stage = entry.stage
    if @stage == :topping { @topping_began = @topping_began else minute }
    if @stage == :maintenance { @charge_finished = @charge_finished else minute }
    if @stage == :maintenance and @topping_began is none { @finished_before_topping = true }
  }

  if not entry.is_pump_allowed {
    @pump_off_steps += 1
    @pump_off_from = @pump_off_from else minute
  }
}
