// Compares a controller that has a plan with a plain model of the rules for watering.

import random { Rng }
import ./control/samples { at_night, usual }
import ./solar { Controller, Reading, Time, Watering, WateringSteps }

type Model {
  plan: List<Watering>,
  day: Int = 0,
  seen_minutes: Set<Int> = Set(),
  last_due: Map<Int, Duration> = Map(),  // By the watering's start.
  queue: List<Int> = [],                 // The steps left of each watering that has fallen due.
  times: WateringSteps = WateringSteps {},
  is_on: Bool = false,
  spare_readings: Int = 0,
  bad_readings: Int? = none,  // None unless it's making up.
  elapsed: Duration = 0s,
  asked_hours: Int? = none,  // The last rain delay that was asked for since the last step.
  rain_ends: Duration = 0s,
  rain_minutes: List<Int> = [],  // What the clock showed at each of today's steps under a delay.
}

fn Model.begin_asked_delay(edit self) {
  hours = @asked_hours.take() else return
  @rain_ends = @elapsed + hours * 1h
  if hours == 0 { return }
  @queue.clear()
  @times.given_up += replace(edit @times.still_owed, 0)
}

fn Model.read_clock(edit self, time: Time) {
  if time.day != @day {
    @day = time.day
    @seen_minutes = Set()
    @rain_minutes.clear()
    @times = WateringSteps { owed_before: @times.still_owed, still_owed: @times.still_owed }
  }

  @begin_asked_delay()
  is_delayed = @elapsed < @rain_ends
  if is_delayed { @rain_minutes.push(time.minute) }
  @elapsed += 100ms

  if @seen_minutes.has(time.minute) { return }
  @seen_minutes.add(time.minute)
  for watering in @plan {
    if watering.start != time.minute { continue }
    if @last_due.get(watering.start) is some(last) and @elapsed - last < 12h { continue }
    @last_due[watering.start] = @elapsed
    if not is_delayed { @queue.push(watering.minutes * 600) }
  }
}

fn Model.read_sensors(edit self, sensed: Reading?, stage_voltage: Int) {
  is_spare = sensed is some(reading)
    and -20 <= reading.battery_temperature <= 50
    and reading.battery_voltage >= stage_voltage - 24 * (reading.battery_temperature - 25) - 50
    and reading.panel_voltage > reading.battery_voltage + 2_000
  @spare_readings = if is_spare and not @is_on { @spare_readings + 1 } else { 0 }
  if (sensed?.battery_current else -1) < 0 { @bad_readings = @bad_readings.map(bad => bad + 1) }
}

fn Model.switch_pump(edit self, is_allowed: Bool) {
  may_make_up = @queue.is_empty() and is_allowed and @times.still_owed > 0
  if @spare_readings >= 3_000 { @bad_readings = 0 }
  if not may_make_up or @bad_readings == 600 { @bad_readings = none }

  @is_on = @bad_readings is not none
  if @is_on { @times.made_up += 1 }
  if not @queue.is_empty() {
    @queue[0] -= 1
    @queue.retain(left => left > 0)
    @is_on = is_allowed
    @times.planned += 1
    if is_allowed { @times.on_time += 1 }
  }

  missed = @times.owed_before + @times.planned - @times.on_time - @times.made_up - @times.given_up
  @times.still_owed = min(missed, @plan.sum(watering => watering.minutes * 600))
  @times.given_up += missed - @times.still_owed
}

// The clock keeps to each day's first half hour, so that a run sees several days.
const day_length = 30m

fn draw_plan(edit rng: Rng) -> List<Watering> {
  var plan = List<Watering>(), start = rng.below(3)
  for _ in 0..rng.between(1, 4) {
    minutes = rng.between(1, 4)
    plan.push(Watering { start, minutes })
    start += minutes + rng.below(4)
  }

  rng.shuffle(edit plan)
  plan
}

fn draw_reading(edit rng: Rng) -> Reading? {
  if rng.below(10) == 0 { return none }
  Reading {
    panel_voltage: if rng.below(10) == 0 { 0 } else { 36_000 },
    panel_current: 1_000,
    battery_voltage: [11_700, 11_700, 13_600, 14_400, 14_400, 14_400][rng.below(6)],
    battery_current: [-3_000, -1, 0, 2_000][rng.below(4)],
    battery_temperature: if rng.below(10) == 0 { 51 } else { 25 },
  }
}

// Most are 0, or a run would spend nearly all of its time under a delay.
fn ask_for_drawn_delay(edit rng: Rng, edit controller: Controller, edit model: Model) {
  hours = [0, 0, 0, 0, 0, 0, 1, 72, -1, 73][rng.below(10)]
  if 0 <= hours <= 72 {
    controller.delay_for_rain(hours)
    model.asked_hours = hours
  } else {
    expect controller.delay_for_rain(hours) fails :out_of_range
  }
}

// The switch of `unplanned` shows what the battery's protection allows.
type Trial { controller: Controller, unplanned: Controller, model: Model }

fn Trial.step(edit self, time: Time, sensed: Reading?) {
  drive = @controller.step(time, sensed)
  @model.read_clock(time)
  @model.read_sensors(sensed, if @controller.stage() == :maintenance { 13_600 } else { 14_400 })
  @model.switch_pump(@unplanned.step(time, sensed).is_pump_connected)
  expect drive.is_pump_connected == @model.is_on
  expect @controller.today().watering_steps == @model.times
  expect @controller.today().pump_off_steps == @unplanned.today().pump_off_steps
  expect @controller.today().rain_delay_steps == @model.rain_minutes.size
  expect @controller.today().rain_delay_from == @model.rain_minutes.first()
}

// Passes a night, on a day of its own and at a minute when no watering starts. Once the pump and
// its protection have settled, only time passes, so the slow comparison is left out.
fn Trial.pass_night(edit self, length: Duration) {
  time = Time { day: -1, minute: 100 }
  dark = at_night(13_000, -1)
  (start, end) = (@model.elapsed, @model.elapsed + length)
  while @model.elapsed <= start + 1m or @model.is_on { @step(time, dark) }
  for _ in 0..(end - @model.elapsed) / 100ms { _ = @controller.step(time, dark) }
  @model.elapsed = end
  @step(Time { ..time, day: -2 }, dark)
}

fn compare_with_model(seed: u32, has_rain: Bool) {
  var rng = random.new(seed), clock = 0s
  model = Model { plan: draw_plan(edit rng) }
  controller = Controller.with_plan(usual, model.plan)
  var trial = Trial { controller, unplanned: Controller(usual), model }
  for _ in 0..25 {
    if rng.below(4) == 0 { clock = rng.below(2 * day_length / 100ms) * 100ms }
    if rng.below(8) == 0 {
      trial.pass_night(12h - rng.below(20m / 100ms) * 100ms)  // So the next may just be too soon.
      clock = 0s
    }

    while has_rain and rng.below(2) == 0 {
      ask_for_drawn_delay(edit rng, edit trial.controller, edit trial.model)
    }

    sensed = draw_reading(edit rng)
    for _ in 0..rng.below([100, 4_000, 4_000][rng.below(3)]) {
      trial.step(Time { day: clock / day_length, minute: clock % day_length / 1m }, sensed)
      clock += 100ms
    }
  }
}

test "the switch and the six times follow the rules, whatever the readings and the clock do" (
  seed: u32,
) {
  set_time_limit(120s)
  compare_with_model(seed, has_rain: false)
}

test "the switch, the six times and the time under a delay follow the rules, whatever the rain" (
  seed: u32,
) {
  set_time_limit(120s)
  compare_with_model(seed, has_rain: true)
}
