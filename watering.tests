// A controller that has a plan, on readings that the tests choose.

import ./control/samples { at_night, usual, watering }
import ./solar { BadRainDelay, Controller, Day, Reading, Settings, Time, Watering }

const night = at_night(12_500, 0)
const low = at_night(11_700, 0)

const spare = Reading {
  ..night,
  panel_voltage: 36_000,
  panel_current: 1_000,
  battery_voltage: 14_400,
  battery_current: 2_000,
}

const cloud = Reading {
  ..night,
  panel_voltage: 30_000,
  panel_current: 400,
  battery_voltage: 13_000,
  battery_current: -3_000,
}

const twice_daily: List<Watering> = [watering(6, 0, 30), watering(20, 0, 15)]

type Plot {
  controller: Controller,
  clock: Duration = 0s,                   // What the clock shows, from the first midnight.
  elapsed: Duration = 0s,                 // The true time.
  runs: List<(Duration, Duration)> = [],  // The true times when the pump's switch went on and off.
}

fn Plot.new(plan: [Watering] = twice_daily) -> Plot {
  Plot { controller: Controller.with_plan(usual, plan) }
}

// Takes steps until the clock shows `end`.
fn Plot.until(edit self, end: Duration, sensed: Reading?) {
  while @clock < end {
    was_on = @controller.drive().is_pump_connected
    time = Time { day: @clock / 24h, minute: @clock / 1m % 1_440 }
    if @controller.step(time, sensed).is_pump_connected {
      if not was_on { @runs.push((@elapsed, @elapsed)) }
      @runs[@runs.size - 1].1 += 100ms
    }

    @clock += 100ms
    @elapsed += 100ms
  }
}

// Owed from before, planned, watered on time, made up, given up and still owed.
fn times_of(day: Day) -> List<Duration> {
  steps = day.watering_steps else panic("the day has no plan")
  counts = [
    steps.owed_before,
    steps.planned,
    steps.on_time,
    steps.made_up,
    steps.given_up,
    steps.still_owed,
  ]
  counts.map(count => count * 100ms)
}

fn Plot.times(self) -> List<Duration> { times_of(@controller.today()) }

test "a controller refuses a bad plan, and bad settings beside a good one" {
  expect Controller.with_plan(usual, [watering(6, 0, 0)]) fails :too_short
  expect Controller.with_plan(
    Settings { ..usual, tail_current: 0 },
    twice_daily,
  ) fails :tail_current
}

test "with a plan, the pump's switch is on only to water" {
  var plot = Plot()
  expect not plot.controller.drive().is_pump_connected and plot.times() == [0s; 6]
  plot.until(24h, night)
  expect plot.runs == [(6h, 6h + 30m), (20h, 20h + 15m)]
  expect plot.times() == [0s, 45m, 45m, 0s, 0s, 0s]
  expect plot.controller.today().pump_off_steps == 0
}

test "the battery's protection cuts a watering short, and the rest is owed" {
  var plot = Plot()
  plot.until(6h + 10m, night)
  plot.until(9h, low)
  expect plot.runs == [(6h, 6h + 10m + 4.9s)]
  expect plot.times() == [0s, 30m, 10m + 4.9s, 0s, 0s, 19m + 55.1s]
}

test "the protection works while the pump is waiting, and a watering resumes when it lifts" {
  (sensed, meanwhile): (Reading?, Reading?) = each((low, night), (none, none))
  var plot = Plot([watering(0, 10, 10)])
  plot.until(5s, sensed)
  plot.until(15m, meanwhile)
  plot.until(20m, spare)
  expect plot.runs == [(15m + 59.9s, 20m)]
  expect plot.controller.today().pump_off_steps * 100ms == 15m + 55s
}

fn Plot.last_line(self) -> Text? { solar.daily_report(@controller.today()).lines().last() }

test "five seconds of failed readings at night keep the pump off for only a minute" {
  var plot = Plot()
  plot.until(2h, night)
  plot.until(2h + 5s, none)
  plot.until(24h, night)
  expect plot.controller.today().pump_off_steps == 600
  expect plot.times() == [0s, 45m, 45m, 0s, 0s, 0s]
  expect plot.last_line() == "To protect the battery, the pump was off for 1 min, first at 02:00."
}

test "a low reading among failed ones, or soon after, keeps the pump off until a charge" {
  (failing_ends, low_begins, low_ends) = each((2.5s, 2.5s, 5s), (5s, 5.9s, 6s))
  var plot = Plot()
  plot.until(2h, night)
  plot.until(2h + failing_ends, none)
  plot.until(2h + low_begins, night)
  plot.until(2h + low_ends, low)
  plot.until(24h, night)
  expect plot.runs.is_empty() and plot.times() == [0s, 45m, 0s, 0s, 0s, 45m]
}

test "setting the clock back doesn't repeat a watering, and setting it on can skip one" {
  var plot = Plot()
  plot.until(6h + 10m, night)
  plot.clock = 5h + 55m
  plot.until(19h + 50m, night)
  plot.clock = 20h + 5m
  plot.until(24h, night)
  expect plot.runs == [(6h, 6h + 30m)]
  expect plot.times() == [0s, 30m, 30m, 0s, 0s, 0s]
}

test "the spring clock change skips a watering in the lost hour, for that day alone" {
  var plot = Plot([watering(1, 30, 30)])
  plot.clock = 24h
  plot.until(25h, night)
  plot.clock = 26h
  plot.until(48h, night)
  expect plot.runs.is_empty() and plot.times() == [0s; 6]
  plot.until(72h, night)
  expect plot.times() == [0s, 30m, 30m, 0s, 0s, 0s]
}

test "a watering that begins as another ends runs on without a break" {
  var plot = Plot([watering(6, 30, 10), watering(6, 0, 30)])
  plot.until(7h, night)
  expect plot.runs == [(6h, 6h + 40m)]
}

test "a watering that falls due while another is under way follows it" {
  var plot = Plot()
  plot.until(6h + 10m, night)
  plot.clock = 20h
  plot.until(21h, night)
  expect plot.runs == [(6h, 6h + 45m)]
}

test "a watering falls due again each day, even at midnight" {
  var plot = Plot([watering(0, 0, 1), watering(23, 50, 10)])
  plot.until(25h, night)
  expect plot.runs == [(0s, 1m), (23h + 50m, 24h + 1m)]
}

// Takes one step whose clock shows the next day's number.
fn Plot.slip_a_day(edit self) {
  @clock += 24h
  @until(@clock + 100ms, night)
  @clock -= 24h
}

test "a wrong or flickering day number doesn't repeat a watering" {
  (from, slips) = each((6h + 10s, 1), (6h, 10))
  var plot = Plot()
  plot.until(from, night)
  for _ in 0..slips {
    plot.slip_a_day()
    plot.until(plot.clock + 100ms, night)
  }

  plot.until(48h, night)
  expect plot.runs == [(6h, 6h + 30m), (20h, 20h + 15m), (30h, 30h + 30m), (44h, 44h + 15m)]
  expect plot.times() == [0s, 45m, 45m, 0s, 0s, 0s]
}

test "a watering can fall due again after exactly 12 hours" {
  var plot = Plot()
  plot.until(18h, night)
  plot.clock = 30h
  plot.until(31h, night)
  expect plot.runs == [(6h, 6h + 30m), (18h, 18h + 30m)]
}

test "a watering that comes again within 12 hours is skipped that day, and isn't planned or owed" {
  set_at = each(17h, 18h - 100ms)
  var plot = Plot()
  plot.until(set_at, night)
  plot.clock = 30h
  plot.until(48h, night)
  expect plot.runs == [(6h, 6h + 30m), (set_at + 14h, set_at + 14h + 15m)]
  expect plot.times() == [0s, 15m, 15m, 0s, 0s, 0s]
}

test "a watering that's skipped as too soon doesn't restart the 12 hours" {
  var plot = Plot()
  plot.until(17h, night)
  plot.clock = 30h
  plot.until(31h, night)
  plot.clock = 54h
  plot.until(55h, night)
  expect plot.runs == [(6h, 6h + 30m), (18h, 18h + 30m)]
}

test "a watering that falls due in a rain delay still starts its 12 hours" {
  var plot = Plot()
  plot.rain_at(5h + 30m, hours: 1)
  plot.until(17h, night)
  plot.clock = 30h
  plot.until(31h, night)
  expect plot.runs.is_empty() and plot.times() == [0s; 6]
}

test "the converter is stopped when the pump is, but not when an idle pump is forbidden" {
  var plot = Plot([watering(0, 0, 1)])
  plot.until(1m, spare)
  expect plot.controller.drive().ratio > 0
  plot.until(1m + 100ms, spare)
  expect plot.controller.drive().ratio == 0

  plot.until(1m + 5.1s, Reading { ..spare, battery_voltage: 11_700 })
  expect plot.controller.today().pump_off_steps == 1 and plot.controller.drive().ratio > 0
}

test "a watering that the clock carries past midnight counts in both days" {
  var plot = Plot()
  plot.until(6h + 10m, night)
  plot.clock = 24h
  plot.until(25h, night)
  expect plot.controller.take_finished_day().map(times_of) == [0s, 10m, 10m, 0s, 0s, 0s]
  expect plot.times() == [0s, 20m, 20m, 0s, 0s, 0s]
}

test "owed time carries over up to one day's plan, and the rest is given up" {
  var plot = Plot()
  plot.until(24h, low)
  expect plot.times() == [0s, 45m, 0s, 0s, 0s, 45m]
  plot.until(48h, low)
  expect plot.times() == [45m, 45m, 0s, 0s, 45m, 45m]
}

test "a clock that stops at a watering's start gives it once in each day of 48 hours" {
  var controller = Controller.with_plan(usual, twice_daily)
  for _ in 0..49h / 100ms { _ = controller.step(Time { day: 1, minute: 360 }, low) }

  // A new controller's protection takes five seconds to act.
  expect controller.take_finished_day().map(times_of) == [0s, 30m, 4.9s, 0s, 0s, 29m + 55.1s]
  expect times_of(controller.today()) == [29m + 55.1s, 30m, 0s, 0s, 14m + 55.1s, 45m]
}

test "without a plan, the day has no watering times" {
  var controller = Controller(usual)
  _ = controller.step(Time { day: 1, minute: 0 }, night)
  expect controller.today().watering_steps is none
}

// The last reading of some minutes is taken this long before they end.
const early = 100ms

// It's 09:00, and 19 min 55.1 s are owed.
fn Plot.owing() -> Plot {
  var plot = Plot()
  plot.until(6h + 10m, night)
  plot.until(9h, low)
  plot.runs.clear()
  plot
}

const all_made_up = [0s, 30m, 10m + 4.9s, 19m + 55.1s, 0s, 0s]

test "what's owed is made up after five minutes of spare sun" {
  var plot = Plot.owing()
  plot.until(10h, spare)
  expect plot.runs == [(9h + 5m - early, 9h + 24m + 55.1s - early)]
  expect plot.times() == all_made_up
}

test "a minute of cloud ends a try at making up, and the next needs its own five minutes" {
  var plot = Plot.owing()
  plot.until(9h + 10m, spare)
  plot.until(9h + 30m, cloud)
  plot.until(10h, spare)
  expect plot.runs
    == [(9h + 5m - early, 9h + 11m - early), (9h + 35m - early, 9h + 48m + 55.1s - early)]
  expect plot.times() == all_made_up
}

test "making up gives way to a planned watering, and waits for five minutes after it" {
  var plot = Plot()
  evening = 48h + 19h
  plot.until(evening + 45m, low)
  plot.until(72h, spare)
  expect plot.runs
    == [(evening + 50m - early, evening + 75m), (evening + 80m, evening + 115m - early)]
  expect plot.times() == [45m, 45m, 15m, 45m, 30m, 0s]
}

test "each try at making up has its own minute, which adds up failed and discharging readings" {
  var plot = Plot.owing()
  for _ in 0..2 {
    plot.until(plot.clock + 5m, spare)
    for _ in 0..30 {
      plot.until(plot.clock + 2s, Reading { ..spare, battery_current: 0 })
      plot.until(plot.clock + 1s, none)
      plot.until(plot.clock + 1s, Reading { ..spare, battery_current: -1 })
    }
  }

  expect plot.runs == [(9h + 5m - early, 9h + 7m - early), (9h + 12m - early, 9h + 14m - early)]
}

test "the battery's protection ends a try at making up" {
  var plot = Plot.owing()
  plot.until(9h + 10m, spare)
  plot.until(10h, each(some(low), none))
  expect plot.runs == [(9h + 5m - early, 9h + 10m + 4.9s)]
}

test "no try at making up begins until the protection allows the pump" {
  // At 50 °C, this battery is charged at 13 V, so sun can be spare under its `pump_on_voltage`.
  settings = Settings { ..usual, topping_voltage: 13_600, pump_on_voltage: 12_990 }
  hot = Reading { ..spare, battery_voltage: 12_960, battery_temperature: 50 }
  var plot = Plot { controller: Controller.with_plan(settings, [watering(0, 1, 2)]) }
  plot.until(3m, low)
  plot.until(20m, hot)
  plot.until(30m, Reading { ..hot, battery_voltage: 12_990 })
  expect plot.runs == [(21m - early, 23m - early)]
}

// Whether five minutes of spare sun stay unbroken if this is one of their readings.
fn counts_as_spare(sensed: Reading?) -> Bool {
  var plot = Plot([watering(0, 1, 2)])
  plot.until(3m, low)
  plot.until(5m, spare)
  plot.until(5m + 100ms, sensed)
  plot.until(10m, spare)
  not plot.runs.is_empty()
}

test counts_as_spare {
  none                                         => false
  Reading { ..spare, panel_current: 0, battery_current: -1 } => true
  Reading { ..spare, battery_voltage: 14_350 } => true
  Reading { ..spare, battery_voltage: 14_349 } => false
  Reading { ..spare, panel_voltage: 16_401 }   => true
  Reading { ..spare, panel_voltage: 16_400 }   => false
  Reading { ..spare, battery_voltage: 13_750, battery_temperature: 50 } => true
  Reading { ..spare, battery_temperature: 51 } => false
  Reading { ..spare, battery_temperature: 22 } => false
}

test "on maintenance, sun is spare at the maintenance voltage" {
  var plot = Plot([watering(0, 10, 1)])
  plot.until(9m, Reading { ..spare, battery_current: 1_000 })
  plot.until(11m, none)
  plot.until(20m, Reading { ..spare, battery_voltage: 13_550 })
  expect plot.controller.stage() == :maintenance and plot.runs == [(16m - early, 17m - early)]
}

// Asks for a rain delay just before the step at `time`.
fn Plot.rain_at(edit self, time: Duration, hours: Int) {
  @until(time, night)
  @controller.delay_for_rain(hours)
}

test "a rain delay skips the waterings in it, across midnight, and a refusal changes nothing" {
  var plot = Plot()
  plot.rain_at(7h, hours: 24)
  if each(false, true) {
    for hours in [-1, 73, Int.min_value(), Int.max_value()] {
      expect plot.rain_at(8h, hours) fails :out_of_range
    }
  }

  plot.until(24h, night)
  expect plot.times() == [0s, 30m, 30m, 0s, 0s, 0s]
  expect plot.last_line() == "Rain put off watering for 17 h 00 min, first at 07:00."
  plot.until(48h, night)
  expect plot.times() == [0s, 15m, 15m, 0s, 0s, 0s]
  expect plot.last_line() == "Rain put off watering for 7 h 00 min, first at 00:00."
  plot.until(72h, night)
  expect plot.times() == [0s, 45m, 45m, 0s, 0s, 0s]
  expect plot.last_line() == "The pump was never off to protect the battery."
  expect plot.runs == [(6h, 6h + 30m), (44h, 44h + 15m), (54h, 54h + 30m), (68h, 68h + 15m)]
}

test "a controller without a plan refuses a rain delay, and its switch stays on" {
  var controller = Controller(usual)
  expect controller.delay_for_rain(each(1, 0, 73)) fails :no_plan
  expect controller.step(Time { day: 1, minute: 0 }, night).is_pump_connected
}

test "a refused rain delay says what to change" {
  expect "{BadRainDelay.out_of_range}" == "a rain delay must be from 0 to 72 hours"
  expect "{BadRainDelay.no_plan}" == "a rain delay needs a plan, so use Controller.with_plan"
}

test "a rain delay drops the rest of a watering, which isn't counted as planned" {
  var plot = Plot()
  plot.rain_at(6h + 10m, hours: 1)
  plot.until(24h, night)
  expect plot.runs == [(6h, 6h + 10m), (20h, 20h + 15m)]
  expect plot.times() == [0s, 25m, 25m, 0s, 0s, 0s]
}

test "one step of a rain delay drops a watering that's waiting its turn too" {
  var plot = Plot()
  plot.until(6h + 10m, night)
  plot.clock = 20h
  plot.rain_at(20h + 1s, hours: 1)
  plot.rain_at(20h + 1.1s, hours: 0)
  plot.until(24h, night)
  expect plot.runs == [(6h, 6h + 10m + 1s)]
  expect plot.times() == [0s, 10m + 1s, 10m + 1s, 0s, 0s, 0s]
}

test "a watering that falls due in a rain delay is skipped whole, even at the delay's last step" {
  var plot = Plot()
  plot.rain_at(5h + each(10m, 100ms), hours: 1)
  plot.until(7h, night)
  plot.clock = each(7h, 5h)  // Setting the clock back doesn't give it another chance.
  plot.until(24h, night)
  expect plot.runs == [(plot.elapsed - 4h, plot.elapsed - 4h + 15m)]
  expect plot.times() == [0s, 15m, 15m, 0s, 0s, 0s]
}

test "a watering that falls due as a rain delay ends is on time" {
  var plot = Plot()
  plot.rain_at(5h, hours: 1)
  plot.until(24h, night)
  expect plot.times() == [0s, 45m, 45m, 0s, 0s, 0s]
}

test "a new rain delay replaces what's left of the old, and 0 ends it" {
  (hours, length) = each((0, "20 min"), (2, "2 h 20 min"))
  var plot = Plot()
  plot.rain_at(1h, hours: 72)
  plot.rain_at(1h + 20m, hours)
  plot.until(24h, night)
  expect plot.times() == [0s, 45m, 45m, 0s, 0s, 0s]
  expect plot.last_line() == "Rain put off watering for {length}, first at 01:00."
}

test "a rain delay of 0 drops nothing, even straight after asking for a longer one" {
  var plot = Plot.owing()
  plot.until(20h + 5m, low)
  plot.controller.delay_for_rain(each(0, 72))
  plot.controller.delay_for_rain(0)
  plot.until(24h, low)
  expect plot.times() == [0s, 45m, 10m + 4.9s, 0s, 0s, 34m + 55.1s]
  expect plot.controller.today().rain_delay_from is none
}

test "setting the clock on doesn't shorten a rain delay" {
  var plot = Plot()
  plot.rain_at(3h, hours: 2)
  plot.until(4h, night)
  plot.clock = 5h + 30m
  plot.until(24h, night)
  expect plot.times() == [0s, 15m, 15m, 0s, 0s, 0s]
  expect plot.last_line() == "Rain put off watering for 2 h 00 min, first at 03:00."
}

test "the longest rain delay lasts its 72 hours on a stopped clock" {
  var controller = Controller.with_plan(usual, twice_daily)
  controller.delay_for_rain(72)
  for _ in 0..73h / 100ms {
    expect not controller.step(Time { day: 1, minute: 360 }, night).is_pump_connected
  }

  expect controller.take_finished_day()?.rain_delay_steps == 48h / 100ms
  expect controller.today().rain_delay_steps == 24h / 100ms
}

test "a rain delay between waterings adds a line to the report, and changes nothing else" {
  var plot = Plot(), dry = Plot()
  plot.rain_at(9h, hours: 1)
  dry.until(9h, night)
  sensed = each(some(spare), some(low), none)
  plot.until(11h, sensed)
  dry.until(11h, sensed)
  expect solar.daily_report(plot.controller.today()) == """
    {solar.daily_report(dry.controller.today())}
    Rain put off watering for 1 h 00 min, first at 09:00.
    """
}

test "the protection carries on through a rain delay, and what the delay skips isn't owed" {
  var plot = Plot(), dry = Plot()
  plot.controller.delay_for_rain(12)
  plot.until(24h, low)
  dry.until(24h, low)
  expect plot.times() == [0s, 15m, 0s, 0s, 0s, 15m]
  expect plot.controller.today().pump_off_steps == dry.controller.today().pump_off_steps
}

test "a rain delay ends a try at making up, and what was owed is given up for good" {
  var plot = Plot.owing()
  plot.until(9h + 10m - early, spare)
  plot.controller.delay_for_rain(1)
  plot.until(12h, spare)
  expect plot.runs == [(9h + 5m - early, 9h + 10m - early)]
  expect plot.times() == [0s, 30m, 10m + 4.9s, 5m, 14m + 55.1s, 0s]
}

test "a rain delay that begins at midnight gives up what's owed on the new day" {
  var plot = Plot()
  plot.until(24h, low)
  plot.controller.delay_for_rain(1)
  plot.until(26h, spare)
  expect plot.controller.take_finished_day().map(times_of) == [0s, 45m, 0s, 0s, 0s, 45m]
  expect plot.times() == [45m, 0s, 0s, 0s, 45m, 0s]
}
