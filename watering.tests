// A controller that has a plan, on readings that the tests choose.

import ./control/samples { usual, watering }
import ./solar { Controller, Reading, Settings, Time, Watering }

const night = Reading {
  panel_voltage: 0,
  panel_current: 0,
  battery_voltage: 12_500,
  battery_current: 0,
  battery_temperature: 25,
}

const low = Reading { ..night, battery_voltage: 11_700 }

const spare = Reading {
  ..night,
  panel_voltage: 36_000,
  panel_current: 1_000,
  battery_voltage: 14_400,
  battery_current: 2_000,
}

const twice_daily: List<Watering> = [watering(6, 0, 30), watering(20, 0, 15)]

type Plot {
  controller: Controller,
  clock: Duration = 0s,                   // What the clock shows, from the first midnight.
  elapsed: Duration = 0s,                 // The true time.
  runs: List<(Duration, Duration)> = [],  // The true times when the pump's switch went on and off.
}

fn Plot.new(plan: [Watering] = twice_daily) -> Plot {
  Plot { controller: Controller.with_plan(usual, plan) }
}

// Takes steps until the clock shows `end`.
fn Plot.until(edit self, end: Duration, sensed: Reading?) {
  while @clock < end {
    was_on = @controller.drive().is_pump_connected
    time = Time { day: @clock / 24h, minute: @clock / 1m % 1_440 }
    if @controller.step(time, sensed).is_pump_connected {
      if not was_on { @runs.push((@elapsed, @elapsed)) }
      @runs[@runs.size - 1].1 += 100ms
    }

    @clock += 100ms
    @elapsed += 100ms
  }
}

test "a controller refuses a bad plan, and bad settings beside a good one" {
  expect Controller.with_plan(usual, [watering(6, 0, 0)]) fails :too_short
  expect Controller.with_plan(
    Settings { ..usual, tail_current: 0 },
    twice_daily,
  ) fails :tail_current
}

test "with a plan, the pump's switch is on only to water" {
  var plot = Plot()
  expect not plot.controller.drive().is_pump_connected
  plot.until(24h, night)
  expect plot.runs == [(6h, 6h + 30m), (20h, 20h + 15m)]
  expect plot.controller.today().pump_off_steps == 0
}

test "the battery's protection cuts a watering short" {
  var plot = Plot()
  plot.until(6h + 10m, night)
  plot.until(9h, low)
  expect plot.runs == [(6h, 6h + 10m + 4.9s)]
}

test "the protection works while the pump is waiting, and a watering resumes when it lifts" {
  var plot = Plot([watering(0, 10, 10)])
  plot.until(5s, each(some(low), none))
  plot.until(15m, night)
  plot.until(20m, spare)
  expect plot.runs == [(15m + 59.9s, 20m)]
  expect plot.controller.today().pump_off_steps * 100ms == 15m + 55s
}

test "setting the clock back doesn't repeat a watering, and setting it on can skip one" {
  var plot = Plot()
  plot.until(6h + 10m, night)
  plot.clock = 5h + 55m
  plot.until(19h + 50m, night)
  plot.clock = 20h + 5m
  plot.until(24h, night)
  expect plot.runs == [(6h, 6h + 30m)]
}

test "a watering that begins as another ends runs on without a break" {
  var plot = Plot([watering(6, 30, 10), watering(6, 0, 30)])
  plot.until(7h, night)
  expect plot.runs == [(6h, 6h + 40m)]
}

test "one that falls due while another is under way follows it" {
  var plot = Plot()
  plot.until(6h + 10m, night)
  plot.clock = 20h
  plot.until(21h, night)
  expect plot.runs == [(6h, 6h + 45m)]
}

test "a watering falls due again each day, even at midnight" {
  var plot = Plot([watering(0, 0, 1), watering(23, 50, 10)])
  plot.until(25h, night)
  expect plot.runs == [(0s, 1m), (23h + 50m, 24h + 1m)]
}

test "the converter is stopped when the pump is, but not when an idle pump is forbidden" {
  var plot = Plot([watering(0, 0, 1)])
  plot.until(1m, spare)
  expect plot.controller.drive().ratio > 0
  plot.until(1m + 100ms, spare)
  expect plot.controller.drive().ratio == 0

  plot.until(1m + 5.1s, Reading { ..spare, battery_voltage: 11_700 })
  expect plot.controller.today().pump_off_steps == 1 and plot.controller.drive().ratio > 0
}
