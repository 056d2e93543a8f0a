import ./samples { sunny }
import ./units { Millivolts }

fn may_run(panel_voltage: Millivolts, is_running: Bool) -> Bool {
  var daylight = Daylight.new()
  daylight.step(Reading { ..sunny(12_500, 0), panel_voltage }, is_running, false)
}

test may_run {
  0, false      => false
  14_500, false => false
  14_501, false => true
  12_501, true  => true
  12_500, true  => false
}

const twilight = Reading { ..sunny(12_500, 0), panel_current: 9 }

test "ten seconds without current rest the converter for a minute" {
  var daylight = Daylight.new(), is_running = false
  for step in 0..2_100 {
    is_running = daylight.step(twilight, is_running, false)
    expect is_running == (step % 700 < 100)
  }
}

// Sits out any rest, and then sweeps without current. Returns the steps that it was let run for.
fn Daylight.try_sweep(edit self, length: Int, idle_voltage: Millivolts = 40_000) -> Int {
  while not @step(Reading { ..twilight, panel_voltage: idle_voltage }, false, false) {}
  var steps = 1
  while @step(twilight, true, steps < length) { steps += 1 }
  steps
}

test "a long sweep that finds nothing puts off the next for 24 times its extra time, or an hour" {
  // A short try and its rest take 700 steps.
  (length, allowed, short_tries) = each((120, 120, 0), (700, 700, 20), (9_000, 3_000, 51))
  var daylight = Daylight.new()
  for _ in 0..2 {
    expect daylight.try_sweep(length) == allowed
    for _ in 0..short_tries { expect daylight.try_sweep(length) == 100 }
  }
}

test "current, or a rise of over 200 mV in the idle panel, ends the wait for a long sweep" {
  var daylight = Daylight.new()
  expect daylight.try_sweep(9_000, 40_000) == 3_000
  for idle_voltage in [30_000, 30_200, 29_000, 29_200] {
    expect daylight.try_sweep(9_000, idle_voltage) == 100
  }

  expect daylight.try_sweep(9_000, 29_201) == 3_000
  expect daylight.try_sweep(9_000, 40_000) == 100  // That sweep may have ended in this light.
  _ = daylight.step(Reading { ..twilight, panel_current: 10 }, false, false)
  expect daylight.try_sweep(9_000, 40_000) == 3_000
}

test "failed readings give a long sweep its time back, but no more than five minutes of it" {
  between = each(2_999, 1_000, 7)
  var daylight = Daylight.new(), steps = 1
  while daylight.step(twilight, true, true) {
    if steps % between == 0 { daylight.interrupt() }
    steps += 1
  }

  expect steps == 6_000 and daylight.try_sweep(9_000) == 100
}
