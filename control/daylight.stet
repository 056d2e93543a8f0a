// Decides whether there's enough light to run the converter.
//
// The panel's voltage isn't enough to go by. At twilight it's high with no current behind it, and
// some converters hold it up from the battery for as long as they run. So a converter that gets no
// current is rested, which also lets the panel show its real voltage.
//
// A section that's covered over looks like twilight until a sweep gets past it, which can take
// minutes. So a sweep is given longer. Once one has found nothing, the next few aren't, unless the
// light grows. Otherwise the converter would run for most of the twilight.

import ./units { Millivolts, Reading, steps_per_hour, steps_per_minute, steps_per_second }

// How far the idle panel has to be above the battery, in millivolts.
const wake_margin = 2_000
const give_up_delay = 10 * steps_per_second
const long_give_up_delay = 5 * steps_per_minute
const rest_length = steps_per_minute

// The next long sweep waits this many steps for each that was wasted after `give_up_delay`. With
// the short tries between them, that keeps the converter under 15 minutes in an hour of twilight,
// or 20 if readings fail.
const wait_per_step = 24
const max_wait = steps_per_hour

// An idle panel whose voltage rises by no more than this, in millivolts, is in much the same light.
const idle_tolerance = 200

pub type Daylight {
  // Running without current. It outlasts a stop, or frequent stops would put off the rest for ever.
  pub readonly fruitless_steps: Size = 0,
  // The part of that which failed readings undid, by sending a sweep back to its start.
  pub readonly undone_steps: Size = 0,
  pub readonly rest_left: Size = 0,
  pub readonly wait_left: Size = 0,                      // Until a sweep may be a long one.
  pub readonly lowest_idle_voltage: Millivolts? = none,  // Since the last long sweep or rise.
}
  where undone_steps <= long_give_up_delay
    and undone_steps <= fruitless_steps < undone_steps + long_give_up_delay
    and rest_left < rest_length
    and wait_left <= max_wait
  claim @wait_left == 0 or @fruitless_steps < give_up_delay

pub fn Daylight.new() -> Daylight { Daylight {} }

pub spec fn Daylight.is_resting(self) -> Bool { @rest_left > 0 }

// Returns whether the converter may run. `is_running` and `is_sweeping` are what it was doing for
// this reading.
pub fn Daylight.step(edit self, reading: Reading, is_running: Bool, is_sweeping: Bool) -> Bool {
  if @wait_left > 0 { @wait_left -= 1 }
  if reading.has_panel_current() {
    @note_light()
  } else if not is_running {
    @watch_idle_panel(reading.panel_voltage)
  } else if not @keep_trying(is_sweeping) {
    @rest_left = rest_length
  }

  if @rest_left > 0 {
    @rest_left -= 1
    return false
  }

  if is_running { reading.panel_voltage > reading.battery_voltage } else { looks_lit(reading) }
}

// For a step whose reading failed. The next sweep needs its whole time to get any further, but only
// one sweep's worth is given back, or frequent failures would put off the rest for ever.
pub fn Daylight.interrupt(edit self) { @undone_steps = min(@fruitless_steps, long_give_up_delay) }

// Whether the panel's voltage is high enough to be worth trying the converter.
pub fn looks_lit(idle: Reading) -> Bool { idle.panel_voltage > idle.battery_voltage + wake_margin }

fn Daylight.note_light(edit self) {
  self = Daylight { ..self, fruitless_steps: 0, undone_steps: 0, wait_left: 0 }
}

// Counts a step of running without current. Returns false if it's time to give up.
fn Daylight.keep_trying(edit self, is_sweeping: Bool) -> Bool {
  steps = @fruitless_steps + 1

  // A cloud may come during a long sweep, so it's the light at its end that has to be bettered.
  if steps > give_up_delay { @lowest_idle_voltage = none }

  is_long = is_sweeping and @wait_left == 0
  delay = if is_long { @undone_steps + long_give_up_delay } else { give_up_delay }
  if steps < delay {
    @fruitless_steps = steps
    return true
  }

  wait_left = min(@wait_left + (steps - give_up_delay) * wait_per_step, max_wait)
  self = Daylight { ..self, fruitless_steps: 0, undone_steps: 0, wait_left }
  false
}

fn Daylight.watch_idle_panel(edit self, voltage: Millivolts) {
  match @lowest_idle_voltage {
    some(lowest) if voltage > lowest + idle_tolerance => @note_light()
    some(lowest) if voltage >= lowest => return
    else => {}
  }

  @lowest_idle_voltage = voltage
}
