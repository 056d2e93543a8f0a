// Times the control step alone, over a year of steps, by replaying one simulated day's readings.

import ../simulation { Shed }
import ../solar { Board, Controller, Reading, Settings, Time }
import ../demo/weather { Weather }

const battery = Settings { max_current: 10_000, tail_current: 1_500 }
const days = 365

fn record_day() -> List<(Time, Reading?)> {
  var shed = Shed(battery_percent: 40), controller = Controller(battery)
  var inputs = List<(Time, Reading?)>()
  shed.sensor_noise = 8
  for step in 0..weather.steps_per_day {
    with Board = edit shed { inputs.push((Board.time(), Board.sense())) }
    shed.light = Weather.showery.light(weather.hour_at(step))
    shed.step(edit controller)
  }

  inputs
}

fn main() {
  inputs = record_day()
  var controller = Controller(battery), energy = 0
  start = Clock.monotonic()
  for day in 0..days {
    for (time, sensed) in inputs { _ = controller.step(Time { ..time, day }, sensed) }
    energy += controller.today().energy
  }

  nanoseconds = (Clock.monotonic() - start).float_seconds() * 1e9 / F64(days * inputs.size)
  Console.print("{nanoseconds.to_fixed(1)} ns a step, and {energy / 1_000_000} kWh in the year")
}
