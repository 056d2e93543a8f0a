// Runs the controller for three simulated days, and prints each day's report.

import ../simulation { Shed }
import ../solar { Controller, Day, Settings, Watering }
import ./weather { Weather }

const battery = Settings { max_current: 10_000, tail_current: 1_500 }
const plan = [Watering { start: 5 * 60, minutes: 90 }, Watering { start: 20 * 60, minutes: 90 }]

fn run_day(edit shed: Shed, edit controller: Controller, today: Weather) -> Day {
  shed.is_watering = true  // The pump runs whenever the controller switches it on.
  for step in 0..weather.steps_per_day {
    hour = weather.hour_at(step)
    shed.light = today.light(hour)
    shed.battery_temperature = today.temperature(hour)
    shed.step(edit controller)
  }

  controller.take_finished_day() else panic("the shed's clock didn't pass midnight")
}

fn main() {
  var shed = Shed(battery_percent: 40), controller = Controller.with_plan(battery, plan)
  for today in Weather.all {
    day = run_day(edit shed, edit controller, today)
    Console.print("=== {today.description} ===\n{solar.daily_report(day)}\n")
  }
}
