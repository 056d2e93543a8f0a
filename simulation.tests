// The shed's own tests, and the rig in which those in tests/ run it with a controller. The rig is
// here because it uses the shed's private fields.

import ./control/samples { limited, usual, watering }
import ./solar { Activity, BadPlan, BadSettings, Settings, Watering }

pub type Rig { pub shed: Shed, pub controller: Controller, was_over_limit: Bool = false }

// Unless `noise` is given, the test runs both without any and with the most that's allowed.
pub fn Rig.new(
  battery_percent: Percent,
  light: Light,
  settings: Settings = usual,
  noise: u8? = none,
) -> Rig fails BadSettings {
  var shed = Shed(battery_percent)
  shed.light = light
  shed.sensor_noise = noise else each(u8(0), 8)
  Rig { shed, controller: Controller(settings) }
}

// Gives a new rig a plan, and a pump that runs whenever its switch is on.
pub fn Rig.follow(edit self, plan: [Watering]) fails BadSettings | BadPlan {
  @controller = Controller.with_plan(@controller.settings, plan)
  @shed.is_watering = true
}

// Every step also checks what the battery really gets. A burst of sun can take it over a limit for
// the one step before the controller sees that, but never for two.
pub fn Rig.run(edit self, length: Duration) {
  for _ in 0..length / 100ms {
    @shed.step(edit @controller)
    max_volts = min(14.6 + 0.024 * F64(25 - @shed.battery_temperature), 15.0)
    max_amps = F64(@controller.settings.max_current) / 1000.0
    noise = (F64(@shed.sensor_noise) + 0.5) / 1000.0
    is_over_limit =
      @shed.battery_volts() > max_volts + noise or @shed.battery_amps() > max_amps + noise
    expect not (is_over_limit and @was_over_limit)
    @was_over_limit = is_over_limit
  }
}

// Takes a step whose reading fails.
pub fn Rig.fail_reading(edit self) {
  @shed.advance()
  with Board = edit @shed { Board.set_ratio(@controller.step(Board.time(), none).ratio) }
}

// Runs for a time in which the battery has to stay under its current limit at every step.
pub fn Rig.expect_no_overshoot(edit self, length: Duration = 5m) {
  for _ in 0..length / 100ms {
    @run(100ms)
    expect @shed.battery_amps() * 1000.0 <= F64(@controller.settings.max_current)
  }
}

pub fn Rig.mean_watts(edit self, length: Duration) -> F64 {
  before = @controller.today().energy
  @run(length)
  F64(@controller.today().energy - before) * 3.6 / length.float_seconds()
}

// What the battery had, on average, over some time.
pub data Mean { amps: F64 = 0.0, volts: F64 = 0.0 }

pub fn Rig.mean(edit self, length: Duration) -> Mean {
  steps = length / 100ms
  var mean = Mean {}
  for _ in 0..steps {
    @run(100ms)
    mean.amps += @shed.battery_amps() / F64(steps)
    mean.volts += @shed.battery_volts() / F64(steps)
  }

  mean
}

pub fn Rig.dark_steps(self) -> Int {
  @controller.today().hourly_steps.sum(counts => counts[Int(Activity.dark)])
}

pub fn Rig.reports(self, line: Str) -> Bool {
  solar.daily_report(@controller.today()).lines().has(line)
}

// These two are the outputs as the shed was given them.
pub fn Rig.ratio(self) -> Ratio { @shed.ratio }
pub fn Rig.is_pump_connected(self) -> Bool { @shed.is_pump_connected }

test "the shed's pump surges each time it starts, if it's given a surge" {
  (surge, drawn): (Surge?, List<F64>) = each(
    (none, [4.0, 4.0, 4.0]),
    (Surge { amps: 12.0, steps: 2 }, [12.0, 12.0, 4.0]),
    (Surge { amps: 12.0, steps: 2, fades: true }, [12.0, 8.0, 4.0]),
  )
  var rig = Rig(40, [0.0; 3], limited(10_000), noise: 0)
  rig.shed.pump_surge = surge
  for amps in drawn + [0.0] + drawn {
    rig.shed.is_watering = amps > 0.0
    rig.run(100ms)
    expect rig.shed.battery_amps() == -amps
  }
}

test "a new shed's pump doesn't run before a planned controller's first tick" {
  var rig = Rig(40, [0.0; 3], limited(10_000), noise: 0)
  rig.follow([watering(0, 10, 5)])
  rig.run(100ms)
  expect rig.shed.battery_amps() == 0.0
}

test "the shed's clock passes midnight, whatever the day's number" {
  var controller = Controller(usual), shed = Shed(battery_percent: 50)
  (today, tomorrow) = each((1, 2), (Int.max_value(), Int.min_value()))
  (shed.day, shed.step_of_day) = (today, 863_998)
  shed.step(edit controller)
  expect controller.today().number == today and controller.today().hourly_steps[23].sum() == 1
  shed.step(edit controller)
  expect controller.today().number == tomorrow and controller.today().hourly_steps[0].sum() == 1
}
