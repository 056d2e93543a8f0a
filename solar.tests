import ./control/samples { at_night, limited, sunny, usual }

const noon = Time { day: 1, minute: 720 }
const charging = sunny(12_900, 5_000)

fn Controller.repeat(edit self, sensed: Reading?, steps: Int) -> Drive {
  for _ in 0..steps { _ = @step(noon, sensed) }
  @drive()
}

expect Controller(Settings { ..usual, pump_off_voltage: 13_000 }) fails :pump_off_voltage

test "danger or darkness stops the converter in one step, and it starts again afterwards" {
  var controller = Controller(usual)
  expect controller.repeat(charging, each(1, 20, 500)).ratio > 0
  danger: Reading? = each(
    none,
    some(sunny(14_601, 5_000)),
    some(sunny(12_900, 10_001)),
    some(Reading { ..sunny(14_400, 5_000), battery_temperature: 40 }),
    some(Reading { ..charging, battery_temperature: 51 }),
    some(Reading { ..charging, panel_voltage: 3_000, panel_current: 0 }),
  )
  expect controller.repeat(danger, each(1, 1_000)).ratio == 0
  expect controller.repeat(charging, 1).ratio == 3_225  // 12.9 V out of 40 V.
}

test "a converter that holds the panel's voltage up in the dark is stopped in ten seconds" {
  var controller = Controller(usual)
  expect controller.repeat(charging, 500).ratio > 0
  expect controller.repeat(Reading { ..sunny(12_900, -50), panel_current: 0 }, 100).ratio == 0
}

test "the pump is disconnected by day, by night, and when the sensors fail" {
  sensed: Reading? = each(none, some(sunny(11_700, -4_000)), some(at_night(11_700, -4_000)))
  var controller = Controller(usual)
  expect controller.repeat(sensed, 49).is_pump_connected
  expect not controller.repeat(sensed, 1).is_pump_connected
}

// The ratios of a new controller's first 22 steps, under a 3 A limit and with the panel at 20 V.
fn first_ratios(panel_current: Milliamps) -> List<Ratio> {
  var controller = Controller(Settings { ..usual, max_current: 3_000 })
  reading = Reading { ..sunny(12_000, 0), panel_voltage: 20_000, panel_current }
  List.filled_by(22, _ => controller.step(noon, reading).ratio)
}

test "while the pump may surge, a sweep makes only its smallest moves" {
  expect first_ratios(1_723) == List.filled_by(22, at => if at < 21 { 6_000 + at } else { 6_043 })
}

test "while the pump may surge, more power than the battery alone can take stops the converter" {
  ratios = first_ratios(1_724)
  for at in 0..21 {
    expect ratios[at] == if at % 2 == 0 { 6_000 } else { 0 }
  }

  expect ratios[21] == 6_023
}

test "a gap in the readings restarts the wait for a finished charge" {
  full = sunny(14_400, 1_000)
  var controller = Controller(usual)
  _ = controller.repeat(full, 2_000)
  _ = controller.repeat(none, 1)
  _ = controller.repeat(full, 1)  // The converter is still off for this one.
  _ = controller.repeat(full, 2_999)
  expect controller.stage() == :topping
  _ = controller.repeat(full, 1)
  expect controller.stage() == :maintenance
}

test "a charge neither advances nor finishes while the converter is off" {
  // The panel's sensor shows 10 mA, though the battery is too hot, over a limit or not yet
  // charging.
  idle = Reading { ..sunny(14_400, 0), panel_current: 10 }
  reading = each(
    Reading { ..idle, battery_voltage: 12_950, battery_temperature: 85 },
    Reading { ..idle, battery_voltage: 14_800, battery_temperature: -21 },
    Reading { ..idle, battery_voltage: 14_601 },
    Reading { ..idle, panel_voltage: 16_000 },
  )
  var controller = Controller(usual)
  _ = controller.repeat(sunny(14_400, 5_000), each(0, 10))
  _ = controller.repeat(none, 1)
  stage = controller.stage()
  for _ in 0..181 * 600 {
    expect controller.step(noon, reading).ratio == 0 and controller.stage() == stage
  }
}

// A small full battery, which draws too little for the panel's current to be told from noise.
const trickle = Reading { ..sunny(14_400, 21), panel_current: 8 }

fn topping_a_small_battery() -> Controller {
  var controller = Controller(limited(2_000))
  _ = controller.repeat(Reading { ..sunny(14_400, 500), panel_current: 200 }, 10)
  controller
}

fn Controller.stage_after(edit self, reading: Reading, length: Duration) -> Stage {
  _ = @repeat(reading, length / 100ms)
  @stage()
}

test "a small full battery is topped for three hours" {
  var controller = topping_a_small_battery()
  expect controller.stage_after(trickle, 179m) == :topping
  expect controller.stage_after(trickle, 3m) == :maintenance
}

test "a cloud neither counts towards a small battery's three hours nor restarts them" {
  var controller = topping_a_small_battery()
  expect controller.stage_after(trickle, 100m) == :topping
  expect controller.stage_after(Reading { ..trickle, battery_voltage: 13_500 }, 120m) == :topping
  expect controller.stage_after(trickle, 79m) == :topping
  expect controller.stage_after(trickle, 3m) == :maintenance
}

test "a charge whose time is up waits for some current before it finishes" {
  var controller = topping_a_small_battery()
  expect controller.stage_after(Reading { ..sunny(14_400, 0), panel_current: 0 }, 4h) == :topping
  expect controller.stage_after(trickle, 2m) == :maintenance
}

test "with under 10 mA from the panel, a charge finishes only if the battery takes 10 mA" {
  (battery_current, length, stage) = each((9, 12h, Stage.topping), (10, 182m, Stage.maintenance))
  absorbing = Reading { ..sunny(14_400, 1_600), panel_voltage: 38_000, panel_current: 500 }
  full = Reading { ..absorbing, panel_current: 4, battery_current }
  var controller = Controller(usual)
  _ = controller.repeat(absorbing, 100)
  expect controller.stage_after(full, 179m) == :topping
  expect controller.stage_after(full, length - 179m) == stage
}

test "a small full battery's rests aren't reported as too dark, but the night is" {
  var controller = topping_a_small_battery()
  for _ in 0..9_000 {
    _ = controller.repeat(trickle, 1)
    _ = controller.repeat(Reading { ..trickle, battery_voltage: 14_401 }, 1)
  }

  expect controller.today().hourly_steps[12][Int(Activity.dark)] == 0
  _ = controller.repeat(Reading { ..trickle, panel_voltage: 0 }, 7)
  expect controller.today().hourly_steps[12][Int(Activity.dark)] == 7
}

test "one reading of a battery that's too hot doesn't begin topping" {
  var controller = Controller(usual)
  _ = controller.repeat(charging, 10)
  _ = controller.repeat(Reading { ..charging, battery_voltage: 12_950, battery_temperature: 85 }, 1)
  expect controller.stage() == :fast
}

test "the day's record has the energy, and what the controller was doing" {
  var controller = Controller(usual)
  _ = controller.repeat(charging, 10)  // The converter is off for the first, and then gives 80 W.
  expect controller.today().hourly_energy[12] == 20
  _ = controller.repeat(sunny(12_900, 9_700), 2)
  _ = controller.repeat(sunny(14_400, 5_000), 3)
  _ = controller.repeat(Reading { ..charging, battery_temperature: 60 }, 4)
  _ = controller.repeat(none, 5)
  _ = controller.repeat(Reading { ..charging, panel_voltage: 0 }, 6)
  expect controller.today().hourly_steps[12] == [6, 10, 2, 3, 4, 5]
  expect controller.today().topping_began == 720
}

test "a finished day that isn't taken is replaced by the next, even by one wrong day number" {
  night = at_night(12_500, 0)
  var controller = Controller(usual)
  for (day, steps) in [(1, 1_000), (2, 1), (1, 9)] {
    for _ in 0..steps { _ = controller.step(Time { day, minute: 15 * 60 }, night) }
  }

  expect controller.take_finished_day() is some(day) and day.number == 2 and day.steps == 1
  expect controller.take_finished_day() is none
  expect controller.today().number == 1 and controller.today().steps == 9
}

test "a tick reads the board and sets its outputs" {
  var controller = Controller(usual)
  for sensed in [some(charging), none] {
    Board.time.answer_next(noon)
    Board.sense.answer_next(sensed)
    controller.tick()
  }

  expect Board.set_ratio.calls.map(call => call.args.ratio) == [3_225, 0]
  expect Board.set_pump.calls.map(call => call.args.is_connected) == [true, true]
}

type Output = ratio | pump

// A board that notes the order in which its outputs are set.
type NotingBoard { sensed: Reading? = none, outputs: List<Output> = [] }

NotingBoard is Board {
  fn time(self) -> Time { noon }
  fn sense(self) -> Reading? { @sensed }
  fn set_ratio(edit self, _ratio: Ratio) { @outputs.push(:ratio) }
  fn set_pump(edit self, _is_connected: Bool) { @outputs.push(:pump) }
}

test "every tick sets the ratio before the pump's switch, even one that moves the switch" {
  var controller = Controller(usual)
  for sensed in [some(charging), some(sunny(11_700, -4_000)), none, some(charging)] {
    for _ in 0..600 {
      var board = NotingBoard { sensed }
      with Board = edit board { controller.tick() }
      expect board.outputs == [:ratio, :pump]
    }

    expect controller.drive().is_pump_connected == (sensed == charging)
  }
}
