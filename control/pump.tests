import ./samples { usual }

// Returns whether the pump is connected afterwards.
fn PumpSwitch.hold_at(edit self, voltage: Millivolts?, steps: Int) -> Bool {
  for _ in 0..steps { @step(usual, voltage) }
  @is_connected
}

test "five seconds of a low battery disconnect the pump until a minute of a good one" {
  var pump = PumpSwitch.new()
  expect pump.hold_at(11_800, 9_000)
  expect pump.hold_at(11_799, 49)
  expect not pump.hold_at(11_799, 1)
  expect not pump.hold_at(12_800, 599)
  expect not pump.hold_at(12_799, 9_000)
  expect not pump.hold_at(12_800, 599)
  expect pump.hold_at(12_800, 1)
}

test "the dip when the motor starts doesn't disconnect it" {
  var pump = PumpSwitch.new()
  for _ in 0..100 {
    expect pump.hold_at(10_900, 20) and pump.hold_at(12_300, 100)
  }
}

test "a battery that's mostly low isn't hidden by the gaps between a pump's strokes" {
  var pump = PumpSwitch.new()
  for step in 0..100 {
    pump.step(usual, if step % 4 == 0 { 11_900 } else { 11_500 })
  }

  expect not pump.is_connected
}

test "a battery that can't be read counts as low" {
  var pump = PumpSwitch.new()
  expect pump.hold_at(none, 49)
  expect not pump.hold_at(none, each(1, 601))
}

test "after failed readings alone, an unbroken minute at the off voltage brings it back" {
  var pump = PumpSwitch.new()
  for _ in 0..2 {
    expect not pump.hold_at(none, 50)
    expect not pump.hold_at(11_800, 599)
    expect not pump.hold_at(none, 1)
    expect not pump.hold_at(11_800, 599)
    expect pump.hold_at(11_800, 1)

    // Low readings that are over and done with don't count against it the second time.
    expect not pump.hold_at(11_799, 50) and pump.hold_at(12_800, 600)
    expect pump.hold_at(11_799, each(0, 20)) and pump.hold_at(11_800, 20)
  }
}

test "one low reading that still counts means that it needs the on voltage" {
  var pump = PumpSwitch.new()
  expect pump.hold_at(11_799, 1) and pump.hold_at(none, 10) and pump.hold_at(11_800, 10)
  expect not pump.hold_at(none, 49)
  expect not pump.hold_at(12_799, 9_000)
  expect pump.hold_at(12_800, 600)
}
