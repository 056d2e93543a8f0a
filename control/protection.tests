import ./samples { usual }

// Returns whether the pump is allowed afterwards.
fn Protection.hold_at(edit self, voltage: Millivolts?, steps: Int) -> Bool {
  for _ in 0..steps { @step(usual, voltage) }
  @is_pump_allowed
}

test "five seconds of a low battery forbid the pump until a minute of a recovered one" {
  var protection = Protection.new()
  expect protection.hold_at(11_800, 9_000)
  expect protection.hold_at(11_799, 49)
  expect not protection.hold_at(11_799, 1)
  expect not protection.hold_at(12_800, 599)
  expect not protection.hold_at(12_799, 9_000)
  expect not protection.hold_at(12_800, 599)
  expect protection.hold_at(12_800, 1)
}

test "the dip when the motor starts doesn't forbid the pump" {
  var protection = Protection.new()
  for _ in 0..100 {
    expect protection.hold_at(10_900, 20) and protection.hold_at(12_300, 100)
  }
}

test "a battery that's mostly low isn't hidden by the gaps between a pump's strokes" {
  var protection = Protection.new()
  for step in 0..100 {
    protection.step(usual, if step % 4 == 0 { 11_900 } else { 11_500 })
  }

  expect not protection.is_pump_allowed
}

test "five seconds of failed readings forbid the pump" {
  var protection = Protection.new()
  expect protection.hold_at(none, 49)
  expect not protection.hold_at(none, each(1, 601))
}

test "after failed readings alone, an unbroken minute at the off voltage allows the pump again" {
  var protection = Protection.new()
  for _ in 0..2 {
    expect not protection.hold_at(none, 50)
    expect not protection.hold_at(11_800, 599)
    expect not protection.hold_at(none, 1)
    expect not protection.hold_at(11_800, 599)
    expect protection.hold_at(11_800, 1)

    // Low readings that are over and done with don't count against it the second time.
    expect not protection.hold_at(11_799, 50) and protection.hold_at(12_800, 600)
    expect protection.hold_at(11_799, each(0, 20)) and protection.hold_at(11_800, 20)
  }
}

test "one low reading that still counts means that the battery needs the on voltage" {
  var protection = Protection.new()
  expect protection.hold_at(11_799, 1)
    and protection.hold_at(none, 10)
    and protection.hold_at(11_800, 10)
  expect not protection.hold_at(none, 49)
  expect not protection.hold_at(12_799, 9_000)
  expect protection.hold_at(12_800, 600)
}
