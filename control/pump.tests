// Sets the switch for this many steps, and returns how many of their readings may show a surge.
fn Pump.count_surge(edit self, is_connected: Bool, steps: Int) -> Int {
  var readings = 0
  for _ in 0..steps {
    if @may_surge() { readings += 1 }
    @step(is_connected)
  }

  readings
}

test "a new pump may surge just if it's connected" {
  (is_connected, readings) = each((true, 21), (false, 0))
  var pump = Pump(is_connected)
  expect pump.count_surge(is_connected, 100) == readings
}

test "a pump may surge for 21 readings after it's switched on, and not after it's switched off" {
  var pump = Pump(is_connected: false)
  for _ in 0..2 {
    expect pump.count_surge(true, 100) == 21 and pump.count_surge(false, 100) == 0
  }
}
