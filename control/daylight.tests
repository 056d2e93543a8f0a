import ./samples { sunny }
import ./units { Millivolts }

fn may_run(panel_voltage: Millivolts, is_running: Bool) -> Bool {
  var daylight = Daylight.new()
  daylight.step(Reading { ..sunny(12_500, 0), panel_voltage }, is_running)
}

test may_run {
  0, false      => false
  14_500, false => false
  14_501, false => true
  12_501, true  => true
  12_500, true  => false
}

test "ten seconds without current rest the converter for a minute" {
  twilight = Reading { ..sunny(12_500, 0), panel_current: 9 }
  var daylight = Daylight.new(), is_running = false
  for step in 0..2_100 {
    is_running = daylight.step(twilight, is_running)
    expect is_running == (step % 700 < 100)
  }
}
