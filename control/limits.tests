import ./samples { limited, sunny, usual }
import ./units { SignedMilliamps }

fn verdict_at(voltage: Millivolts, current: SignedMilliamps) -> Verdict {
  judge(usual, 14_400, sunny(voltage, current))
}

test verdict_at {
  12_400, 0      => :seek(76)
  14_320, 0      => :seek(11)
  14_400, 0      => :seek(1)
  14_401, 0      => :ease(1)
  14_600, 0      => :ease(26)
  14_601, 0      => :stop
  12_400, 9_688  => :seek(1)
  12_400, 9_689  => :ease(1)
  12_400, 9_961  => :ease(3)
  12_400, 9_962  => :stop
  12_400, 10_001 => :stop
  14_480, 9_961  => :ease(11)
  14_600, 9_952  => :ease(26)
  14_600, 9_953  => :stop  // Easing could add over 39 mA, and the reading could be 8 too low.
}

fn verdict_with_panel_at(panel_voltage: Millivolts, voltage: Millivolts) -> Verdict {
  judge(usual, 14_400, Reading { ..sunny(voltage, 0), panel_voltage })
}

// Near the battery's target, moves are larger when the panel's voltage is low.
test verdict_with_panel_at {
  33_000, 14_376 => :seek(4)
  30_000, 14_376 => :seek(7)
  30_000, 14_424 => :ease(7)
  24_000, 14_376 => :seek(13)
  24_000, 14_600 => :ease(26)
  16_000, 12_400 => :seek(76)
}

fn limit_at(voltage: Millivolts, current: SignedMilliamps) -> Limit? {
  reached(usual, 14_400, sunny(voltage, current))
}

test limit_at {
  14_349, 9_375 => none
  14_350, 9_375 => :voltage
  14_349, 9_376 => :current
}

test "a battery is charged only within its range of temperatures" {
  battery_temperature = each(-21, -20, 50, 51)
  reading = Reading { ..sunny(12_400, 0), battery_temperature }
  is_outside = battery_temperature is -21 | 51
  expect (judge(usual, 14_400, reading) == :stop) == is_outside
  expect (reached(usual, 14_400, reading) == :temperature) == is_outside
}

test "a small current limit keeps a margin that one nudge can't cross" {
  small = limited(1_000)
  expect judge(small, 14_400, sunny(12_400, 872)) == :seek(1)
  expect judge(small, 14_400, sunny(12_400, 873)) == :ease(1)
}
