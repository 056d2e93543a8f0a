import ./samples { usual }

fn topping_at(temperature: Celsius) -> Int { usual.corrected(usual.topping_voltage, temperature) }

test topping_at {
  50  => 13_800
  25  => 14_400
  10  => 14_760
  8   => 14_800
  -20 => 14_800
}

test "settings that contradict each other are refused" {
  expect usual.validate() succeeds
  expect Settings { max_current: 499, tail_current: 100 }.validate() fails :max_current
  expect Settings { ..usual, tail_current: each(0, 5_001) }.validate() fails :tail_current
  expect Settings { ..usual, min_temperature: 50 }.validate() fails :temperatures
  expect Settings { ..usual, topping_voltage: 14_800 }.validate() succeeds
  expect Settings { ..usual, topping_voltage: 14_801 }.validate() fails :topping_voltage
  expect Settings { ..usual, maintenance_voltage: 14_401 }.validate() fails :maintenance_voltage
  expect Settings { ..usual, recharge_voltage: 13_000 }.validate() fails :recharge_voltage
  expect Settings { ..usual, max_topping_minutes: 0 }.validate() fails :max_topping_minutes
  expect Settings { ..usual, pump_off_voltage: 12_800 }.validate() fails :pump_off_voltage
  expect Settings { ..usual, pump_on_voltage: 13_000 }.validate() fails :pump_on_voltage
}

expect "{BadSettings.temperatures}" == "min_temperature must be below max_temperature"
