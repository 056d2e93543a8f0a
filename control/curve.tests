fn at(voltage: Millivolts, current: Milliamps) -> Sample { Sample { voltage, current } }

test "a gain is sure only if errors of 8 mV and 8 mA in each reading can't undo it" {
  home = at(39_992, 92)  // At most 40 V and 100 mA.
  expect not at(20_008, 208).surely_beats(home)
  expect at(20_009, 208).surely_beats(home) and at(20_008, 209).surely_beats(home)
}

expect not at(0, 0).surely_beats(at(0, 0))
expect at(250_000, 250_000).surely_beats(at(0, 0))
