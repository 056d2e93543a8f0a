fn at(voltage: Millivolts, current: Milliamps) -> Sample { Sample { voltage, current } }

test "a gain is sure only if errors of 8 mV and 8 mA in each reading can't undo it" {
  home = at(39_992, 92)  // At most 40 V and 100 mA.
  expect not at(20_008, 208).surely_beats(home)
  expect at(20_009, 208).surely_beats(home) and at(20_008, 209).surely_beats(home)
}

expect not at(0, 0).surely_beats(at(0, 0))
expect at(250_000, 250_000).surely_beats(at(0, 0))

fn has_ledge(samples: [Sample]) -> Bool {
  var curve = Curve(at(40_000, 0))
  for sample in samples { curve.add(sample) }
  curve.has_ledge
}

test "a current that levels off and rises again is a ledge" {
  expect has_ledge([at(35_000, 85), at(25_000, 87), at(21_000, 550), at(13_000, 580)])
  expect not has_ledge([at(35_000, 400), at(32_000, 550), at(21_000, 579), at(13_000, 580)])
}

test "a ledge that the sensors' error could make isn't one" {
  expect not has_ledge([at(35_000, 108), at(25_000, 92), at(24_000, 108), at(13_000, 108)])
}

test "a cloud that arrives during a sweep isn't a ledge" {
  expect not has_ledge([at(32_000, 550), at(28_000, 100), at(21_000, 101), at(13_000, 101)])
}
