// The volts and whole watts of each peak of power.
fn peaks(light: Light) -> List<(Int, Int)> {
  watts = List.filled_by(50, volts => F64(volts) * amps_at(light, F64(volts)))
  var found = List<(Int, Int)>()
  for volts in 1..49 {
    if watts[volts] > max(watts[volts - 1], watts[volts + 1]) {
      found.push((volts, watts[volts].to_int_clamped(0, 1_000)))
    }
  }

  found
}

test "an evenly lit panel has one peak, of about 200 W" {
  expect peaks([1.0; 3]) is [(35..=37, 195..=205)]
}

test "shade on one section leaves a false peak at a high voltage" {
  expect peaks([1.0, 1.0, 0.2]) is [(23..=25, 120..=135), (38..=41, 40..=50)]
}

expect peaks([1.0, 0.6, 0.2]).size == 3
expect peaks([0.0; 3]).is_empty() and volts_at([0.0; 3], 0.0) == 0.0
