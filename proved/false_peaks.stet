// A counted false peak had a ledge, and a real gain.

part of proved

// What the panel showed in a sweep, and the false peaks counted between its start and the next's.
pub data Finding { samples: List<Sample>, false_peaks: Int }

// Takes a step, and returns what it added to the day's count of false peaks.
fn count_step(edit controller: Controller, input: Input) -> Int {
  before = controller.today().false_peaks
  _ = apply(edit controller, input)
  added_by_step(controller, before, controller.today().false_peaks)
}

// Runs from any moment when the converter is off, as it is at first, until it's off again. Every
// step of a controller's life is in one such run.
pub fn run_counting_false_peaks(
  edit controller: Controller,
  first: Input,
  inputs: [Input],
) -> Finding {
  proved require controller.drive().ratio == 0

  // The day's count rises only after a sweep whose own readings show a ledge, and then only by one.
  claim result.false_peaks == 0 or (result.false_peaks == 1 and curve.shows_ledge(result.samples))

  var samples: List<Sample> = [Sample { voltage: first.sensed?.panel_voltage else 0, current: 0 }]
  var false_peaks = count_step(edit controller, first)
  for input in inputs {
    invariant controller.tracker.goes_by(samples)
    invariant false_peaks == 0
      or (false_peaks == 1
        and curve.shows_ledge(samples)
        and controller.tracker.is_done_with_sweep())

    if controller.drive().ratio == 0 { break }
    if controller.tracker.is_sweeping() and input.sensed is some(reading) {
      samples.push(Sample { voltage: reading.panel_voltage, current: reading.panel_current })
    }

    false_peaks += count_step(edit controller, input)
  }

  Finding { samples, false_peaks }
}

// What the panel is really giving, in a reading's whole units. The rule about a gain is for errors
// of up to 8 in all, since that's what `Sample.surely_beats` allows for. The lemma about a ledge
// needs the finer `curve.Truth`, because whole units would themselves put bends in a smooth curve.
data RealOutput { millivolts: Size, milliamps: Size }

spec fn is_within_error(real: RealOutput, reading: Reading) -> Bool {
  (reading.panel_voltage - real.millivolts).abs() <= 8
    and (reading.panel_current - real.milliamps).abs() <= 8
}

spec fn really_rose(before: Reading, after: Reading) -> Bool {
  every low: RealOutput, high: RealOutput {
    if is_within_error(low, before) and is_within_error(high, after) {
      high.millivolts * high.milliamps > low.millivolts * low.milliamps
    }
  }
}

// The worst case is a first reading that's too low, and a second that's too high.
spec fn rose_at_worst(before: Reading, after: Reading) -> Bool {
  max(after.panel_voltage - 8, 0) * max(after.panel_current - 8, 0)
    > (before.panel_voltage + 8) * (before.panel_current + 8)
}

proof fn worst_case_is_enough(before: Reading, after: Reading) {
  claim if rose_at_worst(before, after) { really_rose(before, after) }
}

// Takes two steps, and returns whether the second added a false peak to the day's count.
pub fn run_to_false_peak(edit controller: Controller, first: Input, second: Input) -> Bool {
  // It does so only if the panel's power really rose, whichever way the sensors were out.
  claim if result {
    first.sensed is some(before) and second.sensed is some(after) and really_rose(before, after)
  }

  _ = apply(edit controller, first)
  is_counted = count_step(edit controller, second) > 0

  // The tracker compares the worst case, and the lemma shows that this covers every other.
  prove if is_counted {
    first.sensed is some(before) and second.sensed is some(after) and rose_at_worst(before, after)
  }

  if first.sensed is some(before) and second.sensed is some(after) {
    proof worst_case_is_enough(before, after)
  }

  is_counted
}
