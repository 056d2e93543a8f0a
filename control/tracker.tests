import random
import ../physics/panel { Light }
import ./samples { sunny }

// What the sensors show at a ratio, with the battery fixed at 13 V.
fn reading_at(light: Light, ratio: Ratio) -> Reading {
  volts = min(13.0 * F64(ratio_scale) / F64(ratio), panel.volts_at(light, 0.0))
  Reading {
    ..sunny(13_000, 0),
    panel_voltage: (volts * 1000.0).to_int_clamped(0, 250_000),
    panel_current: (panel.amps_at(light, volts) * 1000.0).to_int_clamped(0, 250_000),
  }
}

// The plain version tries ratios all through the range.
fn plain_best_power(light: Light) -> Int {
  var best = 0
  for ratio in 0..=max_ratio by 10 { best = max(best, reading_at(light, ratio).panel_power()) }
  best
}

fn Tracker.is_at_best(self, light: Light) -> Bool {
  reading_at(light, @ratio).panel_power() * 100 >= plain_best_power(light) * 97
}

// Returns how many false peaks it left.
fn Tracker.hunt(edit self, light: Light, steps: Int) -> Int {
  var false_peaks = 0
  for _ in 0..steps {
    if @step(:seek(76), reading_at(light, @ratio)) { false_peaks += 1 }
  }

  false_peaks
}

const clear: Light = [1.0, 1.0, 1.0]
const shaded: Light = [1.0, 1.0, 0.2]

type Percent = Int where 2 <= it <= 120

test "the highest peak is found within 15 seconds, in any shade" (
  a: Percent,
  b: Percent,
  c: Percent,
) {
  light: Light = [F64(a) / 100.0, F64(b) / 100.0, F64(c) / 100.0]
  var tracker = Tracker.new()
  _ = tracker.hunt(light, 150)
  expect tracker.is_at_best(light)
}

test "nudging gets stuck on a false peak, and the next sweep leaves it" {
  var tracker = Tracker.new()
  expect tracker.hunt(clear, 200) == 0
  expect tracker.hunt(shaded, 2_800) == 0 and not tracker.is_at_best(shaded)
  expect tracker.hunt(shaded, 250) == 1 and tracker.is_at_best(shaded)
  expect tracker.hunt(shaded, 7_000) == 0
}

test "nudging climbs a peak from either side" {
  var tracker = Tracker { ratio: each(2_000, 3_000, 5_000, max_ratio), phase: :nudging(Climb {}) }
  _ = tracker.hunt(clear, 400)
  expect tracker.is_at_best(clear)
}

test "a cloud that lifts during a sweep doesn't lure the tracker off the real peak" {
  var tracker = Tracker.new()
  _ = tracker.hunt(clear, 200)
  while tracker.ratio > 0 { _ = tracker.hunt(clear, 1) }
  while tracker.ratio < 6_000 { _ = tracker.hunt([0.2; 3], 1) }
  while tracker.phase is not :nudging(_) { expect tracker.hunt(clear, 1) == 0 }
  expect tracker.is_at_best(clear)
}

test "a limit ends a sweep" {
  var tracker = Tracker.new()
  _ = tracker.hunt(clear, 5)
  ratio = tracker.ratio
  _ = tracker.step(:ease(3), reading_at(clear, ratio))
  expect tracker.ratio == ratio - 3 and tracker.phase is :nudging(_)
}

test "a limit ends the way back from a sweep" {
  var tracker = Tracker.new()
  while not tracker.is_returning() { _ = tracker.hunt(clear, 1) }
  ratio = tracker.ratio
  _ = tracker.step(:ease(1), reading_at(clear, ratio))
  expect tracker.ratio == ratio - 1 and tracker.phase is :nudging(_)
}

test "a slow way back doesn't end by jumping to a peak that it passed over three seconds ago" {
  var tracker = Tracker { phase: :off(3_100) }
  while not tracker.is_returning() or tracker.ratio > 4_500 {
    _ = tracker.step(:seek(4), reading_at(shaded, tracker.ratio))
  }

  // The light grows. The battery has little room here, and the peak would give it far too much.
  brighter: Light = [2.0, 2.0, 1.0]
  for step in 0..200 {
    _ = tracker.step(:seek(1), reading_at(brighter, tracker.ratio))
    if step >= 30 { expect tracker.ratio <= 4_500 }
  }

  expect tracker.hunt(brighter, 150) == 0 and tracker.is_at_best(brighter)
}

test "the tracker stays at the end of its range if the peak is beyond it" {
  light: Light = [0.02, 0.02, 1.1]
  var tracker = Tracker.new()
  _ = tracker.hunt(light, each(150..156))
  expect tracker.is_at_best(light)
}

test "nudging follows the peak as the light fades at dusk" {
  var tracker = Tracker.new(), false_peaks = 0
  for step in 0..8_900 {
    false_peaks += tracker.hunt([0.012 - F64(step) / 1_000_000.0; 3], 1)
  }

  var power = 0
  for _ in 0..20 {
    false_peaks += tracker.hunt([0.0031; 3], 1)
    power += reading_at([0.0031; 3], tracker.ratio).panel_power() / 20
  }

  expect false_peaks == 0 and power * 100 >= plain_best_power([0.0031; 3]) * 90
}

// Home is at a ratio of 4,000, and gives 64 W.
fn is_gain_at(ratio: RunningRatio, voltage: Millivolts) -> Bool {
  home = Point { ratio: 4_000, sample: Sample { voltage: 32_000, current: 2_000 } }
  is_clear_gain(home, Point { ratio, sample: Sample { voltage, current: 4_000 } })
}

// A sweep counts only if it moves the ratio by over a fifth, and gains over a sixteenth.
test is_gain_at {
  4_801, 17_001 => true
  3_199, 17_001 => true
  4_800, 17_001 => false
  3_200, 17_001 => false
  4_801, 17_000 => false
}

// Runs one sweep from `home`, with sensors that are out by up to 8, and most often by just that.
// `light` is given the minutes since it began. Returns whether it left a false peak.
fn noisy_sweep(home: RunningRatio, max_stride: Stride, seed: u32, light: fn(F64) -> Light) -> Bool {
  var tracker = Tracker { phase: :off(home) }, rng = random.new(seed), steps = 0
  loop {
    var reading = reading_at(light(F64(steps) / F64(steps_per_minute)), tracker.ratio)
    reading.panel_voltage = max(reading.panel_voltage + rng.between(-20, 20).clamp(-8, 8), 0)
    reading.panel_current = max(reading.panel_current + rng.between(-20, 20).clamp(-8, 8), 0)

    // The way back has to be quick enough for the two peaks to be compared.
    stride = if tracker.is_returning() { max(max_stride, 10) } else { max_stride }
    if tracker.step(:seek(stride), reading) { return true }
    if tracker.phase is :nudging(_) { return false }
    steps += 1
  }
}

// Thousandths of full sun in a minute. A clear June morning brightens by up to 3.
type SlowChange = Int where -3 <= it <= 3

test "even light is never a false peak, wherever the tracker was and however slowly it sweeps" (
  seed: u32,
  change: SlowChange,
) {
  var rng = random.new(seed)
  start = 1.2 * (-7.0 * rng.float()).exp()  // From dusk to more than full sun.
  home = rng.between(2_500, max_ratio)
  expect not noisy_sweep(home, each(1, 4, 20, 76, 1_000), seed, minutes => {
    [max(start + minutes * F64(change) / 1_000.0, 0.0005); 3]
  })
}

test "a real false peak is counted through the noise, in a fast or a slow sweep" (seed: u32) {
  var rng = random.new(seed)
  open = 0.08 * (2.7 * rng.float()).exp()  // From a dull day to more than full sun.
  shade = open * (0.03 + 0.4 * rng.float())

  // Shade arrives and leaves the tracker at too high a voltage, or thins and leaves it too low.
  // The second's ledge is low, and a sweep at a stride of 1 is slow enough for the sun to make one.
  (earlier, light, least_stride): (Light, Light, Stride) =
    each(([open; 3], [open, open, shade], 1), ([open, open, shade], [open, open, 0.8 * open], 3))
  var tracker = Tracker.new()
  _ = tracker.hunt(earlier, 150)
  _ = tracker.hunt(light, 150)
  expect not tracker.is_at_best(light)
  expect noisy_sweep(tracker.ratio, each(least_stride, 4, 20, 76, 1_000), seed, _ => light)
}

test "a cloud that comes and goes during a slow sweep isn't counted as shade" {
  expect not noisy_sweep(9_000, 4, 0, minutes => [if 1.0 < minutes < 2.0 { 0.02 } else { 0.05 }; 3])
}

test "no cloud that arrives once a sweep is past the only peak is counted as shade" (seed: u32) {
  var rng = random.new(seed)
  open = 0.1 + 1.1 * rng.float()
  cloud = open * (0.1 + 0.7 * rng.float())
  stride = rng.between(1, 20)
  sweep_minutes = 6_000.0 / F64(stride * steps_per_minute)
  arrives = sweep_minutes * (0.3 + 0.7 * rng.float())
  lifts = arrives + sweep_minutes * (0.05 + 0.5 * rng.float())
  expect not noisy_sweep(rng.between(2_500, max_ratio), stride, seed, minutes => {
    [if arrives < minutes < lifts { cloud } else { open }; 3]
  })
}
