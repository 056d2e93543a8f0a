// What readings show of the panel's curve of current against voltage, beyond the sensors' error.
//
// As the voltage of an evenly lit panel falls, its current rises ever more slowly. Shade puts a
// ledge in that curve: the current levels off, and rises again once a shaded section is bypassed.

import ./units { Microwatts, Milliamps, Millivolts, max_error, steps_per_second }

// How far out the difference of two readings may be. Each is also rounded to a whole number.
const max_difference_error = 2 * (max_error + 1)

// A sweep near a battery limit can take minutes. Light that changes slowly, as the sun climbs or
// sinks, takes at least this many steps to change the current by a milliamp.
const steps_per_milliamp = 3 * steps_per_second

// One reading of the panel.
pub data Sample { voltage: Millivolts, current: Milliamps }

pub fn Sample.power(self) -> Microwatts { @voltage * @current }

// Whether the least power that this could stand for is over the most that `other` could.
pub fn Sample.surely_beats(self, other: Sample) -> Bool {
  least = max(@voltage - max_error, 0) * max(@current - max_error, 0)
  least > (other.voltage + max_error) * (other.current + max_error)
}

// A sample, and the step of the sweep that took it.
data Mark { sample: Sample, step: u16 }

// A part of the curve, from a higher voltage to one that's surely lower.
data Stretch { from: Mark, to: Mark }
  where from.sample.voltage - to.sample.voltage > max_difference_error

// Milliamps gained for millivolts lost.
data Slope { rise: i32, fall: i32 }

// Watches a sweep for a ledge, by comparing each sample with the flattest stretch before it.
pub type Curve {
  pub readonly steps: u16 = 0,
  pub readonly has_ledge: Bool = false,
  // Whether the current has surely fallen, as only a change in the light can make it.
  has_dimmed: Bool = false,
  most_current: Mark,
  // Stretches begin at the most power so far, since that's where the current levels off.
  peak: Mark,
  flattest: Stretch? = none,
  pub readonly samples: ProofOnly<List<Sample>>,
}
  claim @samples.size == @steps + 1 and @peak.is_in(@samples)
  claim if @flattest is some(flat) {
    flat.from.is_in(@samples) and flat.to.is_in(@samples) and flat.from.step < flat.to.step
  }
  claim if @has_ledge { shows_ledge(@samples) }

pub fn Curve.new(first: Sample) -> Curve {
  start = Mark { sample: first, step: 0 }
  Curve { most_current: start, peak: start, samples: proof_only([first]) }
}

pub fn Curve.add(edit self, sample: Sample) {
  proved require @steps < u16.max_value()

  @steps += 1
  @samples = proof_only(@samples + [sample])
  here = Mark { sample, step: @steps }
  if @flattest is some(flat) and is_ledge(flat, here) {
    prove is_ledge_at(@samples, flat.from.step, flat.to.step, here.step)
    @has_ledge = true
  }

  if stretch(@peak, here) is some(latest) and @is_flattest(latest) { @flattest = latest }
  if sample.power() > @peak.sample.power() { @peak = here }
  if stretch(@most_current, here) is some(since) and since.rise() + since.doubt() < 0 {
    @has_dimmed = true
  }

  if sample.current >= @most_current.sample.current { @most_current = here }
}

// A cloud that lifts makes a ledge too.
pub fn Curve.shows_shade(self) -> Bool { @has_ledge and not @has_dimmed }

fn Curve.is_flattest(self, latest: Stretch) -> Bool {
  flat = @flattest else return true
  flat.most_slope().is_steeper_than(latest.most_slope())
}

// Whether the current surely rises faster from the end of `flat` to `next` than it does along
// `flat`.
fn is_ledge(flat: Stretch, next: Mark) -> Bool {
  stretch(flat.to, next) is some(onward) and onward.least_slope().is_steeper_than(flat.most_slope())
}

fn stretch(from: Mark, to: Mark) -> Stretch? {
  if from.sample.voltage - to.sample.voltage <= max_difference_error { return none }
  Stretch { from, to }
}

fn Stretch.fall(self) -> Int { @from.sample.voltage - @to.sample.voltage }
fn Stretch.rise(self) -> Int { @to.sample.current - @from.sample.current }

// How much of the rise could have come from the sensors or the light.
fn Stretch.doubt(self) -> Int {
  max_difference_error + (Int(@to.step) - @from.step).abs().ceil_div(steps_per_milliamp)
}

// The curve itself never slopes down. A current that falls by more than the doubt is a cloud's.
fn Stretch.most_slope(self) -> Slope {
  Slope { rise: i32(max(@rise() + @doubt(), 0)), fall: i32(@fall() - max_difference_error) }
}

fn Stretch.least_slope(self) -> Slope {
  Slope { rise: i32(@rise() - @doubt()), fall: i32(@fall() + max_difference_error) }
}

fn Slope.is_steeper_than(self, other: Slope) -> Bool {
  Int(@rise) * other.fall > Int(other.rise) * @fall
}

// The claims' terms. They repeat the code's numbers, so that one slip can't change both.

spec fn Mark.is_in(self, samples: [Sample]) -> Bool { samples.get(@step) == @sample }

// Whether any three of a sweep's samples, which are a step apart, show a ledge.
pub spec fn shows_ledge(samples: [Sample]) -> Bool {
  any a: Int, b: Int, c: Int { is_ledge_at(samples, a, b, c) }
}

// The current rose faster from `b` to `c` than from `a` to `b`, however they're doubted.
spec fn is_ledge_at(samples: [Sample], a: Int, b: Int, c: Int) -> Bool {
  if not (0 <= a < b < c < samples.size) { return false }
  first_fall = samples[a].voltage - samples[b].voltage
  second_fall = samples[b].voltage - samples[c].voltage
  first_rise = samples[b].current - samples[a].current + 18 + (b - a).ceil_div(30)
  second_rise = samples[c].current - samples[b].current - 18 - (c - b).ceil_div(30)
  first_fall > 18
    and second_fall > 18
    and second_rise * (first_fall - 18) > max(first_rise, 0) * (second_fall + 18)
}

// What the panel really gave. It's finer than a reading, so that rounding can't bend a smooth
// curve.
pub data Truth { microvolts: Int, microamps: Int }

// The sensors' error can't make a ledge. If the panel's current really rose ever more slowly as its
// voltage fell, as it does in steady and even light, then no readings of it show one.
pub proof fn a_ledge_is_real(samples: [Sample], truths: [Truth]) {
  require truths.size == samples.size
  require every at, sample in samples { could_show(truths[at], sample) }
  require every a: Int, b: Int, c: Int {
    if 0 <= a < b < c < truths.size { not steepens(truths[a], truths[b], truths[c]) }
  }

  claim not shows_ledge(samples)

  prove every a: Int, b: Int, c: Int {
    if is_ledge_at(samples, a, b, c) { steepens(truths[a], truths[b], truths[c]) }
  } by {
    ledge_steepens(samples, truths, a, b, c)
  }
}

proof fn ledge_steepens(samples: [Sample], truths: [Truth], a: Int, b: Int, c: Int) {
  require truths.size == samples.size and is_ledge_at(samples, a, b, c)
  require every at, sample in samples { could_show(truths[at], sample) }

  claim steepens(truths[a], truths[b], truths[c])

  (x, y, z) = (truths[a], truths[b], truths[c])
  first_fall = samples[a].voltage - samples[b].voltage - 18
  second_fall = samples[b].voltage - samples[c].voltage + 18
  first_rise = max(samples[b].current - samples[a].current + 18 + (b - a).ceil_div(30), 0)
  second_rise = samples[c].current - samples[b].current - 18 - (c - b).ceil_div(30)
  product_grows(
    1_000 * second_rise,
    1_000 * first_fall,
    z.microamps - y.microamps,
    x.microvolts - y.microvolts,
  )
  product_grows(
    max(y.microamps - x.microamps, 0),
    y.microvolts - z.microvolts,
    1_000 * first_rise,
    1_000 * second_fall,
  )
}

// A reading is out by up to 8, and is then rounded.
spec fn could_show(truth: Truth, sample: Sample) -> Bool {
  (1_000 * sample.voltage - truth.microvolts).abs() <= 8_500
    and (1_000 * sample.current - truth.microamps).abs() <= 8_500
}

// Whether the voltage falls from `a` to `b` to `c`, and the current rises faster after `b`.
spec fn steepens(a: Truth, b: Truth, c: Truth) -> Bool {
  a.microvolts > b.microvolts > c.microvolts
    and (c.microamps - b.microamps) * (a.microvolts - b.microvolts)
      > (b.microamps - a.microamps) * (b.microvolts - c.microvolts)
}
