// What readings show of the panel's curve of current against voltage, beyond the sensors' error.
//
// As the voltage of an evenly lit panel falls, its current rises ever more slowly. Shade puts a
// ledge in that curve: the current levels off, and rises again once a shaded section is bypassed.

import ./units { Microwatts, Milliamps, Millivolts, steps_per_second }

// How far out a reading may be, in millivolts or milliamps.
const max_error = 8

// How far out the difference of two readings may be. Each is also rounded to a whole number.
const max_difference_error = 2 * (max_error + 1)

// A sweep near a battery limit can take minutes. Light that changes slowly, as the sun climbs or
// sinks, takes at least this many steps to change the current by a milliamp.
const steps_per_milliamp = 3 * steps_per_second

// One reading of the panel.
pub data Sample { voltage: Millivolts, current: Milliamps }

pub fn Sample.power(self) -> Microwatts { @voltage * @current }

// Whether the least power that this could stand for is over the most that `other` could.
pub fn Sample.surely_beats(self, other: Sample) -> Bool {
  least = max(@voltage - max_error, 0) * max(@current - max_error, 0)
  least > (other.voltage + max_error) * (other.current + max_error)
}

// A sample, and the step of the sweep that took it.
data Mark { sample: Sample, step: u16 }

// A part of the curve, from a higher voltage to one that's surely lower.
data Stretch { from: Mark, to: Mark }
  where from.sample.voltage - to.sample.voltage > max_difference_error

// Milliamps gained for millivolts lost.
data Slope { rise: i32, fall: i32 }

// Watches a sweep for a ledge, by comparing each sample with the flattest stretch before it.
pub type Curve {
  pub readonly steps: u16 = 0,
  pub readonly has_ledge: Bool = false,
  // Stretches begin at the most power so far, since that's where the current levels off.
  peak: Mark,
  flattest: Stretch? = none,
}

pub fn Curve.new(first: Sample) -> Curve { Curve { peak: Mark { sample: first, step: 0 } } }

pub fn Curve.add(edit self, sample: Sample) {
  proved require @steps < u16.max_value()

  @steps += 1
  here = Mark { sample, step: @steps }
  if @flattest is some(flat) and is_ledge(flat, here) { @has_ledge = true }
  if stretch(@peak, here) is some(latest) and @is_flattest(latest) { @flattest = latest }
  if sample.power() > @peak.sample.power() { @peak = here }
}

fn Curve.is_flattest(self, latest: Stretch) -> Bool {
  flat = @flattest else return true
  flat.most_slope().is_steeper_than(latest.most_slope())
}

// Whether the current surely rises faster from the end of `flat` to `next` than it does along
// `flat`.
fn is_ledge(flat: Stretch, next: Mark) -> Bool {
  stretch(flat.to, next) is some(onward) and onward.least_slope().is_steeper_than(flat.most_slope())
}

fn stretch(from: Mark, to: Mark) -> Stretch? {
  if from.sample.voltage - to.sample.voltage <= max_difference_error { return none }
  Stretch { from, to }
}

fn Stretch.fall(self) -> Int { @from.sample.voltage - @to.sample.voltage }
fn Stretch.rise(self) -> Int { @to.sample.current - @from.sample.current }

// How much of the rise could have come from the sensors or the light.
fn Stretch.doubt(self) -> Int {
  max_difference_error + (Int(@to.step) - @from.step).abs().ceil_div(steps_per_milliamp)
}

// The curve itself never slopes down. A current that falls by more than the doubt is a cloud's.
fn Stretch.most_slope(self) -> Slope {
  Slope { rise: i32(max(@rise() + @doubt(), 0)), fall: i32(@fall() - max_difference_error) }
}

fn Stretch.least_slope(self) -> Slope {
  Slope { rise: i32(@rise() - @doubt()), fall: i32(@fall() + max_difference_error) }
}

fn Slope.is_steeper_than(self, other: Slope) -> Bool {
  Int(@rise) * other.fall > Int(other.rise) * @fall
}

// The sensors' error can't make a ledge. Whatever the panel really gave, at `a`, `b` and `c`, its
// current rose faster after `b` than before.
pub proof fn a_ledge_is_real(flat: Stretch, next: Mark, a: Sample, b: Sample, c: Sample) {
  require is_ledge(flat, next)
  require flat.from.could_be(a) and flat.to.could_be(b) and next.could_be(c)

  claim a.voltage > b.voltage > c.voltage
  claim (c.current - b.current) * (a.voltage - b.voltage)
    > (b.current - a.current) * (b.voltage - c.voltage)

  before = flat.most_slope()
  after = Stretch { from: flat.to, to: next }.least_slope()
  product_grows(after.rise, before.fall, c.current - b.current, a.voltage - b.voltage)
  product_grows(max(b.current - a.current, 0), b.voltage - c.voltage, before.rise, after.fall)
}

spec fn Mark.could_be(self, truth: Sample) -> Bool {
  (@sample.voltage - truth.voltage).abs() <= 8 and (@sample.current - truth.current).abs() <= 8
}
