// Hunts for the switching ratio that gives the most power, as far as the battery's limits allow.
//
// Nudging climbs the nearest peak, which under shade may be a false one. So at each start, and
// every five minutes, the tracker sweeps the whole range. It sweeps upwards from the ratio that
// draws no power, so that it meets a limit from below and can stop there.

import ./curve { Curve, Sample }
import ./limits { Stride, Verdict }
import ./units {
  Microwatts, Millivolts, Ratio, Reading, max_ratio, ratio_scale, steps_per_minute,
  steps_per_second,
}

const sweep_interval = 5 * steps_per_minute

// The battery counts as held at a limit until this long after it last touched one.
const hold_length = 10 * steps_per_second

// The tracker may jump up to a ratio for this long after passing it. The light may have grown
// since, so the jumps have to be over within three seconds.
const jump_window = 25 * steps_per_second / 10

// A move is this fraction of the ratio, and so of the panel's voltage.
const nudge_divisor = 256
const sweep_divisor = 32

type RunningRatio = Int where 1 <= it <= max_ratio
type WindowLeft = Int where 0 <= it <= jump_window

data Point { ratio: RunningRatio, sample: Sample }

// `home` is where the tracker was before the sweep, if the converter was running.
data Sweep { home: RunningRatio?, best: Point, curve: Curve }

// What a finished sweep found, while the tracker tries home and then the best ratio. `saw_shade` is
// whether the sweep's curve showed shade.
data HomeTrial { best: RunningRatio, saw_shade: Bool }
data BestTrial { home: Point, saw_shade: Bool }

data Climb {
  is_rising: Bool = true,
  last_power: Microwatts = 0,
  hold_left: Size = 0,
  eased_from: Ratio = 0,  // The highest ratio that met a limit, until the tracker is back there.
} where hold_left <= hold_length

// The light or the pump can change during a sweep, so what it found may now be too much for the
// battery, or no longer the best. So the tracker feels its way back past home and the best ratio,
// tries them again in consecutive steps, and keeps the better.
type Phase =
  | off(RunningRatio?)  // The next sweep's home.
  | sweeping(Sweep)
  | returning(Sweep, WindowLeft)  // And the steps left for jumping to home and the best ratio.
  | trying_home(HomeTrial)
  | trying_best(BestTrial)
  | nudging(Climb)

pub type Tracker {
  pub readonly ratio: Ratio = 0,
  phase: Phase = :off(none),
  // Until a sweep is due. It outlasts a stop, since a limit may cut the next start's sweep short.
  steps_left: Size = sweep_interval,
} where steps_left <= sweep_interval
  claim (@ratio == 0) == (@phase is :off(_))
  claim if @phase is :sweeping(sweep) { sweep.curve.steps < @ratio }  // Each step raises the ratio.
  claim if @phase is :returning(sweep, _) and sweep.home is none { sweep.best.ratio < @ratio }
  // The wait begins again only when a sweep is finished, or one that was due sets out.
  claim every pub method {
    @steps_left <= old @steps_left
      or ((old self).is_sweeping() and old @ratio == max_ratio)
      or @phase is :off(some(_))
  }

pub fn Tracker.new() -> Tracker { Tracker {} }

pub fn Tracker.is_sweeping(self) -> Bool { @phase is :sweeping(_) }

pub fn Tracker.has_eased_lately(self) -> Bool { @phase is :nudging(climb) and climb.hold_left > 0 }

pub fn Tracker.is_returning(self) -> Bool { @phase is :returning(_, _) }

// Whether it switches off for the next sweep within this many steps, unless a limit puts that off.
pub spec fn Tracker.is_due_within(self, steps: Int) -> Bool {
  match @phase {
    :off(_) => steps >= 0
    :sweeping(_) | :returning(_, _) => false
    :trying_home(_) => steps >= sweep_interval + 3
    :trying_best(_) => steps >= sweep_interval + 2
    :nudging(climb) => steps >= max(@steps_left, climb.hold_left) + 1
  }
}

// Whether any jump to a ratio over `ceiling` will have been made within this many steps.
pub spec fn Tracker.is_done_jumping_within(self, steps: Int, ceiling: Int) -> Bool {
  match @phase {
    :returning(sweep, window_left) =>
      window_left == 0 or window_left < steps or max(sweep.best.ratio, sweep.home else 1) <= ceiling
    :trying_home(trial) => steps >= 1 or trial.best <= ceiling
    :trying_best(trial) => steps >= 1 or trial.home.ratio <= ceiling
    :off(_) | :sweeping(_) | :nudging(_) => true
  }
}

// Whether all that it believes about shade comes from these samples, taken by the latest sweep.
pub spec fn Tracker.goes_by(self, samples: [Sample]) -> Bool {
  match @phase {
    :sweeping(sweep) | :returning(sweep, _) => sweep.curve.samples == samples
    :trying_home(HomeTrial { saw_shade, .. }) | :trying_best(BestTrial { saw_shade, .. }) =>
      not saw_shade or curve.shows_ledge(samples)
    :off(_) | :nudging(_) => true
  }
}

pub spec fn Tracker.is_done_with_sweep(self) -> Bool { @phase is :off(_) | :nudging(_) }

// Chooses the next ratio. Returns whether this step found that it had been on a false peak.
pub fn Tracker.step(edit self, verdict: Verdict, reading: Reading) -> Bool {
  claim if @is_returning() { @ratio < old @ratio }  // So the way back from a sweep ends.

  match verdict {
    :seek(max_stride) => return @seek(max_stride, reading)
    // There's power to spare, so this ends any sweep, and one that's due can wait.
    :ease(stride) if stride < @ratio and reading.has_panel_current() => {
      eased_from = if @phase is :nudging(climb) { max(climb.eased_from, @ratio) } else { @ratio }
      @ratio -= stride
      @phase = :nudging(Climb { hold_left: hold_length, eased_from })
      @steps_left = count_down(@steps_left)
    }
    :ease(_) | :stop => @stop()
  }

  false
}

pub fn Tracker.stop(edit self) { self = Tracker { steps_left: @steps_left } }

fn Tracker.seek(edit self, max_stride: Stride, reading: Reading) -> Bool {
  match @phase {
    :off(home) => @begin_sweep(home, reading)
    :sweeping(sweep) => @continue_sweep(sweep, @point(reading), max_stride)
    :returning(sweep, window_left) => @go_back(sweep, window_left, @point(reading), max_stride)
    :trying_home(HomeTrial { best, saw_shade }) => {
      @phase = :trying_best(BestTrial { home: @point(reading), saw_shade })
      @ratio = best
    }
    :trying_best(BestTrial { home, saw_shade }) => {
      best = @point(reading)
      if home.sample.power() > best.sample.power() { @ratio = home.ratio }
      @phase = :nudging(Climb {})

      // A gain alone isn't enough, since noise can lead the nudges far down the only peak's side.
      return saw_shade and is_clear_gain(home, best)
    }
    :nudging(climb) => @nudge(climb, reading, max_stride)
  }

  false
}

fn Tracker.point(self, reading: Reading) -> Point {
  require @ratio > 0

  sample = Sample { voltage: reading.panel_voltage, current: reading.panel_current }
  Point { ratio: @ratio, sample }
}

// `idle` was read with the converter off. Only at that voltage is the panel sure to give no more
// than the battery can take, since the light may have changed since any earlier reading.
fn Tracker.begin_sweep(edit self, home: RunningRatio?, idle: Reading) {
  ratio = ratio_for(idle.panel_voltage, idle.battery_voltage)
  sample = Sample { voltage: idle.panel_voltage, current: 0 }
  best = Point { ratio, sample }
  sweep = Sweep { home, best, curve: Curve(sample) }
  self = Tracker { ..self, ratio, phase: :sweeping(sweep) }
}

fn Tracker.continue_sweep(edit self, sweep: Sweep, here: Point, max_stride: Stride) {
  proved require sweep.curve.steps < @ratio

  best = if here.sample.power() > sweep.best.sample.power() { here } else { sweep.best }
  var curve = sweep.curve
  curve.add(here.sample)
  if @ratio < max_ratio {
    @ratio = min(@ratio + min(1 + @ratio / sweep_divisor, max_stride), max_ratio)
    @phase = :sweeping(Sweep { ..sweep, best, curve })
  } else {
    @steps_left = sweep_interval
    @go_back(Sweep { ..sweep, best, curve }, jump_window, here, max_stride)
  }
}

fn Tracker.go_back(
  edit self,
  sweep: Sweep,
  window_left: WindowLeft,
  here: Point,
  max_stride: Stride,
) {
  best = sweep.best.ratio
  lowest = here.lowest_safe_ratio(max_stride)
  has_passed_one = @ratio < max(best, sweep.home else best)
  if lowest > min(best, sweep.home else best) {
    @ratio = lowest
    @phase = :returning(sweep, if has_passed_one { count_down(window_left) } else { window_left })
  } else if window_left == 0 {
    @stop()  // The next sweep has no home, so it ends at its best ratio without a jump.
  } else if sweep.home is some(home) {
    @ratio = home
    @phase = :trying_home(HomeTrial { best, saw_shade: sweep.curve.shows_shade() })
  } else {
    @ratio = best
    @phase = :nudging(Climb {})
  }
}

// A lower ratio raises the panel's voltage, which can't raise its current. So whatever the shade,
// what the converter supplies grows by no more than the ratio shrinks.
fn Point.lowest_safe_ratio(self, max_stride: Stride) -> Ratio {
  supplied = @sample.current * ratio_scale / @ratio
  spare = limits.spare_current(max_stride)
  @ratio * supplied / (supplied + spare)
}

fn Tracker.nudge(edit self, climb: Climb, reading: Reading, max_stride: Stride) {
  require @ratio > 0

  if @steps_left == 0 and climb.hold_left == 0 {
    // One step with the converter off measures the voltage that the sweep starts from.
    self = Tracker { phase: :off(@ratio), steps_left: sweep_interval }
    return
  }

  power = reading.panel_power()
  eased_from = if @ratio < climb.eased_from { climb.eased_from } else { 0 }
  is_rising = climb.should_rise(@ratio, reading, max_stride)

  // In dim light, a nudge has to be larger to change the current by enough to measure.
  divisor = reading.panel_current.clamp(sweep_divisor, nudge_divisor)

  // The end of the range can be the best point and yet on a steep slope, so leave it gently.
  stride = if @ratio == max_ratio { 1 } else { min(1 + @ratio / divisor, max_stride) }
  @ratio = if is_rising { min(@ratio + stride, max_ratio) } else { max(@ratio - stride, 1) }
  hold_left = count_down(climb.hold_left)
  @phase = :nudging(Climb { is_rising, last_power: power, hold_left, eased_from })
  @steps_left = count_down(@steps_left)
}

// Whether the next nudge from `ratio` should be upwards.
fn Climb.should_rise(self, ratio: Ratio, reading: Reading, max_stride: Stride) -> Bool {
  if ratio == max_ratio { return false }

  // Without current there's no slope to follow, and only a lower voltage can draw any.
  if not reading.has_panel_current() { return true }

  // Easing may have gone down onto a ledge, where the slope leads to a false peak.
  if ratio < @eased_from { return true }

  // So small a nudge is lost in the readings, but the limit was only just above here.
  if @hold_left > 0 and max_stride == 1 { return true }

  // Otherwise it follows the power, and turns round when that falls.
  if reading.panel_power() >= @last_power { @is_rising } else { not @is_rising }
}

fn count_down(steps: Size) -> Size { max(steps - 1, 0) }

// The ratio that holds the panel at a voltage.
fn ratio_for(panel_voltage: Millivolts, battery_voltage: Millivolts) -> RunningRatio {
  if panel_voltage <= battery_voltage { return max_ratio }
  (battery_voltage * ratio_scale / panel_voltage).clamp(1, max_ratio)
}

// Whether `best` is far from home, and clearly higher.
fn is_clear_gain(home: Point, best: Point) -> Bool {
  (best.ratio - home.ratio).abs() > home.ratio / 5
    and best.sample.power() > home.sample.power() + home.sample.power() / 16
    and best.sample.surely_beats(home.sample)
}
