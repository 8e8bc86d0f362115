// Learns the oscillator's drift, by comparing the seconds that it counts with the references' time.
// It keeps two series of measurements:
//
// - One is against the majority's time. The error bound goes by the last of these alone, however
//   vague it is, since that's right unless most references were wrong.
// - The other is against the selected source, which may be far sharper than the majority. It's only
//   for the steering, which needn't be as sure as the bound.
//
// The steering goes by one measurement, from either series. `revised` says when that's replaced.
import ./datasheet
import ./oscillator { is_one_second, least_drift, most_drift }
import ./span { Span }
import ./units { Temperature, second }
import ./vote { Reading }

const window_seconds = 60

// In parts per billion. Five healthy references give about 18 in a minute. ntp takes 26 minutes to
// get down to this, and three of its windows have to fit in 80.
const max_good_error = 70

// Two measurements that are this close bear each other out.
const max_disagreement = 10

const rated_drift: Span = Span.around(0, datasheet.max_drift)

// A measurement in progress.
type Window { began: Span, seconds: Size = 0, temperatures: Span }

// The average drift over a window, and the temperatures that the crystal had during it.
type Measurement { drift: Span, temperatures: Span }

// A good measurement is sharp enough to steer by, at the present temperature.
fn Measurement.is_good(self, temperature: Temperature) -> Bool {
  @is_possible() and is_sharp(@drift_at(temperature))
}

// Whether its window has averaged out enough noise for it to be good. That's the only part of
// `is_good` that more time is sure to mend, so a window that waited for the rest might never end.
fn Measurement.is_long_enough(self) -> Bool { is_sharp(@drift.widened(datasheet.max_wander)) }

fn Measurement.is_possible(self) -> Bool { @drift.overlaps(rated_drift) }

fn is_sharp(drift: Span) -> Bool { drift.error() <= max_good_error }

// Windows that follow one another. `last` is from the one that ended as `window` began.
type Series { window: Window, last: Measurement? }

// A series against one source, in which its time has had no gap or jump.
type Run { series: Series, latest: Reading }

pub type Learner {
  majority: Series,               // what the error bound goes by
  source: Run? = none,            // none while no source is selected
  steering: Measurement? = none,  // what the steering goes by
}
  claim every method { @has_learned() or not (old self).has_learned() }

pub fn Learner.new(now: Span, temperature: Temperature) -> Learner {
  claim every truth in now.low..=now.high { result.ticks_to_recover(truth, temperature) == 0 }

  Learner { majority: Series(now, temperature) }
}

// The nanoseconds that the oscillator gains in a second at this temperature.
pub fn Learner.drift_at(self, temperature: Temperature) -> Span {
  claim -datasheet.max_drift <= result.low and result.high <= datasheet.max_drift
  claim if is_right(@majority.last) { holds_real_drift(result, temperature) }

  drift_from(@majority.last, temperature)
}

pub fn Learner.best_guess(self, temperature: Temperature) -> Int {
  claim result.abs() <= datasheet.max_drift

  drift_from(@steering, temperature).middle()
}

// Counts a second. `agreed` is the time at its end, if a majority of references gave one.
pub fn Learner.tick(edit self, agreed: Span?, temperature: Temperature) {
  claim every began: Int {
    every ended: Int {
      every was: Temperature {
        if is_one_second(began, ended, was) {
          makes_progress(
            agreed,
            ended,
            (old self).ticks_to_recover(began, was),
            @ticks_to_recover(ended, temperature),
          )
        }
      }
    }
  }

  @majority.window.count_second(temperature)
  now = agreed else return
  if @majority.window.seconds < window_seconds { return }

  measured = @majority.window.measure(now)
  @steering = revised(@steering, @majority.last, measured, temperature)

  // What's known may have come from references that were wrong, and a vague measurement can't show
  // that it didn't. So the bound always goes by the latest.
  @majority = Series(now, temperature, last: measured)
}

// Takes the place of `tick` when the majority's time has jumped. The error bound goes back to the
// rated drift, but what has been learned is still the best guess.
pub fn Learner.distrust(edit self, now: Span, temperature: Temperature) {
  claim every truth in now.low..=now.high { @ticks_to_recover(truth, temperature) == 0 }

  @majority = Series(now, temperature)
}

// Counts the same second against the selected source's time, if there is one.
pub fn Learner.watch_source(edit self, told: Reading?, temperature: Temperature) {
  claim @majority == old @majority

  earlier = @source.take()
  now = told else return
  var run = Run { series: Series(now.time, temperature), latest: now }
  if earlier is some(so_far) and so_far.leads_to(now, temperature) {
    run = Run { ..so_far, latest: now }
    run.series.window.count_second(temperature)
  }

  if run.series.window.seconds >= window_seconds {
    measured = run.series.window.measure(now.time)
    @steering = revised(@steering, run.series.last, measured, temperature)

    // A noisy source needs a longer window.
    if measured.is_long_enough() { run.series = Series(now.time, temperature, last: measured) }
  }

  @source = run
}

// Two sources' times may differ by less than their noise, so a change of source always ends a run.
// A jump is judged by the window's own pace, since what was learned before may be vague or wrong.
fn Run.leads_to(self, now: Reading, temperature: Temperature) -> Bool {
  pace = if @series.window.seconds > 0 { @series.window.measure(@latest.time) } else { none }
  now.source == @latest.source
    and average_drift(@latest.time, now.time, 1).overlaps(drift_from(pace, temperature))
}

// What the steering goes by, now that it has `latest`. `previous` is from the window before that.
fn revised(
  known: Measurement?,
  previous: Measurement?,
  latest: Measurement,
  temperature: Temperature,
) -> Measurement? {
  // One wrong measurement, however wrong, doesn't spoil a drift that has been learned rightly.
  claim every real: Int {
    is_one_right = is_near(previous, real, measured_margin, temperature)
      or is_near(latest, real, measured_margin, temperature)
    if is_near(known, real, learned_margin, temperature) and (is_one_right or previous is none) {
      is_near(result, real, learned_margin, temperature)
    }
  }

  // Two right ones put it right, whatever it was.
  claim every real: Int {
    if is_near(previous, real, measured_margin, temperature)
        and is_near(latest, real, measured_margin, temperature) {
      is_near(result, real, measured_margin, temperature)
    }
  }

  if not latest.is_possible() { return known }
  if known is some(kept) and kept.is_good(temperature) {
    revised_if_borne_out(kept, previous, latest, temperature)
  } else {
    revised_if_sharper(known, latest, temperature)
  }
}

// A step that goes unseen spoils only the window that it falls in. So it takes two good
// measurements in a row to change a good one. If they disagree, it moves only as far as both say.
fn revised_if_borne_out(
  kept: Measurement,
  previous: Measurement?,
  latest: Measurement,
  temperature: Temperature,
) -> Measurement {
  earlier = previous else return kept
  if not earlier.is_good(temperature) or not latest.is_good(temperature) { return kept }
  if (latest.guess() - earlier.guess()).abs() <= max_disagreement { return latest }
  median(kept, earlier, latest)
}

// With no good measurement to protect, one is enough. It's taken if it's good, or at least as sharp
// as what's known.
fn revised_if_sharper(
  known: Measurement?,
  latest: Measurement,
  temperature: Temperature,
) -> Measurement? {
  is_as_sharp = latest.drift_at(temperature).error() <= drift_from(known, temperature).error()
  if latest.is_good(temperature) or is_as_sharp { latest } else { known }
}

fn median(a: Measurement, b: Measurement, c: Measurement) -> Measurement {
  (low, high) = if a.guess() <= b.guess() { (a, b) } else { (b, a) }
  if c.guess() < low.guess() { low } else if c.guess() > high.guess() { high } else { c }
}

fn drift_from(measured: Measurement?, temperature: Temperature) -> Span {
  // Only references that were wrong can give a drift that's wholly outside the rated range.
  measured?.drift_at(temperature).intersection(rated_drift) else rated_drift
}

fn average_drift(began: Span, ended: Span, seconds: Int) -> Span {
  require seconds > 0
  claim every start in began.low..=began.high {
    every end in ended.low..=ended.high {
      result.low * seconds <= seconds * second - (end - start) <= result.high * seconds
    }
  }

  Span {
    low: second - (ended.high - began.low).ceil_div(seconds),
    high: second - (ended.low - began.high).floor_div(seconds),
  }
}

fn Series.new(began: Span, temperature: Temperature, last: Measurement? = none) -> Series {
  Series { window: Window(began, temperature), last }
}

fn Window.new(began: Span, temperature: Temperature) -> Window {
  Window { began, temperatures: Span.around(temperature, 0) }
}

fn Window.count_second(edit self, temperature: Temperature) {
  @seconds += 1
  @temperatures = @temperatures.including(temperature)
}

fn Window.measure(self, ended: Span) -> Measurement {
  Measurement { drift: average_drift(@began, ended, @seconds), temperatures: @temperatures }
}

fn Measurement.drift_at(self, temperature: Temperature) -> Span {
  thermal = datasheet.max_drift_per_tenth * @temperatures.furthest_from(temperature)
  @drift.widened(thermal + datasheet.max_wander)
}

fn Measurement.guess(self) -> Int { @drift.middle() }

// The rest of this file says when what has been learned is right. `now` is the true time of the
// latest tick.

// The most ticks of right references that it takes until all that it knows is right. A window that
// began wrong has to end before a good one can begin.
pub spec fn Learner.ticks_to_recover(self, now: Int, temperature: Temperature) -> Int {
  claim 0 <= result <= 120

  rest_of_window = max(1, window_seconds - @majority.window.seconds)
  if not @majority.window.is_right(now, temperature) { return rest_of_window + window_seconds }
  if is_right(@majority.last) { 0 } else { rest_of_window }
}

// What a tick does to that count. Only a wrong time can raise it from 0, and a right one lowers it.
pub spec fn makes_progress(agreed: Span?, now: Int, before: Int, after: Int) -> Bool {
  span = agreed else return before > 0 or after == 0
  if span.low <= now <= span.high { after <= max(0, before - 1) } else { true }
}

pub spec fn holds_real_drift(drift: Span, temperature: Temperature) -> Bool {
  drift.low <= least_drift(temperature) and most_drift(temperature) <= drift.high
}

// It began at a time from which the oscillator could have counted its seconds.
spec fn Window.is_right(self, now: Int, temperature: Temperature) -> Bool {
  @temperatures.low <= temperature <= @temperatures.high
    and @began.low + @seconds * (second - most_drift(@temperatures.low)) <= now
    and now <= @began.high + @seconds * (second - least_drift(@temperatures.high))
}

// It allows a drift that the oscillator could have averaged at those temperatures.
spec fn is_right(measured: Measurement?) -> Bool {
  Measurement { drift, temperatures } = measured else return true
  drift.low <= most_drift(temperatures.low) and least_drift(temperatures.high) <= drift.high
}

// Its best guess comes from a measurement, and isn't just the middle of the rated range.
pub spec fn Learner.has_learned(self) -> Bool {
  @steering is some(measured) and measured.drift.overlaps(rated_drift)
}

// How far from the real drift a measurement may be, and count as right. In parts per billion.
const measured_margin = 40

// The same for the learned drift, as README.md promises. It's wider, since a right measurement can
// bear out a wrong one that's close to it.
const learned_margin = 50

// It's a good measurement, whose middle is within `margin` of the `real` drift.
spec fn is_near(measured: Measurement?, real: Int, margin: Int, temperature: Temperature) -> Bool {
  measured is some(found)
    and found.is_good(temperature)
    and ((found.drift.low + found.drift.high).floor_div(2) - real).abs() <= margin
}
