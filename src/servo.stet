// Steers the dial toward the selected reference, and works out how wrong it may be.
import ./datasheet
import ./dial { Dial, Trim }
import ./drift { Learner, holds_real_drift, makes_progress }
import ./oscillator { is_one_second }
import ./span { Span }
import ./units { Fraction, Temperature, microsecond, second }
import ./vote { Reading }

// Each second corrects a quarter of the dial's offset, which smooths out a reference's noise.
const settling_seconds = 4
const max_correction = 500 * microsecond

// Covers the rounding of a fraction of a second, and of the trim's share of it.
const rounding_error = 3

// What a poll that found a majority says about the instant at which it was taken.
pub data Fix {
  target: Reading,  // the time according to the selected source, give or take its noise
  agreed: Span,     // every time that no majority rules out
}

pub data Stamp { time: Int, error_bound: Int }

pub spec fn Stamp.covers(self, true_time: Int) -> Bool { (@time - true_time).abs() <= @error_bound }

pub type Servo {
  pub readonly dial: Dial,
  pub readonly truth: Span,    // the true time when the oscillator's current second began
  pub readonly drift: Span,    // what the oscillator gains during that second
  pub readonly last_fix: Int,  // the time shown at the last tick that had a fix
  learner: Learner,

  // The largest error bound that has been stated since the last fix.
  pub readonly stated_bound: Int = 0,
}
  claim -datasheet.max_drift <= @drift.low and @drift.high <= datasheet.max_drift
  claim @last_fix <= @dial.start

  // Nothing that the references do makes the steering forget its drift.
  claim every method { @has_learned() or not (old self).has_learned() }

pub spec fn Servo.has_learned(self) -> Bool { @learner.has_learned() }

// Sets the clock. This is the only time that it isn't corrected gradually.
pub fn Servo.new(fix: Fix, temperature: Temperature) -> Servo {
  claim every now in fix.agreed.low..=fix.agreed.high {
    result.ticks_to_recover(now, temperature) == 0
  }

  learner = Learner(fix.agreed, temperature)
  dial = Dial(fix.target.time.middle())
  Servo {
    dial,
    truth: fix.agreed,
    drift: learner.drift_at(temperature),
    last_fix: dial.start,
    learner,
  }
}

// Begins the oscillator's next second.
pub fn Servo.tick(edit self, fix: Fix?, temperature: Temperature) {
  claim @dial.start == (old @dial).end()
  claim if fix is some(new) { @truth == new.agreed }
  claim if fix is none { @stated_bound == old @stated_bound }
  claim @last_fix == if fix is none { old @last_fix } else { @dial.start }

  // Without a fix, no possible true time is lost.
  claim every began in (old @truth.low)..=(old @truth.high) {
    every drift in (old @drift.low)..=(old @drift.high) {
      if fix is none { @truth.low <= began + second - drift <= @truth.high }
    }
  }

  claim every began: Int {
    every ended: Int {
      every was: Temperature {
        if is_one_second(began, ended, was) {
          makes_progress(
            fix?.agreed,
            ended,
            (old self).ticks_to_recover(began, was),
            @ticks_to_recover(ended, temperature),
          )
        }
      }
    }
  }

  predicted = @truth_at_end()
  if fix is some(Fix { agreed, .. }) and not agreed.overlaps(predicted) {
    // Either the references have jumped or the drift was wrong, so the bound can't rely on it.
    @learner.distrust(agreed, temperature)
  } else {
    @learner.tick(fix?.agreed, temperature)
  }

  @learner.watch_source(fix?.target, temperature)

  var correction = 0
  if fix is some(Fix { target, agreed }) {
    offset = target.time.middle() - @dial.end()
    correction = (offset / settling_seconds).clamp(-max_correction, max_correction)
    @truth = agreed
    @stated_bound = 0
  } else {
    @truth = predicted
  }

  @drift = @learner.drift_at(temperature)
  @dial.tick(Trim(correction - @learned_drift(temperature)))
  if fix is not none { @last_fix = @dial.start }
}

// The drift that the steering cancels.
pub fn Servo.learned_drift(self, temperature: Temperature) -> Int {
  @learner.best_guess(temperature)
}

// How far from that the error bound allows the drift to be.
pub fn Servo.learned_drift_error(self, temperature: Temperature) -> Int {
  @drift.furthest_from(@learned_drift(temperature))
}

pub fn Servo.stamp(edit self, fraction: Fraction) -> Stamp {
  claim result.time > old @dial.latest and @dial.latest == result.time
  claim result.error_bound >= old @stated_bound and @stated_bound == result.error_bound

  // If `truth` and `drift` are right, the true time is within the bound.
  claim every began in @truth.low..=@truth.high {
    every drift in @drift.low..=@drift.high {
      every elapsed: Int {
        if is_counted_as(elapsed, fraction, drift) { result.covers(began + elapsed) }
      }
    }
  } by {
    furthest_at_an_end(@dial.start - began, @dial.trim, drift, fraction, elapsed)
  }

  time = @dial.stamp(fraction)

  // To stay ahead of the last timestamp, this one may be a little ahead of the dial.
  lead = time - @dial.shown(fraction)
  @stated_bound = max(@stated_bound, @worst_error() + lead)
  Stamp { time, error_bound: @stated_bound }
}

// The dial and the true time both move evenly through a second, so they're furthest apart at one of
// its ends. This includes any offset that hasn't been corrected yet.
fn Servo.worst_error(self) -> Int {
  max(@truth.furthest_from(@dial.start), @truth_at_end().furthest_from(@dial.end()))
    + rounding_error
}

fn Servo.truth_at_end(self) -> Span {
  Span { low: @truth.low + second - @drift.high, high: @truth.high + second - @drift.low }
}

// The most ticks of right references that it takes until `truth` and `drift` are right, and stay
// so. `began` is the true time of the latest tick.
pub spec fn Servo.ticks_to_recover(self, began: Int, temperature: Temperature) -> Int {
  is_right = @truth.low <= began <= @truth.high and holds_real_drift(@drift, temperature)
  max(@learner.ticks_to_recover(began, temperature), if is_right { 0 } else { 1 })
}

// Whether an oscillator with this drift has counted `fraction` after `elapsed` true nanoseconds.
pub spec fn is_counted_as(elapsed: Int, fraction: Int, drift: Int) -> Bool {
  fraction * (second - drift) <= elapsed * second < (fraction + 1) * (second - drift)
}

// `ahead` is how far the dial is ahead of the true time as the second begins.
proof fn furthest_at_an_end(ahead: Int, trim: Trim, drift: Int, fraction: Fraction, elapsed: Int) {
  claim if drift.abs() <= datasheet.max_drift and is_counted_as(elapsed, fraction, drift) {
    (ahead + fraction * (second + trim) / second - elapsed).abs()
      <= max(ahead.abs(), (ahead + trim + drift).abs()) + rounding_error
  }
}
