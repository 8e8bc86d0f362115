// Steers the dial toward the selected reference, and works out how wrong it may be.
import ./dial { Dial, Trim }
import ./drift { Learner }
import ./span { Span }
import ./units { Fraction, Temperature, microsecond, second }

// Each second corrects a quarter of the dial's offset, which smooths out a reference's noise.
const settling_seconds = 4
const max_correction = 500 * microsecond

// Covers the rounding of a fraction of a second, and of the trim's share of it.
const rounding_error = 3

// What a poll that found a majority says about the instant at which it was taken.
pub data Fix {
  target: Int,   // the time according to the selected source
  agreed: Span,  // every time that a majority allows
}

pub data Stamp { time: Int, error_bound: Int }

pub type Servo {
  pub readonly dial: Dial,
  truth: Span,               // the true time when the oscillator's current second began
  pub readonly drift: Span,  // what the oscillator gains during that second
  learner: Learner,

  // The largest error bound that has been stated since the last fix.
  pub readonly stated_bound: Int = 0,
}

// Sets the clock. This is the only time that it isn't corrected gradually.
pub fn Servo.new(fix: Fix, temperature: Temperature) -> Servo {
  learner = Learner(fix.agreed, temperature)
  Servo { dial: Dial(fix.target), truth: fix.agreed, drift: learner.drift_at(temperature), learner }
}

// Begins the oscillator's next second.
pub fn Servo.tick(edit self, fix: Fix?, temperature: Temperature) {
  claim if fix is none { @stated_bound == old @stated_bound }

  predicted = @truth_at_end()
  if fix is some(Fix { agreed, .. }) and not agreed.overlaps(predicted) {
    // Either the references have jumped or the drift was wrong, so it has to be learned again.
    @learner = Learner(agreed, temperature)
  } else {
    @learner.tick(fix?.agreed, temperature)
  }

  var correction = 0
  if fix is some(Fix { target, agreed }) {
    correction = ((target - @dial.end()) / settling_seconds).clamp(-max_correction, max_correction)
    @truth = agreed
    @stated_bound = 0
  } else {
    @truth = predicted
  }

  @drift = @learner.drift_at(temperature)
  @dial.tick(Trim(correction - @drift.middle()))
}

pub fn Servo.stamp(edit self, fraction: Fraction) -> Stamp {
  claim result.time > old @dial.latest and @dial.latest == result.time
  claim result.error_bound >= old @stated_bound and @stated_bound == result.error_bound

  time = @dial.stamp(fraction)

  // To stay ahead of the last timestamp, this one may be a little ahead of the dial.
  lead = time - @dial.shown(fraction)
  @stated_bound = max(@stated_bound, @worst_error() + lead)
  Stamp { time, error_bound: @stated_bound }
}

// The dial and the true time both move evenly through a second, so they're furthest apart at one of
// its ends. This includes any offset that hasn't been corrected yet.
fn Servo.worst_error(self) -> Int {
  max(@truth.furthest_from(@dial.start), @truth_at_end().furthest_from(@dial.end()))
    + rounding_error
}

fn Servo.truth_at_end(self) -> Span {
  Span { low: @truth.low + second - @drift.high, high: @truth.high + second - @drift.low }
}
