// Learns the oscillator's drift, by comparing the seconds that it counts with the references' time.
// It learns a span for the error bound, and a best guess for the steering.
import ./datasheet
import ./span { Span }
import ./units { Temperature, second }
import ./vote { Source }

const window_seconds = 60

// In parts per billion. Five healthy references give about 18.
const max_good_error = 50

// Healthy references never agree on a time that's vaguer than ntp's reading.
pub const max_healthy_width: Int = 2 * Source.ntp.accuracy

const rated_drift: Span = Span.around(0, datasheet.max_drift)

// A measurement in progress.
type Window { began: Span, seconds: Int = 0, temperatures: Span }

// The average drift over a window, and the temperatures that the crystal had during it.
type Measurement { drift: Span, temperatures: Span }

pub type Learner {
  window: Window,
  trusted: Measurement? = none,   // what the error bound goes by
  sharpest: Measurement? = none,  // what the steering goes by
}

pub fn Learner.new(now: Span, temperature: Temperature) -> Learner {
  Learner { window: Window(now, temperature) }
}

// The nanoseconds that the oscillator gains in a second at this temperature.
pub fn Learner.drift_at(self, temperature: Temperature) -> Span {
  claim -datasheet.max_drift <= result.low and result.high <= datasheet.max_drift

  drift_from(@trusted, temperature)
}

pub fn Learner.best_guess(self, temperature: Temperature) -> Int {
  claim result.abs() <= datasheet.max_drift

  drift_from(@sharpest, temperature).middle()
}

// Counts a second. `agreed` is the time at its end, if a majority of references gave one.
pub fn Learner.tick(edit self, agreed: Span?, temperature: Temperature) {
  @window.seconds += 1
  @window.temperatures = @window.temperatures.including(temperature)
  now = agreed else return
  if @window.seconds < window_seconds { return }

  measured = Measurement {
    drift: average_drift(@window.began, now, @window.seconds),
    temperatures: @window.temperatures,
  }

  // What's known may have come from references that were wrong. So the bound goes by whatever
  // healthy ones measure, even if their errors or a changing temperature make that vaguer.
  looks_healthy = max(@window.began.width(), now.width()) <= max_healthy_width
  if looks_healthy or measured.outdoes(@trusted, temperature) { @trusted = measured }
  if measured.outdoes(@sharpest, temperature) { @sharpest = measured }
  @window = Window(now, temperature)
}

// Vague references don't erase what good ones taught. But a good measurement always counts, even if
// the last one was narrower, so that one from references that were wrong isn't kept forever.
fn Measurement.outdoes(self, earlier: Measurement?, temperature: Temperature) -> Bool {
  known = drift_from(earlier, temperature)
  measured = @drift_at(temperature)
  measured.error() <= max(max_good_error, known.error()) or not measured.overlaps(known)
}

fn drift_from(measured: Measurement?, temperature: Temperature) -> Span {
  // Only references that were wrong can give a drift that's wholly outside the rated range.
  measured?.drift_at(temperature).intersection(rated_drift) else rated_drift
}

fn average_drift(began: Span, ended: Span, seconds: Int) -> Span {
  require seconds > 0
  claim every start in began.low..=began.high {
    every end in ended.low..=ended.high {
      result.low * seconds <= seconds * second - (end - start) <= result.high * seconds
    }
  }

  Span {
    low: second - (ended.high - began.low).ceil_div(seconds),
    high: second - (ended.low - began.high).floor_div(seconds),
  }
}

fn Window.new(began: Span, temperature: Temperature) -> Window {
  Window { began, temperatures: Span.around(temperature, 0) }
}

fn Measurement.drift_at(self, temperature: Temperature) -> Span {
  thermal = datasheet.max_drift_per_tenth * @temperatures.furthest_from(temperature)
  @drift.widened(thermal + datasheet.max_wander)
}
