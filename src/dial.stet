// The time that the clock shows. Every timestamp comes from here.
import ./units { Fraction, second }

pub type Dial {
  pub readonly start: Int,   // the time shown when the oscillator's current second began
  pub readonly latest: Int,  // no timestamp so far is later than this
}
  claim every method { @latest >= old @latest }

pub fn Dial.new(start: Int) -> Dial { Dial { start, latest: start - 1 } }

// Callers who ask in the same instant get timestamps that are a nanosecond apart.
pub fn Dial.stamp(edit self, fraction: Fraction) -> Int {
  claim result > old @latest and @latest == result

  @latest = max(@start + fraction, @latest + 1)
  @latest
}

pub fn Dial.tick(edit self) { @start += second }
