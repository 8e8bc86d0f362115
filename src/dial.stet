// The time that the clock shows. Every timestamp comes from here.
import ./units { Fraction, second }

// How many nanoseconds the dial adds to one of the oscillator's seconds.
pub type Trim = Int where -510_000 <= it <= 510_000

pub type Dial {
  pub readonly start: Int,  // the time shown when the oscillator's current second began
  pub readonly trim: Trim = 0,
  pub readonly latest: Int,  // no timestamp so far is later than this
}
  claim every method { @latest >= old @latest }

pub fn Dial.new(start: Int) -> Dial { Dial { start, latest: start - 1 } }

// The trim is spread evenly over the second.
pub fn Dial.shown(self, fraction: Fraction) -> Int {
  claim @start <= result < @start + second + @trim

  @start + fraction * (second + @trim) / second
}

pub fn Dial.end(self) -> Int { @start + second + @trim }

// Callers who ask in the same instant get timestamps that are a nanosecond apart.
pub fn Dial.stamp(edit self, fraction: Fraction) -> Int {
  claim result > old @latest and @latest == result
  claim result == @shown(fraction) or result == old @latest + 1

  @latest = max(@shown(fraction), @latest + 1)
  @latest
}

// Each second begins where the last one ended, so the dial never jumps.
pub fn Dial.tick(edit self, trim: Trim) {
  claim @start == (old self).end() and @trim == trim

  @start = @end()
  @trim = trim
}
