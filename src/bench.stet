// The test bench: the clock, and the simulated world around it. Only the bench knows the true time.
import random
import ./dial { Dial }
import ./oscillator { Oscillator }
import ./units { Fraction, Temperature, second }

// The start of the year 2200. An Int of nanoseconds runs out in 2262.
const last_date = 7_258_118_400 * second

pub type Bench {
  pub readonly now: Int,  // the true time
  second_began: Int,      // the true time of the oscillator's last tick
  pub readonly oscillator: Oscillator = Oscillator(),
  noise: random.Rng = random.new(1),
  dial: Dial,
}

pub fn Bench.new(now: Int) -> Bench { Bench { now, second_began: now, dial: Dial(now) } }

// Lets this many nanoseconds of true time pass.
pub fn Bench.advance(edit self, elapsed: Int) {
  require elapsed >= 0

  @now += elapsed
  while @now - @second_began >= @oscillator.second_length() {
    @second_began += @oscillator.second_length()
    @oscillator.tick(edit @noise)
    @dial.tick()
  }
}

// Other callers wait during a skip, so a longer one takes several requests.
pub type SkipSeconds = Int where 0 <= it <= 86_400

// Returns false, and does nothing, if that would pass the last date that the bench can simulate.
pub fn Bench.skip(edit self, seconds: SkipSeconds) -> Bool {
  if @now > last_date - seconds * second { return false }
  @advance(seconds * second)
  true
}

pub fn Bench.set_room(edit self, temperature: Temperature) { @oscillator.room = temperature }

pub fn Bench.stamp(edit self) -> Int { @dial.stamp(@fraction()) }

fn Bench.fraction(self) -> Fraction {
  Fraction((@now - @second_began) * second / @oscillator.second_length())
}
