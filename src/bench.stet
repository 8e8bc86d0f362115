// The test bench: the clock, and the true time that passes around it.
import ./dial { Dial }
import ./units { Fraction, second }

pub type Bench {
  now: Int,           // the true time
  second_began: Int,  // the true time of the clock's last tick
  dial: Dial,
}

pub fn Bench.new(now: Int) -> Bench { Bench { now, second_began: now, dial: Dial(now) } }

// Lets this many nanoseconds of true time pass.
pub fn Bench.advance(edit self, elapsed: Int) {
  require elapsed >= 0

  @now += elapsed
  while @now - @second_began >= second {
    @second_began += second
    @dial.tick()
  }
}

pub fn Bench.stamp(edit self) -> Int { @dial.stamp(Fraction(@now - @second_began)) }
