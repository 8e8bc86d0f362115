// The test bench: the clock, and the simulated world around it. Only the bench knows the true time.
import random
import ./appliance { Appliance }
import ./oscillator { Oscillator }
import ./references { Fault, References }
import ./selector { Refusal }
import ./servo { Stamp }
import ./units { Fraction, Temperature, second }
import ./vote { Source }

// The start of the year 2200. An Int of nanoseconds runs out in 2262.
const last_date = 7_258_118_400 * second

pub type Bench {
  pub readonly now: Int,  // the true time
  second_began: Int,      // the true time of the oscillator's last tick
  pub readonly oscillator: Oscillator = Oscillator(),
  pub readonly references: References = References(),
  noise: random.Rng = random.new(1),
  pub readonly appliance: Appliance = Appliance(),
  pub readonly boot: Int = 1,  // how many times the appliance has started
}

pub fn Bench.new(now: Int) -> Bench {
  var bench = Bench { now, second_began: now }
  bench.tick_appliance()
  bench
}

// Lets this many nanoseconds of true time pass.
pub fn Bench.advance(edit self, elapsed: Int) {
  require elapsed >= 0

  @now += elapsed
  while @now - @second_began >= @oscillator.second_length() {
    @second_began += @oscillator.second_length()
    @oscillator.tick(edit @noise)
    @tick_appliance()
  }
}

// Other callers wait during a skip, so a longer one takes several requests.
pub type SkipSeconds = Int where 0 <= it <= 86_400

// Returns false, and does nothing, if that would pass the last date that the bench can simulate.
pub fn Bench.skip(edit self, seconds: SkipSeconds) -> Bool {
  if @now > last_date - seconds * second { return false }
  @advance(seconds * second)
  true
}

pub fn Bench.set_room(edit self, temperature: Temperature) { @oscillator.room = temperature }

// The clock polls at once, so that a test needn't wait for a tick to see what it makes of the
// fault.
pub fn Bench.stage(edit self, source: Source, fault: Fault) {
  @references.stage(source, fault)
  @poll_now()
}

// The appliance forgets everything, and is out of service until a tick finds a majority. That's the
// way to set a clock that's too far off to correct gradually.
pub fn Bench.restart(edit self) {
  @appliance = Appliance()
  @boot += 1
  @poll_now()
}

pub fn Bench.follow(edit self, source: Source) -> Refusal? { @appliance.follow(source) }

pub fn Bench.cancel_order(edit self) { @appliance.cancel_order() }

pub fn Bench.stamp(edit self) -> Stamp? { @appliance.stamp(@fraction()) }

// How far the clock really is ahead of the true time.
pub fn Bench.true_error(self) -> Int? { (try @appliance.servo).dial.shown(@fraction()) - @now }

fn Bench.tick_appliance(edit self) {
  @appliance.tick(@references.poll(@second_began, edit @noise), @oscillator.temperature)
}

fn Bench.poll_now(edit self) { @appliance.hear(@references.poll(@now, edit @noise)) }

fn Bench.fraction(self) -> Fraction {
  Fraction((@now - @second_began) * second / @oscillator.second_length())
}
