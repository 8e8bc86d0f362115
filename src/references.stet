// The simulated references, and the faults that a test has given them.
import random
import ./span { Span }
import ./units { second }
import ./vote { Reading, Source, half_allow, majority_allows }

// The clock gives up on an answer that takes this long.
const poll_timeout = second

// About 31 years each way, which is room for a GPS receiver that has lost count of its weeks.
pub type Skew = Int where -1_000_000_000 * second <= it <= 1_000_000_000 * second
pub type Delay = Int where it >= 0

pub data Faults { skew: Skew = 0, delay: Delay = 0, is_removed: Bool = false }

pub type Fault = skew(Skew) | delay(Delay) | remove | reconnect

pub type References { faults: List<Faults> }
  claim @faults.size == Source.all.size

pub fn References.new() -> References {
  claim result.are_most_right()

  References { faults: Source.all.map(_ => Faults {}) }
}

pub fn References.faults_of(self, source: Source) -> Faults { @faults[Int(source)] }

spec fn References.answers(self, source: Source) -> Bool {
  not @faults_of(source).is_removed and @faults_of(source).delay < poll_timeout
}

spec fn References.is_wrong(self, source: Source) -> Bool {
  @answers(source) and @faults_of(source).skew != 0
}

pub spec fn References.is_right(self, source: Source) -> Bool {
  @answers(source) and @faults_of(source).skew == 0
}

spec fn References.is_healthy(self, source: Source) -> Bool { @faults_of(source) == Faults {} }

// "Most" is of those that answer.
pub spec fn References.are_most_wrong(self) -> Bool {
  2 * Source.all.count(source => @is_wrong(source)) > Source.all.count(source => @answers(source))
}

pub spec fn References.are_most_right(self) -> Bool {
  2 * Source.all.count(source => @is_wrong(source)) < Source.all.count(source => @answers(source))
}

spec fn References.are_most_healthy(self) -> Bool {
  2 * Source.all.count(source => @is_healthy(source)) > Source.all.count(source => @answers(source))
}

pub spec fn References.are_all_silent(self) -> Bool {
  Source.all.count(source => @answers(source)) == 0
}

// There's one reading for each reference that answers, with its skew and its delay.
pub spec fn References.could_give(self, readings: [Reading], now: Int) -> Bool {
  readings.map(each => each.source) == Source.all.filter(source => @answers(source))
    and every each in readings { @has_staged_faults(each, now) }
}

spec fn References.has_staged_faults(self, reading: Reading, now: Int) -> Bool {
  faults = @faults_of(reading.source)
  Span { low, high } = reading.time
  low <= now + faults.skew <= high and high - low == 2 * reading.source.accuracy + faults.delay
}

pub fn References.stage(edit self, source: Source, fault: Fault) {
  edit faults = @faults[Int(source)]
  match fault {
    :skew(skew) => faults.skew = skew
    :delay(delay) => faults.delay = delay
    :remove => faults.is_removed = true
    :reconnect => faults.is_removed = false
  }
}

// Returns a reading from each reference that answers, for the instant whose true time is `now`.
pub fn References.poll(self, now: Int, edit noise: random.Rng) -> List<Reading> {
  claim @could_give(result, now)
  claim if not @are_most_wrong() and vote.agreed_time(result) is some(agreed) {
    agreed.low <= now <= agreed.high
  }

  claim if @are_most_right() { vote.agreed_time(result) is not none }
  claim if @are_most_right() { majority_allows(result, now) }
  claim every source: Source {
    if @is_right(source) {
      any each in result {
        each.source == source and each.time.low <= now <= each.time.high
      }
    }
  }

  // While most have no fault, the time that they agree on is no vaguer than ntp's reading.
  claim if @are_most_healthy() {
    vote.agreed_time(result) is some(agreed) and agreed.high - agreed.low <= 2 * Source.ntp.accuracy
  }

  var readings = List<Reading>()
  for at, source in Source.all {
    spec polled = Source.all[..at]

    invariant readings.map(each => each.source) == polled.filter(each => @answers(each))
    invariant every each in readings { @has_staged_faults(each, now) }
    invariant readings.size - vote.allowing(readings, now) <= polled.count(each => @is_wrong(each))
    invariant readings.count(each => @is_healthy(each.source))
      == polled.count(each => @is_healthy(each))
    invariant every each in readings {
      Int(each.source) < at
        and if @is_healthy(each.source) { is_accurate(each.time, each.source, now) } else { true }
    }

    invariant @are_healthy_ones_close(readings)

    if measure(source, @faults_of(source), now, edit noise) is some(time) {
      readings.push(Reading { source, time })
    }
  }

  proof if @are_most_healthy() and vote.agreed_time(readings) is some(agreed) {
    a_healthy_reading_allows(self, readings, agreed.low)
    a_healthy_reading_allows(self, readings, agreed.high)
  }

  readings
}

// A delay holds up the answer on its way back. The clock sees the longer round trip, but can't tell
// which way was slow. So the reading's middle is late by half the delay, and its error is that much
// larger. A skew is invisible to the clock.
fn measure(source: Source, faults: Faults, now: Int, edit noise: random.Rng) -> Span? {
  claim (result is none) == (faults.is_removed or faults.delay >= poll_timeout)
  claim if result is some(time) { time.low <= now + faults.skew <= time.high }
  claim if faults == Faults {} { result is some(time) and is_accurate(time, source, now) }

  if faults.is_removed or faults.delay >= poll_timeout { return none }
  told = now + faults.skew + noise.between(-source.accuracy / 2, source.accuracy / 2)
  Span { low: told - source.accuracy - faults.delay, high: told + source.accuracy }
}

// The rest of this file proves that a healthy majority keeps the agreed time narrow: each of its
// ends lies in a healthy reading, and those are all close together.

spec fn is_accurate(time: Span, source: Source, now: Int) -> Bool {
  time.high - time.low == 2 * source.accuracy
    and 2 * (time.low + source.accuracy - now).abs() <= source.accuracy
}

spec fn References.are_healthy_ones_close(self, readings: [Reading]) -> Bool {
  every a in readings {
    every b in readings {
      if @is_healthy(a.source) and @is_healthy(b.source) {
        b.time.high - a.time.low <= 2 * Source.ntp.accuracy
      }
    }
  }
}

proof fn a_healthy_reading_allows(references: References, readings: [Reading], instant: Int) {
  require 2 * readings.count(each => references.is_healthy(each.source)) > readings.size
  require half_allow(readings, instant)
  claim any each in readings {
    references.is_healthy(each.source) and each.time.low <= instant <= each.time.high
  }
}
