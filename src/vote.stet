// What the references' readings say when they're taken together. Each reading is a span that holds
// the true time if its source is right, so two readings contradict each other if they don't
// overlap.
import ./span { Span }

// `accuracy` is how far a healthy reference may be from the true time, in nanoseconds.
pub table Source | accuracy: Int {
  gps            | 100
  galileo        | 150
  ptp            | 400
  irig           | 1_000
  ntp            | 50_000
}

pub data Reading { source: Source, time: Span }

pub type Verdict =
  | confirmed     // It's one of a majority that all agree.
  | contradicted  // A majority contradicts it.
  | unconfirmed   // There's no majority either way.

// The claims' own words for the vote, which share no code with it.
pub spec fn allowing(readings: [Reading], instant: Int) -> Int {
  readings.count(each => each.time.low <= instant <= each.time.high)
}

pub spec fn majority_allows(readings: [Reading], instant: Int) -> Bool {
  2 * allowing(readings, instant) > readings.size
}

// It's false in a tie, and when no reference answers.
pub spec fn majority_agrees(readings: [Reading]) -> Bool {
  any instant: Int { majority_allows(readings, instant) }
}

pub spec fn majority_confirms(readings: [Reading], time: Span) -> Bool {
  any instant in time.low..=time.high { majority_allows(readings, instant) }
}

pub spec fn majority_contradicts(readings: [Reading], time: Span) -> Bool {
  2 * readings.count(each => each.time.high < time.low or each.time.low > time.high) > readings.size
}

pub spec fn half_allow(readings: [Reading], instant: Int) -> Bool {
  readings.size > 0 and 2 * allowing(readings, instant) >= readings.size
}

// It runs from the first instant that at least half of the readings allow to the last.
pub spec fn spans_what_half_allow(span: Span, readings: [Reading]) -> Bool {
  half_allow(readings, span.low) and half_allow(readings, span.high) and every instant: Int {
    if half_allow(readings, instant) { span.low <= instant <= span.high }
  }
}

pub fn verdict(readings: [Reading], time: Span) -> Verdict {
  claim (result is :contradicted) == majority_contradicts(readings, time)
  claim (result is :confirmed) == majority_confirms(readings, time)

  if is_majority(support(readings, time), readings) { return :confirmed }
  if is_majority(opponents(readings, time).size, readings) { :contradicted } else { :unconfirmed }
}

pub fn opponents(readings: [Reading], time: Span) -> List<Reading> {
  readings.filter(other => not other.time.overlaps(time))
}

// The most readings that agree on one instant within `time`. Merely counting those that overlap it
// would favor a vague reading, which overlaps both sides of a dispute.
pub fn support(readings: [Reading], time: Span) -> Int {
  claim every instant in time.low..=time.high { allowing(readings, instant) <= result }
  claim any instant in time.low..=time.high { allowing(readings, instant) == result }

  var most = backing(readings, time.low)
  spec var best = time.low
  for at, other in readings {
    // `best` is the instant that the second claim asks for.
    invariant time.low <= best <= time.high and most == allowing(readings, best)
    invariant most >= allowing(readings, time.low)
    invariant every each in readings[..at] {
      if time.has(each.time.low) { most >= allowing(readings, each.time.low) }
    }

    // The backing rises only where a reading begins.
    if time.has(other.time.low) and backing(readings, other.time.low) > most {
      most = backing(readings, other.time.low)
      spec best = other.time.low
    }
  }

  prove every instant in time.low..=time.high { allowing(readings, instant) <= most } by {
    no_fewer_at_last_start(readings, instant, time.low)
  }

  most
}

// Covers every instant that no majority rules out, so it holds the true time unless most readings
// are wrong. What a majority allows wouldn't do: of two readings that overlap, the narrow one may
// be the wrong one. Returns none if no majority agrees.
pub fn agreed_time(readings: [Reading]) -> Span? {
  claim (result is not none) == majority_agrees(readings)
  claim if result is some(agreed) { spans_what_half_allow(agreed, readings) }

  if not readings.any(reading => is_majority(support(readings, reading.time), readings)) {
    return none
  }

  var agreed: Span? = none
  for at, reading in readings {
    invariant every each in readings[..at] {
      covers_if_allowed(agreed, readings, each.time.low)
        and covers_if_allowed(agreed, readings, each.time.high)
    }

    Span { low, high } = reading.time
    if not is_ruled_out(readings, low) { agreed = stretched(agreed, low) }
    if not is_ruled_out(readings, high) { agreed = stretched(agreed, high) }
  }

  prove every instant: Int { covers_if_allowed(agreed, readings, instant) } by {
    lies_between_allowed_ends(readings, instant)
  }

  agreed
}

fn is_ruled_out(readings: [Reading], instant: Int) -> Bool {
  is_majority(readings.size - backing(readings, instant), readings)
}

fn stretched(span: Span?, instant: Int) -> Span {
  span?.including(instant) else Span.around(instant, 0)
}

fn backing(readings: [Reading], instant: Int) -> Int {
  claim result == allowing(readings, instant)

  readings.count(reading => reading.time.has(instant))
}

fn is_majority(count: Int, readings: [Reading]) -> Bool { count > readings.size / 2 }

// The rest of this file proves that it's enough to try the readings' ends.

spec fn covers_if_allowed(agreed: Span?, readings: [Reading], instant: Int) -> Bool {
  if half_allow(readings, instant) {
    agreed is some(span) and span.low <= instant <= span.high
  } else {
    true
  }
}

// The last place from `floor` to `instant` where a reading begins, or else `floor`.
spec fn last_start(readings: [Reading], instant: Int, floor: Int) -> Int {
  claim floor <= result <= max(floor, instant)
  claim every each in readings { each.time.low <= result or each.time.low > instant }
  claim result == floor or any each in readings { each.time.low == result }

  last = readings.last() else return floor
  earlier = last_start(readings[..readings.size - 1], instant, floor)
  if earlier < last.time.low <= instant { last.time.low } else { earlier }
}

// The first place from `instant` to `ceiling` where a reading ends, or else `ceiling`.
spec fn first_end(readings: [Reading], instant: Int, ceiling: Int) -> Int {
  claim min(ceiling, instant) <= result <= ceiling
  claim every each in readings { each.time.high >= result or each.time.high < instant }
  claim result == ceiling or any each in readings { each.time.high == result }

  last = readings.last() else return ceiling
  earlier = first_end(readings[..readings.size - 1], instant, ceiling)
  if instant <= last.time.high < earlier { last.time.high } else { earlier }
}

proof fn no_fewer_at_last_start(readings: [Reading], instant: Int, floor: Int) {
  require floor <= instant
  claim allowing(readings, last_start(readings, instant, floor)) >= allowing(readings, instant)
}

proof fn no_fewer_at_first_end(readings: [Reading], instant: Int, ceiling: Int) {
  require instant <= ceiling
  claim allowing(readings, first_end(readings, instant, ceiling)) >= allowing(readings, instant)
}

proof fn lies_between_allowed_ends(readings: [Reading], instant: Int) {
  claim if half_allow(readings, instant) {
    any each in readings {
      each.time.low <= instant and half_allow(readings, each.time.low)
    }
  }

  claim if half_allow(readings, instant) {
    any each in readings {
      each.time.high >= instant and half_allow(readings, each.time.high)
    }
  }

  if readings.first_where(each => each.time.low <= instant <= each.time.high) is some(one) {
    no_fewer_at_last_start(readings, instant, one.time.low)
    no_fewer_at_first_end(readings, instant, one.time.high)
  }
}
