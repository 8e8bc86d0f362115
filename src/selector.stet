// Chooses the reference to follow.
import ./vote { Reading, Source, majority_allows, majority_contradicts }

pub type Selector {
  pub readonly readings: List<Reading> = [],  // from the latest poll
  pub readonly selected: Reading? = none,

  // It's followed whenever a majority confirms it. At other times, the order waits.
  pub readonly ordered: Source? = none,
}
  // The clock never follows a source that the majority contradicts.
  claim if @selected is some(reading) {
    @readings.has(reading) and not majority_contradicts(@readings, reading.time)
  }

// A source's reading, and the readings that contradict it.
pub data Dispute { reading: Reading, opponents: List<Reading> }

pub type Refusal = silent | contradicted(Dispute) | unconfirmed(Dispute)

pub fn Selector.new() -> Selector { Selector {} }

// Takes in a new poll.
pub fn Selector.hear(edit self, take readings: List<Reading>) {
  claim @readings == old readings and @ordered == old @ordered

  // If a majority agrees on any time, the clock has a source.
  claim every instant: Int {
    if majority_allows(@readings, instant) { @selected is not none }
  }

  @selected = choose(readings, @ordered)
  @readings = readings
}

// Carries out an order to follow a source, or says why it's refused.
pub fn Selector.follow(edit self, source: Source) -> Refusal? {
  claim if result is none { @ordered == source and @selected?.source == source }
  claim if result is not none { identical(self, old self) }

  // The refusal names exactly the readings that contradict the source.
  claim if (old self).reading_from(source) is some(reading)
      and majority_contradicts(old @readings, reading.time) {
    result is some(:contradicted(dispute))
      and dispute.reading == reading
      and dispute.opponents == (old @readings).filter(
        other => other.time.high < reading.time.low or other.time.low > reading.time.high
      )
  }

  // An order for a source that's one of a majority is accepted.
  claim if (old self).reading_from(source) is some(reading) {
    every instant in reading.time.low..=reading.time.high {
      if majority_allows(old @readings, instant) { result is none }
    }
  }

  reading = @reading_from(source) else return :silent
  dispute = Dispute { reading, opponents: vote.opponents(@readings, reading.time) }
  match vote.verdict(@readings, reading.time) {
    :contradicted => :contradicted(dispute)
    :unconfirmed => :unconfirmed(dispute)
    :confirmed => {
      @ordered = source
      @selected = reading
      none
    }
  }
}

pub fn Selector.cancel_order(edit self) {
  @ordered = none
  @selected = choose(@readings, none)
}

pub fn Selector.reading_from(self, source: Source) -> Reading? {
  claim (result is none) == every reading in @readings { reading.source != source }
  claim if result is some(reading) { reading.source == source and @readings.has(reading) }

  @readings.first_where(reading => reading.source == source)
}

// Prefers the ordered source. Failing that, it prefers the largest group that agrees, and within it
// the reading with the smallest error.
fn choose(readings: [Reading], ordered: Source?) -> Reading? {
  claim if result is some(reading) {
    readings.has(reading) and not majority_contradicts(readings, reading.time)
  }

  confirmed = readings.filter(reading => vote.verdict(readings, reading.time) is :confirmed)
  if confirmed.first_where(reading => reading.source == ordered) is some(reading) { return reading }
  confirmed.min_by(reading => (-vote.support(readings, reading.time), reading.time.error()))
}
