// Chooses the reference to follow.
import ./vote { Reading, Source, majority_allows, majority_contradicts }

pub type Selector {
  pub readonly readings: List<Reading> = [],  // from the latest poll
  pub readonly selected: Reading? = none,
}
  // The clock never follows a source that the majority contradicts.
  claim if @selected is some(reading) {
    @readings.has(reading) and not majority_contradicts(@readings, reading.time)
  }

pub fn Selector.new() -> Selector { Selector {} }

// Takes in a new poll.
pub fn Selector.hear(edit self, take readings: List<Reading>) {
  claim @readings == old readings

  @selected = choose(readings)
  @readings = readings
}

pub fn Selector.reading_from(self, source: Source) -> Reading? {
  @readings.first_where(reading => reading.source == source)
}

// Prefers the largest group that agrees, and within it the reading with the smallest error.
fn choose(readings: [Reading]) -> Reading? {
  claim if result is some(reading) {
    readings.has(reading) and not majority_contradicts(readings, reading.time)
  }

  readings
    .filter(reading => vote.verdict(readings, reading.time) is :confirmed)
    .min_by(reading => (-vote.support(readings, reading.time), reading.time.error()))
}
