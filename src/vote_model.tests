// A slow model of the vote, which shares no code with it.
import ./bench { Bench }
import ./vote { Reading }

// If a group of readings share any instant, they share the last of their starts.
pub fn is_in_a_majority(reading: Reading, readings: [Reading]) -> Bool {
  readings.any(last => {
    group = readings.filter(other => other.time.low <= last.time.low <= other.time.high)
    group.has(reading) and 2 * group.size > readings.size
  })
}

pub fn largest_group(reading: Reading, readings: [Reading]) -> Int {
  starts = readings.map(each => each.time.low).filter(start => reading.time.has(start))
  starts.map(start => readings.count(each => each.time.has(start))).max()
    else panic("a reading has its own start")
}

pub fn has_reference(bench: Bench) -> Bool {
  readings = bench.appliance.selector.readings
  readings.any(reading => is_in_a_majority(reading, readings))
}
