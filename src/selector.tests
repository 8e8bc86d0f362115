import ./span { Span }

// Each reading is as accurate as its source, and is off by the given number of nanoseconds.
fn poll(offsets: [(Source, Int)]) -> List<Reading> {
  offsets.map(((source, offset)) => Reading { source, time: Span.around(offset, source.accuracy) })
}

fn choice(offsets: [(Source, Int)]) -> Source? {
  var selector = Selector()
  selector.hear(poll(offsets))
  selector.selected?.source
}

test "the most accurate of the majority is chosen" {
  expect choice([(:ntp, 0), (:gps, 0), (:ptp, 0)]) == :gps
  expect choice([(:gps, 900_000), (:ptp, 0), (:ntp, 0)]) == :ptp
  expect choice([(:ntp, 900_000)]) == :ntp
}

test "nothing is chosen without a majority" {
  expect choice([]) is none
  expect choice([(:gps, 900_000), (:galileo, 900_000), (:ptp, 0), (:irig, 0)]) is none
}

test "a source that only vaguer ones confirm gives way to a larger group" {
  expect choice([(:gps, 700), (:galileo, 0), (:ptp, 0), (:irig, 0), (:ntp, 0)]) == :galileo
}
