import ./span { Span }

// Each reading is as accurate as its source, and is off by the given number of nanoseconds.
fn poll(offsets: [(Source, Int)]) -> List<Reading> {
  offsets.map(((source, offset)) => Reading { source, time: Span.around(offset, source.accuracy) })
}

fn choice(offsets: [(Source, Int)]) -> Source? {
  var selector = Selector()
  selector.hear(poll(offsets))
  selector.selected?.source
}

test "the most accurate of the majority is chosen" {
  expect choice([(:ntp, 0), (:gps, 0), (:ptp, 0)]) == :gps
  expect choice([(:gps, 900_000), (:ptp, 0), (:ntp, 0)]) == :ptp
  expect choice([(:ntp, 900_000)]) == :ntp
}

test "nothing is chosen without a majority" {
  expect choice([]) is none
  expect choice([(:gps, 900_000), (:galileo, 900_000), (:ptp, 0), (:irig, 0)]) is none
}

test "a source that only vaguer ones confirm gives way to a larger group" {
  expect choice([(:gps, 700), (:galileo, 0), (:ptp, 0), (:irig, 0), (:ntp, 0)]) == :galileo
}

test "an order waits while its source is contradicted or silent" {
  healthy = poll([(:gps, 0), (:ptp, 0), (:irig, 0)])
  var selector = Selector()
  selector.hear(healthy)
  expect selector.follow(:irig) is none and selector.selected?.source == :irig

  selector.hear(poll([(:gps, 0), (:ptp, 0), (:irig, 900_000)]))
  expect selector.selected?.source == :gps
  selector.hear(poll([(:ptp, 0)]))
  expect selector.selected?.source == :ptp
  selector.hear(healthy)
  expect selector.selected?.source == :irig

  selector.cancel_order()
  selector.hear(healthy)
  expect selector.selected?.source == :gps
}

test "a source between two camps is contradicted, though neither camp is a majority" {
  var selector = Selector()
  selector.hear(poll([(:gps, -900_000), (:galileo, -900_000), (:ptp, 0), (:irig, 900_000)]))
  expect selector.follow(:ptp) is some(:contradicted(dispute)) and dispute.opponents.size == 3
}
