import ./span { Span }

// Each reading is as accurate as its source, and is off by the given number of nanoseconds.
fn poll(offsets: [(Source, Int)]) -> List<Reading> {
  offsets.map(((source, offset)) => Reading { source, time: Span.around(offset, source.accuracy) })
}

fn choice(offsets: [(Source, Int)]) -> Source? {
  var selector = Selector()
  selector.hear(poll(offsets))
  selector.selected?.source
}

test "the most accurate of the majority is chosen" {
  expect choice([(:ntp, 0), (:gps, 0), (:ptp, 0)]) == :gps
  expect choice([(:gps, 900_000), (:ptp, 0), (:ntp, 0)]) == :ptp
  expect choice([(:ntp, 900_000)]) == :ntp
}

test "nothing is chosen without a majority" {
  expect choice([]) is none
  expect choice([(:gps, 900_000), (:galileo, 900_000), (:ptp, 0), (:irig, 0)]) is none
}

test "a source that only vaguer ones confirm gives way to a larger group" {
  expect choice([(:gps, 700), (:galileo, 0), (:ptp, 0), (:irig, 0), (:ntp, 0)]) == :galileo
}

test "an order waits while its source is contradicted or silent" {
  healthy = poll([(:gps, 0), (:ptp, 0), (:irig, 0)])
  var selector = Selector()
  selector.hear(healthy)
  expect selector.follow(:irig) is none and selector.selected?.source == :irig

  selector.hear(poll([(:gps, 0), (:ptp, 0), (:irig, 900_000)]))
  expect selector.selected?.source == :gps
  selector.hear(poll([(:ptp, 0)]))
  expect selector.selected?.source == :ptp
  selector.hear(healthy)
  expect selector.selected?.source == :irig

  selector.cancel_order()
  selector.hear(healthy)
  expect selector.selected?.source == :gps
}

test "a source between two camps is contradicted, though neither camp is a majority" {
  var selector = Selector()
  selector.hear(poll([(:gps, -900_000), (:galileo, -900_000), (:ptp, 0), (:irig, 900_000)]))
  expect selector.follow(:ptp) is some(:contradicted(dispute)) and dispute.opponents.size == 3
}

fn healthy_poll() -> List<Reading> { poll(Source.all.map(source => (source, 0))) }

// It has just selected galileo, and would now prefer gps.
fn dwelling_on_galileo(dwell: Dwell) -> Selector {
  var selector = Selector(dwell)
  selector.hear(poll([(:galileo, 0)]))
  selector.hear(healthy_poll())
  selector
}

fn Selector.source(self) -> Source? { @selected?.source }

fn Selector.pass_ticks(edit self, count: Int) {
  for _ in 0..count { @tick(healthy_poll()) }
}

test "a source is kept until just as many ticks as the dwell have passed" {
  dwell = Dwell(each(0, 1, 2, 60, 3_600))
  var selector = dwelling_on_galileo(dwell)
  for _ in 0..dwell {
    selector.hear(healthy_poll())  // A poll between two ticks doesn't count.
    expect selector.source() == :galileo
    selector.pass_ticks(1)
  }

  expect selector.source() == :gps
}

test "a new dwell applies at once, to the count that's already running" {
  var selector = dwelling_on_galileo(60)
  selector.pass_ticks(30)
  selector.set_dwell(31)
  expect selector.source() == :galileo
  selector.set_dwell(30)
  expect selector.source() == :gps

  // The count runs on past the end of the dwell.
  selector.pass_ticks(100)
  dwell = Dwell(each(100, 101))
  selector.set_dwell(dwell)
  selector.hear(poll([(:gps, 700), (:galileo, 0), (:ptp, 0), (:irig, 0), (:ntp, 0)]))
  expect selector.source() == if dwell == 100 { :galileo } else { :gps }
}

test "orders don't wait, and begin the count again only if they change the source" {
  var selector = dwelling_on_galileo(60)
  selector.pass_ticks(30)
  expect selector.follow(:galileo) is none and selector.ticks_on_source == 30
  expect selector.follow(:ptp) is none and selector.source() == :ptp
  expect selector.ticks_on_source == 0

  // While the order waits, its stand-in is kept like any other source.
  selector.hear(poll([(:irig, 0)]))
  selector.hear(poll([(:gps, 0), (:irig, 0)]))
  expect selector.source() == :irig
  selector.pass_ticks(30)
  expect selector.source() == :ptp and selector.ticks_on_source == 29

  selector.cancel_order()
  expect selector.source() == :gps and selector.ticks_on_source == 0
  selector.pass_ticks(30)
  selector.cancel_order()
  expect selector.ticks_on_source == 30
}

test "auto chooses afresh even without an order" {
  var selector = dwelling_on_galileo(60)
  selector.cancel_order()
  expect selector.source() == :gps
}

test "a source that's silent, contradicted or unconfirmed isn't kept" {
  var selector = dwelling_on_galileo(60)
  selector.pass_ticks(30)
  offsets = each<List<(Source, Int)>>(
    [(:gps, 0), (:ptp, 0)],
    [(:gps, 0), (:galileo, 900_000), (:ptp, 0)],
    [(:gps, 0), (:galileo, 20_000), (:ptp, 0), (:ntp, 0)],
  )

  selector.hear(poll(offsets))
  expect selector.source() == :gps and selector.ticks_on_source == 0
}

test "a tie ends the dwell, and the next choice is made afresh" {
  var selector = dwelling_on_galileo(60)
  selector.hear(poll([(:gps, 900_000), (:galileo, 0)]))
  expect selector.source() is none
  selector.hear(healthy_poll())
  expect selector.source() == :gps
}
