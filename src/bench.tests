// How the clock steers and what bound it states, in chosen cases, and how far the bench can skip.
import ./bench_helpers { new_bench, read_clock, read_error, source_of, stage_all }
import ./references { Skew }
import ./units { microsecond, millisecond }

test "the clock keeps close to a healthy reference" {
  var bench = new_bench()
  for _ in 0..300 {
    bench.advance(1_300 * millisecond)
    stamp = read_clock(edit bench)
    expect (stamp.time - bench.now).abs() <= stamp.error_bound < 20 * microsecond
  }
}

test "an hour of holdover costs little, unless the room warms up" {
  var steady = new_bench()
  steady.advance(120 * second)
  stage_all(edit steady, :remove)
  var warmed = copy steady
  warmed.set_room(450)

  // A majority pins the time to 400 ns at each end of a minute. That's 14 ppb, and 18 with wander.
  steady.advance(3_600 * second)
  error = read_error(edit steady)
  expect error.abs() <= read_clock(edit steady).error_bound < 18 * 3_600 + microsecond

  warmed.advance(3_600 * second)
  late_by = -read_error(edit warmed)
  expect 4 * millisecond < late_by <= read_clock(edit warmed).error_bound < 6 * millisecond
}

test "ordered to follow a delayed source, the clock is late by half the delay, and admits it" {
  var bench = new_bench()
  bench.stage(:ptp, :delay(2 * millisecond))
  expect bench.follow(:ptp) is none
  bench.advance(120 * second)
  expect (read_error(edit bench) + millisecond).abs() < 400
  late_by = -read_error(edit bench)
  expect late_by <= read_clock(edit bench).error_bound < millisecond + 2 * microsecond
}

test "the clock steers by the source that it keeps" {
  var bench = new_bench()
  bench.set_dwell(120)
  bench.stage(:gps, :delay(2 * millisecond))
  bench.advance(119 * second)
  expect (read_error(edit bench) + millisecond).abs() < 100
  expect -read_error(edit bench) <= read_clock(edit bench).error_bound

  bench.advance(120 * second)
  expect read_error(edit bench).abs() < 150
}

// Over five minutes, with gps skewed just enough for noise to decide whether it's preferred.
fn changes_of_source(dwell: Dwell) -> Int {
  var bench = new_bench(), changes = 0
  bench.set_dwell(dwell)
  bench.stage(:gps, :skew(500))
  for _ in 0..300 {
    before = source_of(bench)
    bench.advance(second)
    if source_of(bench) != before { changes += 1 }
  }

  changes
}

test "a dwell stops the source from flickering" {
  expect changes_of_source(0) > 100
  expect 1 <= changes_of_source(60) <= 5
}

test "a skewed minority doesn't move the clock" {
  var bench = new_bench()
  bench.stage(:gps, :skew(second))
  bench.stage(:galileo, :skew(second))
  bench.advance(600 * second)
  expect read_error(edit bench).abs() < 400
}

test "the bound holds when just half of the references are wrong" {
  var bench = new_bench()
  for source in [Source.galileo, :ptp, :irig] { bench.stage(source, :remove) }

  // That's too little for ntp to contradict it.
  bench.stage(:gps, :skew(20 * microsecond))
  bench.advance(200 * second)
  error = read_error(edit bench)
  expect 19 * microsecond < error <= read_clock(edit bench).error_bound < 100 * microsecond
}

test "when every reference moves, the clock follows gradually, and admits the gap meanwhile" {
  var bench = new_bench()
  direction = each(1, -1)
  stage_all(edit bench, :skew(Skew(direction * 100 * millisecond)))
  bench.advance(101 * second)
  expect 49 * millisecond < direction * read_error(edit bench) < 51 * millisecond
  expect 49 * millisecond < read_clock(edit bench).error_bound < 51 * millisecond

  bench.advance(300 * second)
  expect (direction * read_error(edit bench) - 100 * millisecond).abs() < 100
}

test "without a reference the bound grows each second, and it shrinks when one returns" {
  var bench = new_bench()
  bench.advance(600 * second)
  stage_all(edit bench, :remove)
  var bound = read_clock(edit bench).error_bound
  for _ in 0..1_000 {
    bench.advance(second + millisecond)
    stamp = read_clock(edit bench)
    expect stamp.error_bound > bound and (stamp.time - bench.now).abs() <= stamp.error_bound
    bound = stamp.error_bound
  }

  bench.stage(:ptp, :reconnect)
  bench.advance(30 * second)
  expect read_clock(edit bench).error_bound < microsecond
}

test "a skip can reach the last date, but not pass it" {
  var bench = Bench(last_date - 10 * second)
  expect not bench.skip(11) and bench.now == last_date - 10 * second
  expect bench.skip(10) and bench.now == last_date
}

test "at the last date, the clock can be as wrong as any skew makes it" {
  var bench = Bench(last_date - 200 * second)
  most = each(1, -1) * 1_000_000_000 * second
  stage_all(edit bench, :skew(Skew(most)))
  bench.restart()
  bench.advance(100 * second)
  expect (read_error(edit bench) - most).abs() < 10 * microsecond

  stage_all(edit bench, :skew(Skew(-most)))
  bench.advance(100 * second)
  expect (read_clock(edit bench).error_bound - 2 * most.abs()).abs() < second
}
