const noon = 1_800_000_000 * second

test "left to itself, the clock gains what its oscillator does" {
  var bench = Bench(noon)
  bench.advance(1_000 * second)
  expect 1_799_000 < bench.stamp().time - bench.now < 1_801_000
}

test "a skip can reach the last date, but not pass it" {
  var bench = Bench(last_date - 10 * second)
  expect not bench.skip(11) and bench.now == last_date - 10 * second
  expect bench.skip(10) and bench.now == last_date
}
