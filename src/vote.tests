fn readings_of(spans: [(Int, Int)]) -> List<Reading> {
  spans.map(((low, high)) => Reading { source: :gps, time: Span { low, high } })
}

fn verdicts(spans: [(Int, Int)]) -> List<Verdict> {
  readings = readings_of(spans)
  readings.map(reading => verdict(readings, reading.time))
}

test "two outvote one" {
  expect verdicts([(0, 10), (50, 60), (5, 15)]) == [:confirmed, :contradicted, :confirmed]
  expect agreed_time(readings_of([(0, 10), (50, 60), (5, 15)])) == Span { low: 5, high: 10 }
}

test "an even split confirms nobody" {
  expect verdicts([(0, 10), (11, 20)]) == [:unconfirmed, :unconfirmed]
  expect agreed_time(readings_of([(0, 10), (11, 20)])) is none
}

expect verdicts([(0, 10), (10, 20)]) == [:confirmed, :confirmed]
expect verdicts([(0, 1), (2, 3), (4, 5)]) == [:contradicted, :contradicted, :contradicted]
expect verdicts([(0, 10)]) == [:confirmed]
expect agreed_time([]) is none

test "if a vague reading makes a majority with either side, the agreed time covers both" {
  expect agreed_time(readings_of([(0, 10), (90, 100), (0, 100)])) == Span { low: 0, high: 100 }
}

test "of two readings that overlap, either may be the right one" {
  expect agreed_time(readings_of([(70, 80), (0, 100)])) == Span { low: 0, high: 100 }
}

type Small = Int where 0 <= it <= 6

test "the vote agrees with trying every instant" (drawn: List<(Small, Small)>) {
  spans = drawn.map(((low, width)) => (Int(low), low + width))
  readings = readings_of(spans)
  counts = List.filled_by(13, at => spans.count(((low, high)) => low <= at <= high))
  allowed = List.filled_by(13, at => at).filter(at => 2 * counts[at] > spans.size)

  agreed = agreed_time(readings)
  possible = List.filled_by(13, at => at).filter(at => 2 * counts[at] >= spans.size)
  if allowed.is_empty() {
    expect agreed is none
  } else {
    expect agreed?.low == possible.min() and agreed?.high == possible.max()
  }

  for (low, high) in spans {
    expect support(readings, Span { low, high }) == counts[low..high + 1].max()
    expect (verdict(readings, Span { low, high }) is :confirmed)
      == allowed.any(at => low <= at <= high)
  }
}
