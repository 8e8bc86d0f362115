// A quantity that's known only to lie between two ends, which are included.
pub data Span { low: Int, high: Int } where low <= high

pub fn Span.around(middle: Int, error: Int) -> Span {
  require error >= 0

  Span { low: middle - error, high: middle + error }
}

pub fn Span.has(self, value: Int) -> Bool { @low <= value <= @high }

pub fn Span.overlaps(self, other: Span) -> Bool { @low <= other.high and other.low <= @high }

pub fn Span.intersection(self, other: Span) -> Span? {
  if @overlaps(other) {
    Span { low: max(@low, other.low), high: min(@high, other.high) }
  } else {
    none
  }
}

pub fn Span.including(self, value: Int) -> Span {
  Span { low: min(@low, value), high: max(@high, value) }
}

pub fn Span.widened(self, margin: Int) -> Span {
  require margin >= 0

  Span { low: @low - margin, high: @high + margin }
}

pub fn Span.width(self) -> Int { @high - @low }

pub fn Span.middle(self) -> Int { @low + @width() / 2 }

// How far the quantity may be from the middle.
pub fn Span.error(self) -> Int { @furthest_from(@middle()) }

// How far the quantity may be from `value`.
pub fn Span.furthest_from(self, value: Int) -> Int { max(@high - value, value - @low) }
