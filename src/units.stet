// Every time in this program is a whole number of nanoseconds, since a Duration stops at
// microseconds. A date counts from 1970, and a rate is in nanoseconds a second, which is the same
// as parts per billion.

pub const microsecond = 1_000
pub const millisecond = 1_000_000
pub const second = 1_000_000_000

// How far the oscillator has counted into its current second.
pub type Fraction = Int where 0 <= it < second

// In tenths of a degree Celsius, over the range that the oscillator is rated for.
pub type Temperature = Int where -200 <= it <= 700
