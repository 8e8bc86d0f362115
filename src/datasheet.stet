// What the oscillator's maker promises. It's all that the clock knows of its oscillator before it
// has measured it. Each figure is in parts per billion.

pub const max_drift = 10_000

// The most that the drift changes for each tenth of a degree.
pub const max_drift_per_tenth = 8

// The most that two seconds' drifts differ at the same temperature.
pub const max_wander = 4
