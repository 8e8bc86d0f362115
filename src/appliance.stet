// The clock appliance. It knows only what a real one would: its oscillator's count, and what its
// references say.
import ./dial { Dial }
import ./selector { Selector }
import ./units { Fraction }
import ./vote { Reading, Source }

pub type Appliance { pub readonly selector: Selector = Selector(), dial: Dial }

pub data Timestamp {
  time: Int,
  source: Source?,  // none if there's no reference to follow
}

pub fn Appliance.new(now: Int) -> Appliance { Appliance { dial: Dial(now) } }

// Begins the oscillator's next second, with a poll that was taken at that instant.
pub fn Appliance.tick(edit self, take readings: List<Reading>) {
  @selector.hear(readings)
  @dial.tick()
}

// Takes in a poll from between two ticks, which can change the source.
pub fn Appliance.hear(edit self, take readings: List<Reading>) { @selector.hear(readings) }

pub fn Appliance.stamp(edit self, fraction: Fraction) -> Timestamp {
  Timestamp { time: @dial.stamp(fraction), source: @selector.selected?.source }
}
