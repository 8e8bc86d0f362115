// The simulated crystal. The clock counts its seconds and reads its thermometer, but isn't told
// its drift.
import random
import ./datasheet
import ./units { Temperature, second }

const usual_temperature: Temperature = 250
const usual_drift = 1_800
const drift_per_tenth = -6

type Wander = Int where -2 <= it <= 2

pub type Oscillator {
  pub room: Temperature = usual_temperature,
  pub readonly temperature: Temperature = usual_temperature,
  wander: Wander = 0,
}

pub fn Oscillator.new() -> Oscillator { Oscillator {} }

// How many nanoseconds it gains in its current second.
pub fn Oscillator.drift(self) -> Int {
  claim result.abs() <= datasheet.max_drift
  claim least_drift(@temperature) <= result <= most_drift(@temperature)

  usual_drift + drift_per_tenth * (@temperature - usual_temperature) + @wander
}

// The true length of its current second.
pub fn Oscillator.second_length(self) -> Int { second - @drift() }

// Begins its next second. The crystal follows the room by a tenth of a degree a second.
pub fn Oscillator.tick(edit self, edit noise: random.Rng) {
  @temperature += (@room - @temperature).sign()
  @wander = noise.between(-2, 2)
}

// The clock's error bound relies on this.
pub proof fn drift_changes_as_the_datasheet_allows(a: Oscillator, b: Oscillator) {
  claim (a.drift() - b.drift()).abs()
    <= datasheet.max_drift_per_tenth * (a.temperature - b.temperature).abs() + datasheet.max_wander
}

// What the real drift may be at a temperature. The clock's claims use these, but its code can't.
pub spec fn least_drift(temperature: Int) -> Int { most_drift(temperature) - 4 }

pub spec fn most_drift(temperature: Int) -> Int {
  usual_drift + drift_per_tenth * (temperature - usual_temperature) + 2
}

// Whether one of its seconds at this temperature may run between these true times.
pub spec fn is_one_second(began: Int, ended: Int, temperature: Temperature) -> Bool {
  least_drift(temperature) <= second - (ended - began) <= most_drift(temperature)
}
