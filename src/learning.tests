// Lets the clock learn its drift among generated references, disturbs them, and checks the drift at
// every second, since a holdover could begin at any of them.
import ./bench { Bench }
import ./references { Delay }
import ./units { second }
import ./vote { Source }

type Tenths = Int where 0 <= it <= 80

// The offsets that are hardest to tell from drift are a few times some reference's accuracy.
data Offset { tenths: Tenths, of: Source }

fn Offset.ns(self) -> Int { @tenths * @of.accuracy / 10 }

type Condition = healthy | removed | delayed(Offset)

fn drift_error(bench: Bench) -> Int {
  servo = bench.appliance.servo else panic("the clock is in service")
  (servo.learned_drift(bench.oscillator.temperature) - bench.oscillator.drift()).abs()
}

fn check_keeps_drift(edit bench: Bench, seconds: Int) {
  for _ in 0..seconds {
    bench.advance(second)
    expect drift_error(bench) <= 50
  }
}

fn seconds_to_learn(source: Source) -> Int {
  60 * if source is :ntp { 80 } else { 3 }
}

// A clock that has learned its drift from `source`, which answers whatever its condition.
fn taught_by(source: Source, conditions: [Condition; 5]) -> Bench {
  var bench = Bench(1_800_000_000 * second)
  for at, each in Source.all {
    match conditions[at] {
      :healthy => {}
      :removed => if each != source { bench.stage(each, :remove) }
      :delayed(offset) => bench.stage(each, :delay(Delay(offset.ns())))
    }
  }

  expect bench.follow(source) is none
  bench.advance(seconds_to_learn(source) * second)
  bench
}

type Switch = follow(Source) | auto | remove(Source) | reconnect(Source)

test "a learned drift is kept through any changes of source" (
  first: Source,
  conditions: [Condition; 5],
  switches: List<(Switch, u8)>,
) {
  var bench = taught_by(first, conditions)
  for (switch, seconds) in switches {
    match switch {
      :follow(source) => _ = bench.follow(source)
      :auto => bench.cancel_order()
      :remove(source) => bench.stage(source, :remove)
      :reconnect(source) => bench.stage(source, :reconnect)
    }

    check_keeps_drift(edit bench, seconds)
  }

  check_keeps_drift(edit bench, 180)
}
