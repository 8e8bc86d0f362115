// Lets the clock learn its drift among generated references, disturbs them, and checks the drift at
// every second, since a holdover could begin at any of them.
import ./bench { Bench }
import ./bench_helpers { new_bench, source_of, stage_all }
import ./references { Delay, Fault, Skew }
import ./units { second }
import ./vote { Source }

type Tenths = Int where 0 <= it <= 80

// The offsets that are hardest to tell from drift are a few times some reference's accuracy.
data Offset { tenths: Tenths, of: Source }

fn Offset.ns(self) -> Int { @tenths * @of.accuracy / 10 }

type Condition = healthy | removed | delayed(Offset)

fn drift_error(bench: Bench) -> Int {
  servo = bench.appliance.servo else panic("the clock is in service")
  (servo.learned_drift(bench.oscillator.temperature) - bench.oscillator.drift()).abs()
}

fn check_keeps_drift(edit bench: Bench, seconds: Int) {
  for _ in 0..seconds {
    bench.advance(second)
    expect drift_error(bench) <= 50
  }
}

fn seconds_to_learn(bench: Bench) -> Int {
  60 * if source_of(bench) == :ntp { 80 } else { 3 }
}

// A clock that has learned its drift from `source`, which answers whatever its condition.
fn taught_by(source: Source, conditions: [Condition; 5]) -> Bench {
  var bench = new_bench()
  for at, each in Source.all {
    match conditions[at] {
      :healthy => {}
      :removed => if each != source { bench.stage(each, :remove) }
      :delayed(offset) => bench.stage(each, :delay(Delay(offset.ns())))
    }
  }

  expect bench.follow(source) is none
  bench.advance(seconds_to_learn(bench) * second)
  bench
}

type Switch = follow(Source) | auto | remove(Source) | reconnect(Source)

fn make_switch(edit bench: Bench, switch: Switch) {
  match switch {
    :follow(source) => _ = bench.follow(source)
    :auto => bench.cancel_order()
    :remove(source) => bench.stage(source, :remove)
    :reconnect(source) => bench.stage(source, :reconnect)
  }
}

test "a learned drift is kept through any changes of source" (
  first: Source,
  conditions: [Condition; 5],
  switches: List<(Switch, u8)>,
) {
  var bench = taught_by(first, conditions)
  for (switch, seconds) in switches {
    make_switch(edit bench, switch)
    check_keeps_drift(edit bench, seconds)
  }

  check_keeps_drift(edit bench, 180)
}

// Watches for long enough that the step has been through all that the clock measures.
fn check_step(take bench: Bench, stepped: [Source], fault: Fault) {
  for source in stepped { bench.stage(source, fault) }
  check_keeps_drift(edit bench, seconds_to_learn(bench))
}

// Long enough to reach any second of the longest measurement.
type Wait = Int where 0 <= it <= 2_400

test "a learned drift is kept through any one step, on whatever source the clock has moved to" (
  first: Source,
  conditions: [Condition; 5],
  switches: List<Switch>,
  wait: Wait,
  size: Offset,
  other: Source,
) {
  var bench = taught_by(first, conditions)
  for switch in switches { make_switch(edit bench, switch) }
  if source_of(bench) is none { bench.stage(other, :reconnect) }
  check_keeps_drift(edit bench, wait)

  selected = source_of(bench) else panic("no reference is skewed yet")
  for fault in [Fault.skew(Skew(size.ns())), :skew(Skew(-size.ns())), :delay(Delay(size.ns()))] {
    check_step(bench, [selected], fault)
    check_step(bench, [other], fault)
    check_step(bench, Source.all, fault)
  }
}

test "a learned drift is kept through a step of any size in a lone survivor" {
  var bench = taught_by(:gps, [:healthy; 5])
  survivor = each(Source.all)
  for source in Source.all.filter(source => source != survivor) { bench.stage(source, :remove) }
  check_keeps_drift(edit bench, each(1, 2, 30, 60, 150))
  for halves in -14..=14 {
    check_step(bench, [survivor], :skew(Skew(halves * survivor.accuracy / 2)))
  }
}

test "a run of steps isn't learned, if each stands out from the source's noise" {
  source = each(Source.all)
  var bench = taught_by(source, [:removed; 5])
  seconds = each(2, 7, 60, 61, 1_000)
  for count in 1..=100 {
    bench.stage(source, :skew(Skew(count * 7 * source.accuracy)))
    check_keeps_drift(edit bench, seconds)
  }
}

// In nanoseconds a second.
type Creep = Int where -3_000 <= it <= 3_000

test "a drift that a creep has taught is unlearned in time, on any source" (
  source: Source,
  conditions: [Condition; 5],
  creep: Creep,
  seconds: Wait,
) {
  var bench = taught_by(source, conditions)
  for count in 1..=seconds_to_learn(bench) + seconds {
    stage_all(edit bench, :skew(Skew(count * creep)))
    bench.advance(second)
  }

  expect (drift_error(bench) - creep.abs()).abs() <= 50
  bench.advance(seconds_to_learn(bench) * second)
  check_keeps_drift(edit bench, seconds_to_learn(bench))
}

test "a new drift is learned while the source flickers" {
  var bench = taught_by(:gps, [:healthy; 5])
  bench.cancel_order()
  bench.stage(:gps, :skew(500))
  bench.set_room(450)
  bench.advance((200 + 180) * second)
  check_keeps_drift(edit bench, 180)
}
