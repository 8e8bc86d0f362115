// The drift that the steering cancels, on the whole bench. A new test of the drift belongs here,
// unless it needs only a Learner (drift.tests) or needs the server (scenarios/drift.tests).
import json
import ./bench { Bench }
import ./bench_helpers { ask, new_bench, read_clock, read_error, source_of, stage_all }
import ./datasheet
import ./references { Delay, Fault, Skew }
import ./span { Span }
import ./steps { Amount, Pause, Step, bench_after, mend_all }
import ./units { Temperature, microsecond, millisecond, second }
import ./vote { Source }

type Tenths = Int where 0 <= it <= 80

// The offsets that are hardest to tell from drift are a few times some reference's accuracy.
data Offset { tenths: Tenths, of: Source }

fn Offset.ns(self) -> Int { @tenths * @of.accuracy / 10 }

type Condition = healthy | removed | delayed(Offset)

type Switch = follow(Source) | auto | remove(Source) | reconnect(Source)

// Long enough to reach any second of the longest measurement.
type Wait = Int where 0 <= it <= 2_400

// In nanoseconds a second.
type Creep = Int where -3_000 <= it <= 3_000

fn seconds_to_learn(bench: Bench) -> Int {
  60 * if source_of(bench) == :ntp { 80 } else { 3 }
}

// A clock that has learned its drift from `source`, which answers whatever its condition.
fn taught_by(source: Source, conditions: [Condition; 5]) -> Bench {
  var bench = new_bench()
  for at, each in Source.all {
    match conditions[at] {
      :healthy => {}
      :removed => if each != source { bench.stage(each, :remove) }
      :delayed(offset) => bench.stage(each, :delay(Delay(offset.ns())))
    }
  }

  expect bench.follow(source) is none
  bench.advance(seconds_to_learn(bench) * second)
  bench
}

fn make_switch(edit bench: Bench, switch: Switch) {
  match switch {
    :follow(source) => _ = bench.follow(source)
    :auto => bench.cancel_order()
    :remove(source) => bench.stage(source, :remove)
    :reconnect(source) => bench.stage(source, :reconnect)
  }
}

fn drift_error(bench: Bench) -> Int {
  servo = bench.appliance.servo else panic("the clock is in service")
  (servo.learned_drift(bench.oscillator.temperature) - bench.oscillator.drift()).abs()
}

// The nanoseconds that the clock would gain in 100 seconds on its own.
fn gain_in_holdover(take bench: Bench) -> Int? {
  stage_all(edit bench, :remove)
  bench.advance(2 * second)  // This ends any correction.
  before = try bench.true_error()
  bench.advance(100 * second)
  (try bench.true_error()) - before
}

fn check_learns_drift(take bench: Bench) {
  first = bench.appliance.selector
  bench.advance(seconds_to_learn(bench) * second)

  // If a dwell has run out meanwhile, the time to learn counts from the change of source.
  later = bench.appliance.selector
  if first.ticks_on_source < first.dwell and later.selected?.source != first.selected?.source {
    bench.advance(max(0, seconds_to_learn(bench) - later.ticks_on_source) * second)
  }

  expect gain_in_holdover(bench) is some(gain) and gain.abs() <= 50 * 100
}

// Checks every second, since a holdover could begin at any of them.
fn check_keeps_drift(edit bench: Bench, seconds: Int) {
  for _ in 0..seconds {
    bench.advance(second)
    expect drift_error(bench) <= 50
  }
}

// Watches for long enough that the step has been through all that the clock measures.
fn check_step(take bench: Bench, stepped: [Source], fault: Fault) {
  for source in stepped { bench.stage(source, fault) }
  check_keeps_drift(edit bench, seconds_to_learn(bench))
}

// Learning the drift, and learning it again

test "once it has learned its drift, the clock is within a tenth of a microsecond" {
  var bench = new_bench()
  bench.advance(120 * second)
  for _ in 0..300 {
    bench.advance(1_300 * millisecond)
    expect read_error(edit bench).abs() < 100 and read_clock(edit bench).error_bound < microsecond
  }
}

test "with only gps and ntp, the clock learns its new drift after the room warms" {
  var bench = new_bench()
  bench.advance(120 * second)
  for source in [Source.galileo, :ptp, :irig] { bench.stage(source, :remove) }
  bench.set_room(450)
  bench.advance(3_600 * second)
  expect read_error(edit bench).abs() < 100
}

test "a new drift is learned while the source flickers" {
  var bench = taught_by(:gps, [:healthy; 5])
  bench.cancel_order()
  bench.stage(:gps, :skew(500))
  bench.set_room(450)
  bench.advance((200 + 180) * second)
  check_keeps_drift(edit bench, 180)
}

test "the clock learns its drift from ntp, once a dwell on a delayed source has run out" {
  var bench = new_bench()
  bench.set_dwell(3)
  for source in [Source.gps, :galileo, :ptp, :irig] { bench.stage(source, :delay(second - 1)) }
  expect source_of(bench) == :gps
  check_learns_drift(bench)

  bench.advance(4 * second)
  expect source_of(bench) == :ntp
}

test "whatever came before, the clock learns its drift from any source that it can follow" (
  steps: List<(Step, Pause)>,
  kept: Source,
  delays: [Amount; 5],
  room: Temperature,
) {
  var bench = bench_after(steps)
  mend_all(edit bench)
  for at, source in Source.all {
    delay = if source == kept { min(delays[at].ns, second - 1) } else { delays[at].ns }
    bench.stage(source, :delay(Delay(delay)))
  }

  bench.set_room(room)
  while bench.oscillator.temperature != room { bench.advance(second) }

  check_learns_drift(bench)
}

test "a drift that a creep has taught is unlearned in time, on any source" (
  source: Source,
  conditions: [Condition; 5],
  creep: Creep,
  seconds: Wait,
) {
  var bench = taught_by(source, conditions)
  for count in 1..=seconds_to_learn(bench) + seconds {
    stage_all(edit bench, :skew(Skew(count * creep)))
    bench.advance(second)
  }

  expect (drift_error(bench) - creep.abs()).abs() <= 50
  bench.advance(seconds_to_learn(bench) * second)
  check_keeps_drift(edit bench, seconds_to_learn(bench))
}

test "the drift that status shows is the one that the clock cancels" (steps: List<(Step, Pause)>) {
  var bench = bench_after(steps)
  bench.set_room(bench.oscillator.temperature)
  allowed = bench.appliance.servo?.drift else return

  status = ask(edit bench, json.object().text("op", "status"))
  learned = status.at("drift_ppb").int()
  uncancelled = status.at("true_drift_ppb").int() - learned
  expect gain_in_holdover(bench) is some(gain)
    and (gain - 100 * uncancelled).abs() <= 100 * datasheet.max_wander

  shown = Span.around(learned, status.at("drift_error_ppb").int())
  expect shown.has(allowed.low) and shown.has(allowed.high)
}

// Keeping it through changes of source

test "a spell on ntp alone doesn't spoil the holdover that follows" {
  var bench = new_bench()
  bench.advance(120 * second)
  stage_all(edit bench, :remove)
  bench.stage(:ntp, :reconnect)
  bench.advance(300 * second)
  bench.stage(:ntp, :remove)
  bench.advance(3_600 * second)
  expect read_error(edit bench).abs() < 50 * microsecond
}

test "a learned drift is kept through any changes of source" (
  first: Source,
  conditions: [Condition; 5],
  switches: List<(Switch, u8)>,
) {
  var bench = taught_by(first, conditions)
  for (switch, seconds) in switches {
    make_switch(edit bench, switch)
    check_keeps_drift(edit bench, seconds)
  }

  check_keeps_drift(edit bench, 180)
}

// Keeping it through delays and steps

test "delays on the other references aren't mistaken for drift" {
  var bench = new_bench()
  for source in [Source.ptp, :irig, :ntp] { bench.stage(source, :delay(millisecond)) }
  bench.advance(3_600 * second)
  expect read_error(edit bench).abs() < 100
}

test "a jump in the source that the majority lets by isn't mistaken for drift" {
  var bench = new_bench()
  for source in [Source.galileo, :ptp, :irig] { bench.stage(source, :remove) }
  bench.advance(150 * second)
  bench.stage(:gps, each(:skew(20 * microsecond), :delay(40 * microsecond)))
  bench.advance(60 * second)
  expect (read_error(edit bench).abs() - 20 * microsecond).abs() < 100
}

test "a jump in every reference isn't mistaken for drift" {
  var bench = new_bench()
  bench.advance(150 * second)
  stage_all(edit bench, :skew(100 * microsecond))
  for _ in 0..100 {
    bench.advance(second)
    expect bench.appliance.servo?.drift.has(bench.oscillator.drift()) == true
  }

  expect (read_error(edit bench) - 100 * microsecond).abs() < 100
}

test "a learned drift is kept through any one step, on whatever source the clock has moved to" (
  first: Source,
  conditions: [Condition; 5],
  switches: List<Switch>,
  wait: Wait,
  size: Offset,
  other: Source,
) {
  var bench = taught_by(first, conditions)
  for switch in switches { make_switch(edit bench, switch) }
  if source_of(bench) is none { bench.stage(other, :reconnect) }
  check_keeps_drift(edit bench, wait)

  selected = source_of(bench) else panic("no reference is skewed yet")
  for fault in [Fault.skew(Skew(size.ns())), :skew(Skew(-size.ns())), :delay(Delay(size.ns()))] {
    check_step(bench, [selected], fault)
    check_step(bench, [other], fault)
    check_step(bench, Source.all, fault)
  }
}

test "a learned drift is kept through a step of any size in a lone survivor" {
  var bench = taught_by(:gps, [:healthy; 5])
  survivor = each(Source.all)
  for source in Source.all.filter(source => source != survivor) { bench.stage(source, :remove) }
  check_keeps_drift(edit bench, each(1, 2, 30, 60, 150))
  for halves in -14..=14 {
    check_step(bench, [survivor], :skew(Skew(halves * survivor.accuracy / 2)))
  }
}

test "a run of steps isn't learned, if each stands out from the source's noise" {
  source = each(Source.all)
  var bench = taught_by(source, [:removed; 5])
  seconds = each(2, 7, 60, 61, 1_000)
  for count in 1..=100 {
    bench.stage(source, :skew(Skew(count * 7 * source.accuracy)))
    check_keeps_drift(edit bench, seconds)
  }
}
