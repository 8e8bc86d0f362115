// Runs the bench through generated sequences of faults, orders and polls, and checks the rules in
// NOTES.md from what a caller sees and from the true time.
import ./bench { Bench }
import ./references { Delay, Skew }
import ./servo { Stamp }
import ./units { Temperature, microsecond, millisecond, second }
import ./vote { Source }

// Each is near a threshold: a reference's accuracy, the poll's timeout or the largest skew.
table Amount | ns: Int {
  zero       | 0
  slight     | 300
  small      | 2 * microsecond
  medium     | 70 * microsecond
  large      | second - 1
  huge       | 1_000_000_000 * second
}

table Pause | ns: Int {
  instant   | 1
  blink     | 333 * millisecond
  tick      | second
  window    | 61 * second
}

type Step =
  | wait(Pause)
  | skew(Source, Amount, is_ahead: Bool)
  | skew_all(Amount, is_ahead: Bool)
  | delay(Source, Amount)
  | remove(Source)
  | remove_all
  | reconnect(Source)
  | set_room(Temperature)
  | follow(Source)
  | auto
  | restart

fn skew_of(size: Amount, is_ahead: Bool) -> Skew {
  Skew(if is_ahead { size.ns } else { -size.ns })
}

fn take_step(edit bench: Bench, step: Step) {
  match step {
    :wait(pause) => bench.advance(pause.ns)
    :skew(source, size, is_ahead) => bench.stage(source, :skew(skew_of(size, is_ahead)))
    :skew_all(size, is_ahead) => for source in Source.all {
      bench.stage(source, :skew(skew_of(size, is_ahead)))
    }
    :delay(source, size) => bench.stage(source, :delay(Delay(size.ns)))
    :remove(source) => bench.stage(source, :remove)
    :remove_all => for source in Source.all { bench.stage(source, :remove) }
    :reconnect(source) => bench.stage(source, :reconnect)
    :set_room(temperature) => bench.set_room(temperature)
    :follow(source) => _ = bench.follow(source)
    :auto => bench.cancel_order()
    :restart => bench.restart()
  }
}

// No reference answers, or most of those that do are right.
fn is_majority_right(bench: Bench) -> Bool {
  answering = Source.all
    .map(source => bench.references.faults_of(source))
    .filter(faults => not faults.is_removed and faults.delay < second)
  answering.is_empty() or 2 * answering.count(faults => faults.skew == 0) > answering.size
}

data Seen { stamp: Stamp, true_time: Int, boot: Int }

// A caller who remembers the last reply.
type Watcher { last: Seen? = none, was_misled: Bool = false }

// `had_no_reference` covers the whole time since the last call.
fn Watcher.check(edit self, edit bench: Bench, had_no_reference: Bool) {
  stamp = bench.stamp() else return
  if not @was_misled { expect (stamp.time - bench.now).abs() <= stamp.error_bound }
  if @last is some(last) and last.boot == bench.boot {
    expect stamp.time > last.stamp.time
    if had_no_reference { expect stamp.error_bound >= last.stamp.error_bound }

    // Each poll in the same instant can add a nanosecond.
    elapsed = bench.now - last.true_time
    expect (stamp.time - last.stamp.time - elapsed).abs() <= elapsed / 1_900 + 1_000
  }

  @last = Seen { stamp, true_time: bench.now, boot: bench.boot }
}

fn is_silent(bench: Bench) -> Bool { bench.appliance.selector.readings.is_empty() }

fn check_rules(steps: [Step]) {
  var bench = Bench(1_800_000_000 * second), watcher = Watcher {}
  for step in steps {
    was_silent = is_silent(bench)
    take_step(edit bench, step)

    // The clock steers only as time passes, so a fault that's mended at once can't mislead it.
    if step is :restart { watcher.was_misled = false }
    if step is :wait(_) and not is_majority_right(bench) { watcher.was_misled = true }
    watcher.check(edit bench, had_no_reference: was_silent and is_silent(bench))
  }
}

test "the rules hold whatever a test does" (steps: List<Step>) { check_rules(steps) }

test "the rules hold when time passes after every step" (steps: List<(Step, Pause)>) {
  check_rules(steps.flat_map(((step, pause)) => [step, :wait(pause), :wait(:blink)]))
}

test "the rules hold in a long holdover, from any temperature to any other" (
  learned_at: Temperature,
  held_at: Temperature,
  minutes_learning: u8,
) {
  var steps: List<Step> = [:set_room(learned_at)]
  steps.grow_by(minutes_learning % 16, :wait(:window))
  steps.extend([:remove_all, :set_room(held_at)])
  steps.grow_by(30, :wait(:window))
  check_rules(steps)
}

test "a few minutes of healthy references undo any wrong lesson" (steps: List<(Step, Pause)>) {
  var bench = Bench(1_800_000_000 * second)
  for (step, pause) in steps {
    take_step(edit bench, step)
    bench.advance(pause.ns)
  }

  for source in Source.all {
    bench.stage(source, :skew(0))
    bench.stage(source, :delay(0))
    bench.stage(source, :reconnect)
  }

  bench.advance(180 * second)
  take_step(edit bench, :remove_all)
  bench.advance(3_600 * second)
  expect bench.stamp() is some(stamp) and (stamp.time - bench.now).abs() <= stamp.error_bound
}
