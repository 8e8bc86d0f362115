// Runs the bench through generated sequences of faults, orders and polls, and checks the rules in
// NOTES.md from what a caller sees and from the true time.
import ./bench { Bench }
import ./bench_helpers { new_bench }
import ./references { Faults }
import ./servo { Stamp }
import ./steps { Pause, Step, take_step }
import ./units { Temperature, microsecond, millisecond, second }
import ./vote { Source }
import ./vote_model { has_reference, is_in_a_majority }

fn faults_of_answering(bench: Bench) -> List<Faults> {
  Source.all
    .map(source => bench.references.faults_of(source))
    .filter(faults => not faults.is_removed and faults.delay < second)
}

fn is_majority_wrong(bench: Bench) -> Bool {
  answering = faults_of_answering(bench)
  2 * answering.count(faults => faults.skew != 0) > answering.size
}

fn is_majority_healthy(bench: Bench) -> Bool {
  answering = faults_of_answering(bench)
  2 * answering.count(faults => faults == Faults {}) > answering.size
}

data Seen { stamp: Stamp, true_time: Int, boot: Int }

// A caller who remembers the last reply.
pub type Watcher { last: Seen? = none, was_misled: Bool = false }

pub fn Watcher.new() -> Watcher { Watcher {} }

// `had_no_reference` covers the whole time since the last call.
pub fn Watcher.check(edit self, edit bench: Bench, had_no_reference: Bool) {
  selector = bench.appliance.selector
  expect (selector.selected is not none) == has_reference(bench)
  if selector.selected is some(reading) { expect is_in_a_majority(reading, selector.readings) }
  if is_majority_healthy(bench) {
    expect vote.agreed_time(selector.readings) is some(agreed)
      and agreed.error() <= 50 * microsecond
  }

  stamp = bench.stamp() else return
  if not @was_misled { expect (stamp.time - bench.now).abs() <= stamp.error_bound }
  if @last is some(last) and last.boot == bench.boot {
    expect stamp.time > last.stamp.time
    if had_no_reference { expect stamp.error_bound >= last.stamp.error_bound }

    // Each poll in the same instant can add a nanosecond.
    elapsed = bench.now - last.true_time
    expect (stamp.time - last.stamp.time - elapsed).abs() <= elapsed / 1_900 + 1_000
  }

  @last = Seen { stamp, true_time: bench.now, boot: bench.boot }
}

// Whether the clock has no reference now, or at any tick of this step. Noise can break a close tie
// for just a second.
fn stays_without_reference(bench: Bench, step: Step) -> Bool {
  var ahead = copy bench
  end = bench.now + if step is :wait(pause) { pause.ns } else { 0 }
  while not has_reference(ahead) {
    if ahead.now == end { return true }
    ahead.advance(min(end - ahead.now, 900 * millisecond))
  }

  false
}

fn check_rules(steps: [Step]) {
  var bench = new_bench(), watcher = Watcher()
  for step in steps {
    had_no_reference = stays_without_reference(bench, step)
    take_step(edit bench, step)

    // The clock steers only as time passes, so a fault that's mended at once can't mislead it.
    if step is :restart { watcher.was_misled = false }
    if step is :wait(_) and is_majority_wrong(bench) { watcher.was_misled = true }
    watcher.check(edit bench, had_no_reference)
  }
}

test "the rules hold whatever a test does" (steps: List<Step>) { check_rules(steps) }

test "the rules hold when time passes after every step" (steps: List<(Step, Pause)>) {
  check_rules(steps.flat_map(((step, pause)) => [step, :wait(pause), :wait(:blink)]))
}

test "the rules hold in a long holdover, from any temperature to any other" (
  learned_at: Temperature,
  held_at: Temperature,
  minutes_learning: u8,
  is_tie: Bool,
) {
  var steps: List<Step> = [:set_room(learned_at)]
  steps.grow_by(minutes_learning % 16, :wait(:window))
  steps.extend([if is_tie { :split(:medium) } else { :remove_all }, :set_room(held_at)])
  steps.grow_by(30, :wait(:window))
  check_rules(steps)
}
