// Misleads the clock, and checks that three minutes of right references bring the true time back
// within its error bound. What the steering makes of them is tested in learning.tests.
import ./bench { Bench }
import ./bench_helpers { new_bench, read_clock, stage_all }
import ./references { Delay, Skew }
import ./rules { Watcher }
import ./steps { Amount, Pause, Step, bench_after, mend_all }
import ./units { Temperature, second }
import ./vote { Source }
import ./vote_model { has_reference }

// In nanoseconds a second. The clock takes a jump for what it is, but learns a creep as its drift.
type Creep = Int where -700 <= it <= 700

fn misled_by(creep: Creep, seconds: Int) -> Bench {
  var bench = new_bench()
  for left in reverse 0..seconds {
    stage_all(edit bench, :skew(Skew(left * creep)))
    bench.advance(second)
  }

  bench
}

// Polls through two more windows, and through an hour of holdover that begins at once.
fn check_has_recovered(bench: Bench) {
  check_each_wait(bench, :blink, times: 400)
  var alone = copy bench
  stage_all(edit alone, :remove)
  check_each_wait(alone, :window, times: 60)
}

fn check_each_wait(take bench: Bench, pause: Pause, times: Int) {
  var watcher = Watcher()
  for _ in 0..=times {
    watcher.check(edit bench, had_no_reference: not has_reference(bench))
    expect bench.appliance.servo?.drift.has(bench.oscillator.drift()) == true
    bench.advance(pause.ns)
  }
}

test "a few minutes of healthy references undo any wrong lesson" (steps: List<(Step, Pause)>) {
  var bench = bench_after(steps)
  mend_all(edit bench)
  bench.advance(180 * second)
  check_has_recovered(bench)
}

test "the clock unlearns a wrong drift while the temperature swings" {
  var bench = misled_by(100, seconds: 120)
  expect bench.appliance.servo?.drift.has(bench.oscillator.drift()) == false
  for _ in 0..3 {
    bench.set_room(700)
    bench.advance(30 * second)
    bench.set_room(250)
    bench.advance(30 * second)
  }

  check_has_recovered(bench)
}

test "any one healthy reference undoes a wrong drift" {
  var bench = misled_by(100, seconds: 120)
  stage_all(edit bench, :remove)
  bench.stage(each(Source.all), :reconnect)
  bench.advance(180 * second)
  check_has_recovered(bench)
}

test "a delayed reference undoes a wrong drift too" {
  var bench = misled_by(300, seconds: 130)
  stage_all(edit bench, :remove)
  bench.stage(:ntp, :reconnect)
  bench.stage(:ntp, :delay(1))
  bench.advance(3_600 * second)

  bench.stage(:ntp, :remove)
  bench.advance(3_600 * second)
  stamp = read_clock(edit bench)
  expect (stamp.time - bench.now).abs() <= stamp.error_bound
}

test "any right references undo any creep, whatever their delays and the room do" (
  creep: Creep,
  seconds: u8,
  kept: Source,
  removed: List<Source>,
  delays: [Amount; 5],
  rooms: [Temperature; 6],
) {
  var bench = misled_by(creep, seconds: 60 + Int(seconds))
  for source in removed { bench.stage(source, :remove) }
  bench.stage(kept, :reconnect)

  // From a second up, a delay would silence the one that's kept.
  for at, source in Source.all {
    bench.stage(source, :delay(Delay(min(delays[at].ns, second - 1))))
  }

  for room in rooms {
    bench.set_room(room)
    bench.advance(30 * second)
  }

  check_has_recovered(bench)
}
