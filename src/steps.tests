// The faults, orders and waits that generated tests put the bench through.
import json
import ./bench { Bench }
import ./bench_helpers { ask, new_bench, stage_all }
import ./references { Delay, Skew }
import ./selector { Dwell }
import ./span { Span }
import ./units { Temperature, microsecond, millisecond, second }
import ./vote { Source }
import ./vote_model { is_in_a_majority }

// Each is near a threshold: a reference's accuracy, the poll's timeout or the largest skew.
pub table Amount | ns: Int {
  zero           | 0
  slight         | 300
  small          | 2 * microsecond
  medium         | 70 * microsecond
  large          | second - 1
  huge           | 1_000_000_000 * second
}

pub table Pause | ns: Int {
  instant       | 1
  blink         | 333 * millisecond
  tick          | second
  window        | 61 * second
}

pub table Stay | seconds: Dwell {
  off          | 0
  one_tick     | 1
  brief        | 3
  minute       | 60
  longest      | 3_600
}

pub type Step =
  | wait(Pause)
  | skew(Source, Amount, is_ahead: Bool)
  | skew_all(Amount, is_ahead: Bool)
  | split(Amount)  // two against two, which is a tie unless the amount is slight
  | delay(Source, Amount)
  | remove(Source)
  | remove_all
  | reconnect(Source)
  | set_room(Temperature)
  | follow(Source)
  | auto
  | dwell(Stay)
  | restart

pub fn bench_after(steps: [(Step, Pause)]) -> Bench {
  var bench = new_bench()
  for (step, pause) in steps {
    take_step(edit bench, step)
    bench.advance(pause.ns)
  }

  bench
}

pub fn take_step(edit bench: Bench, step: Step) {
  match step {
    :wait(pause) => bench.advance(pause.ns)
    :skew(source, size, is_ahead) => bench.stage(source, :skew(skew_of(size, is_ahead)))
    :skew_all(size, is_ahead) => stage_all(edit bench, :skew(skew_of(size, is_ahead)))
    :split(size) => {
      mend_all(edit bench)
      bench.stage(:ntp, :remove)
      for source in [Source.gps, :ptp] { bench.stage(source, :skew(Skew(size.ns))) }
    }
    :delay(source, size) => bench.stage(source, :delay(Delay(size.ns)))
    :remove(source) => bench.stage(source, :remove)
    :remove_all => stage_all(edit bench, :remove)
    :reconnect(source) => bench.stage(source, :reconnect)
    :set_room(temperature) => bench.set_room(temperature)
    :follow(source) => check_order(edit bench, source)
    :auto => bench.cancel_order()
    :dwell(stay) => bench.set_dwell(stay.seconds)
    :restart => bench.restart()
  }
}

pub fn mend_all(edit bench: Bench) {
  for source in Source.all {
    bench.stage(source, :skew(0))
    bench.stage(source, :delay(0))
    bench.stage(source, :reconnect)
  }
}

fn skew_of(size: Amount, is_ahead: Bool) -> Skew {
  Skew(if is_ahead { size.ns } else { -size.ns })
}

// Gives an order and checks the answer, so every test that takes steps checks its orders too.
fn check_order(edit bench: Bench, source: Source) {
  before = bench.appliance.selector
  reply = ask(edit bench, json.object().text("op", "follow").text("source", source.name))
  after = bench.appliance.selector

  heard = before.readings.first_where(reading => reading.source == source)
  if heard is some(confirmed) and is_in_a_majority(confirmed, before.readings) {
    expect reply.at("ok").bool() and after.selected == confirmed and after.ordered == source
    return
  }

  expect not reply.at("ok").bool() and after == before
  error = reply.at("error").text()
  time = heard?.time else {
    expect error == "silent"
    return
  }

  opponents = before.readings.filter(other => gap(time, other.time) > 0)
  is_outvoted = 2 * opponents.size > before.readings.size
  expect error == if is_outvoted { "contradicted" } else { "unconfirmed" }

  rows = reply.at("disagreement").items().list()
  expect rows.map(row => row.at("with").text()) == opponents.map(other => "{other.source.name}")
  for at, other in opponents {
    offset = rows[at].at("offset_ns").int()
    tolerance = rows[at].at("tolerance_ns").int()
    expect tolerance == staged_error(bench, source) + staged_error(bench, other.source)

    // A reading's noise is up to half of its source's accuracy.
    expect (offset - staged_offset(bench, source) + staged_offset(bench, other.source)).abs()
      <= (source.accuracy + other.source.accuracy) / 2

    // What their errors can't explain is the gap between them, less a nanosecond of rounding.
    expect 0 <= gap(time, other.time) - (offset.abs() - tolerance) <= 1
  }
}

fn gap(a: Span, b: Span) -> Int { max(a.low - b.high, b.low - a.high) }

// What README.md says that a source's faults do to its readings.
fn staged_offset(bench: Bench, source: Source) -> Int {
  faults = bench.references.faults_of(source)
  faults.skew - faults.delay.ceil_div(2)
}

fn staged_error(bench: Bench, source: Source) -> Int {
  source.accuracy + bench.references.faults_of(source).delay.ceil_div(2)
}
