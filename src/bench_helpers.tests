// What the tests that drive a bench directly, with no server, have in common.
import json
import ./bench { Bench }
import ./protocol
import ./references { Fault }
import ./requests
import ./servo { Stamp }
import ./units { second }
import ./vote { Source }

// 2027-01-15T08:00:00Z
const start_date = 1_800_000_000 * second

pub fn new_bench() -> Bench { Bench(start_date) }

pub fn stage_all(edit bench: Bench, fault: Fault) {
  for source in Source.all { bench.stage(source, fault) }
}

pub fn read_clock(edit bench: Bench) -> Stamp {
  bench.stamp() else panic("the clock is in service")
}

// How far the next timestamp is ahead of the true time.
pub fn read_error(edit bench: Bench) -> Int { read_clock(edit bench).time - bench.now }

pub fn source_of(bench: Bench) -> Source? { bench.appliance.selector.selected?.source }

pub fn ask(edit bench: Bench, take request: json.Writer) -> json.Doc {
  parsed = requests.parse(request.finish()) else panic("it has an op")
  json.parse(protocol.answer(edit bench, parsed))
}
