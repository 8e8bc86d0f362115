// Writes the JSON port's replies. Most are encoded from a record, so that a claim can say what
// their JSON holds. The replies to `status` and to a bad request are only tested, so they need no
// record, and are written field by field.
import json { Json, Writer }
import time
import ./appliance { Mode }
import ./bench { Bench }
import ./selector { Dispute, Refusal }
import ./servo { Stamp }
import ./span { Span }
import ./vote { Reading, Source, majority_agrees }

data Accepted { id: Int?, ok: Bool }
data Refused { id: Int?, ok: Bool, error: Error }
data Disputed { id: Int?, ok: Bool, error: Error, disagreement: List<Row> }

data Told {
  id: Int?,
  ok: Bool,
  time: Text,
  time_ns: Text,  // in quotes, since many readers would round so long a number
  error_bound_ns: Int,
  mode: Mode,
  source: Source?,
  boot: Int,
}

pub type Error = contradicted | unconfirmed | silent | out_of_service | past_last_date

// How far the ordered source is ahead of an opponent, and how much of that their errors could
// explain.
data Row { opponent: Source, offset_ns: Int, tolerance_ns: Int }

Accepted is Json { writes_null = true }
Refused is Json { writes_null = true }
Disputed is Json { writes_null = true }
Told is Json { writes_null = true }
Row is Json { opponent as "with" }

pub fn success(id: Int?) -> Text {
  claim says_ok(result, id)

  json.encode(Accepted { id, ok: true })
}

pub fn refusal(id: Int?, error: Error) -> Text {
  claim says_error(result, id, error)

  json.encode(Refused { id, ok: false, error })
}

pub fn to_poll(id: Int?, stamp: Stamp, bench: Bench) -> Text {
  proved require bench.appliance.servo is not none
  claim tells_time(result, id, stamp, bench)

  json.encode(Told {
    id,
    ok: true,
    time: date_text(stamp.time),
    time_ns: "{stamp.time}",
    error_bound_ns: stamp.error_bound,
    mode: bench.appliance.mode(),
    source: bench.appliance.selector.selected?.source,
    boot: bench.boot,
  })
}

pub fn to_order(id: Int?, why: Refusal?) -> Text {
  claim tells_answer(result, id, why)

  match why {
    none => success(id)
    some(:silent) => refusal(id, :silent)
    some(:contradicted(dispute)) => disputed(id, :contradicted, dispute)
    some(:unconfirmed(dispute)) => disputed(id, :unconfirmed, dispute)
  }
}

fn disputed(id: Int?, error: Error, dispute: Dispute) -> Text {
  claim shows_dispute(result, id, error, dispute)

  ordered = dispute.reading.time
  disagreement = dispute.opponents.map(opponent => Row {
    opponent: opponent.source,
    offset_ns: ordered.middle() - opponent.time.middle(),
    tolerance_ns: ordered.error() + opponent.time.error(),
  })

  json.encode(Disputed { id, ok: false, error, disagreement })
}

pub fn to_status(id: Int?, bench: Bench) -> Text {
  servo = bench.appliance.servo
  temperature = bench.oscillator.temperature
  json.object()
    .int("id", id)
    .bool("ok", true)
    .text("mode", bench.appliance.mode().name)
    .put("source", bench.appliance.selector.selected?.source.name)
    .int("boot", bench.boot)
    .put("ordered", bench.appliance.selector.ordered?.name)
    .int("dwell_seconds", bench.appliance.selector.dwell)
    .int("drift_ppb", servo?.learned_drift(temperature))
    .int("drift_error_ppb", servo?.learned_drift_error(temperature))
    .decimal("celsius", temperature, 1)
    .text("true_time", date_text(bench.now))
    .int("true_error_ns", bench.true_error())
    .int("true_drift_ppb", bench.oscillator.drift())
    .put("ntp_fault", bench.ntp_fault)
    .int("ntp_limit_ns", bench.ntp_limit)
    .int("ntp_requests", bench.ntp_requests)
    .json_list("references", Source.all.map(source => reference_status(bench, source).finish_raw()))
    .finish()
}

fn reference_status(bench: Bench, source: Source) -> Writer {
  selector = bench.appliance.selector
  reading = selector.reading_from(source)
  verdict = reading.map(heard => vote.verdict(selector.readings, heard.time))
  faults = bench.references.faults_of(source)
  json.object()
    .text("source", source.name)
    .text("verdict", verdict?.name else "silent")
    .int("error_ns", reading?.time.error())
    .int("skew_ns", faults.skew)
    .int("delay_ns", faults.delay)
    .bool("removed", faults.is_removed)
}

pub fn bad_request(id: Int?, detail: Str) -> Text {
  json.object()
    .int("id", id)
    .bool("ok", false)
    .text("error", "bad_request")
    .text("detail", detail)
    .finish()
}

pub fn date_text(date: Int) -> Text { time.Timestamp.from_nanos(date).format_fixed(9) }

// The rest of this file says what a caller finds in a reply.

pub spec fn says_ok(reply: [u8], id: Int?) -> Bool { json.spells(reply, Accepted { id, ok: true }) }

pub spec fn says_error(reply: [u8], id: Int?, error: Error) -> Bool {
  json.spells(reply, Refused { id, ok: false, error })
}

pub spec fn tells_time(reply: [u8], id: Int?, stamp: Stamp, bench: Bench) -> Bool {
  selector = bench.appliance.selector
  mode: Mode = if majority_agrees(selector.readings) { :following } else { :holdover }
  any told: Told {
    json.spells(reply, told)
      and told.id == id
      and told.ok
      and told.time == date_text(stamp.time)
      and told.time_ns == signed_decimal(stamp.time)
      and told.error_bound_ns == stamp.error_bound
      and told.mode == mode
      and told.source == selector.selected?.source
      and told.boot == bench.boot
  }
}

pub spec fn tells_answer(reply: [u8], id: Int?, why: Refusal?) -> Bool {
  match why {
    none => says_ok(reply, id)
    some(:silent) => says_error(reply, id, :silent)
    some(:contradicted(dispute)) => shows_dispute(reply, id, :contradicted, dispute)
    some(:unconfirmed(dispute)) => shows_dispute(reply, id, :unconfirmed, dispute)
  }
}

spec fn shows_dispute(reply: [u8], id: Int?, error: Error, dispute: Dispute) -> Bool {
  any shown: Disputed {
    json.spells(reply, shown)
      and shown.id == id
      and not shown.ok
      and shown.error == error
      and shown.disagreement.size == dispute.opponents.size
      and every at, row in shown.disagreement {
        row.compares(dispute.reading.time, dispute.opponents[at])
      }
  }
}

// A span's middle is rounded down, and its error up.
spec fn Row.compares(self, ordered: Span, opponent: Reading) -> Bool {
  other = opponent.time
  @opponent == opponent.source
    and @offset_ns
      == (ordered.low + ordered.high).floor_div(2) - (other.low + other.high).floor_div(2)
    and @tolerance_ns
      == (ordered.high - ordered.low).ceil_div(2) + (other.high - other.low).ceil_div(2)
}
