// Reads a request, carries it out on the bench, and writes the reply. Each is one JSON object.
import json { Json, Writer }
import time
import ./bench { Bench, SkipSeconds }
import ./references { Delay, Skew }
import ./selector { Dispute, Refusal }
import ./vote { Source }

type Command =
  | time
  | status
  | follow(Target)
  | auto
  | restart
  | skew(SkewBy)
  | delay(DelayBy)
  | remove(Target)
  | reconnect(Target)
  | temperature(Room)
  | skip(Skip)

Command is Json { tag = :member("op") }

data Target { source: Source }
data SkewBy { source: Source, ns: Skew }
data DelayBy { source: Source, ns: Delay }
type Celsius = Int where -20 <= it <= 70
data Room { celsius: Celsius }
data Skip { seconds: SkipSeconds }

pub data Answer {
  reply: Text,

  // A copy of the request should get this same reply, and do nothing. That takes an id, since a
  // caller may well mean to make the same change twice.
  is_once_only: Bool = false,
}

// Returns none for a datagram that isn't a request. No reply has an "op", so two servers can't be
// set answering each other forever.
pub fn answer(edit bench: Bench, datagram: [u8]) -> Answer? {
  request = try json.parse_object(datagram)
  if not request.at("op").has_value() { return none }

  id = request.at("id").opt_int() catch e { return bad_request(none, e) }
  command = request.root().decode<Command>() catch e { return bad_request(id, e) }
  Answer {
    reply: run(edit bench, id, command).finish(),
    is_once_only: id is not none and command.is_change(),
  }
}

fn Command.is_change(self) -> Bool { self is not :time | :status }

fn run(edit bench: Bench, id: Int?, command: Command) -> Writer {
  match command {
    :time => return time_reply(id, edit bench)
    :status => return status_reply(id, bench)
    :follow(target) => if bench.follow(target.source) is some(why) { return refused_order(id, why) }
    :auto => bench.cancel_order()
    :restart => bench.restart()
    :skew(skew) => bench.stage(skew.source, :skew(skew.ns))
    :delay(delay) => bench.stage(delay.source, :delay(delay.ns))
    :remove(target) => bench.stage(target.source, :remove)
    :reconnect(target) => bench.stage(target.source, :reconnect)
    :temperature(room) => bench.set_room(room.celsius * 10)
    :skip(skip) => if not bench.skip(skip.seconds) { return refusal(id, "past_last_date") }
  }

  success(id)
}

fn success(id: Int?) -> Writer { json.object().int("id", id).bool("ok", true) }

fn refusal(id: Int?, error: Str) -> Writer {
  json.object().int("id", id).bool("ok", false).text("error", error)
}

fn bad_request(id: Int?, problem: json.Error) -> Answer {
  Answer { reply: refusal(id, "bad_request").text("detail", problem.public_message()).finish() }
}

fn refused_order(id: Int?, why: Refusal) -> Writer {
  match why {
    :silent => refusal(id, "silent")
    :contradicted(dispute) => with_disagreement(refusal(id, "contradicted"), dispute)
    :unconfirmed(dispute) => with_disagreement(refusal(id, "unconfirmed"), dispute)
  }
}

// Says how far the ordered source is ahead of each opponent, and how much of that their errors
// could explain.
fn with_disagreement(take reply: Writer, dispute: Dispute) -> Writer {
  ordered = dispute.reading.time
  rows = dispute.opponents.map(opponent => {
    json.object()
      .text("with", opponent.source.name)
      .int("offset_ns", ordered.middle() - opponent.time.middle())
      .int("tolerance_ns", ordered.error() + opponent.time.error())
      .finish_raw()
  })

  reply.json_list("disagreement", rows)
}

fn time_reply(id: Int?, edit bench: Bench) -> Writer {
  stamp = bench.stamp() else return refusal(id, "out_of_service")
  reply = success(id)
    .text("time", date_text(stamp.time))
    .put("time_ns", json.QuotedInt(stamp.time))
    .int("error_bound_ns", stamp.error_bound)
  with_mode(reply, bench)
}

fn with_mode(take reply: Writer, bench: Bench) -> Writer {
  reply.text("mode", bench.appliance.mode().name)
    .put("source", bench.appliance.selector.selected?.source.name)
    .int("boot", bench.boot)
}

fn status_reply(id: Int?, bench: Bench) -> Writer {
  drift = bench.appliance.servo?.drift
  with_mode(success(id), bench)
    .put("ordered", bench.appliance.selector.ordered?.name)
    .int("drift_ppb", drift?.middle())
    .int("drift_error_ppb", drift?.error())
    .decimal("celsius", bench.oscillator.temperature, 1)
    .text("true_time", date_text(bench.now))
    .int("true_error_ns", bench.true_error())
    .int("true_drift_ppb", bench.oscillator.drift())
    .json_list("references", Source.all.map(source => reference_status(bench, source).finish_raw()))
}

fn reference_status(bench: Bench, source: Source) -> Writer {
  selector = bench.appliance.selector
  reading = selector.reading_from(source)
  verdict = reading.map(heard => vote.verdict(selector.readings, heard.time))
  faults = bench.references.faults_of(source)
  json.object()
    .text("source", source.name)
    .text("verdict", verdict?.name else "silent")
    .int("error_ns", reading?.time.error())
    .int("skew_ns", faults.skew)
    .int("delay_ns", faults.delay)
    .bool("removed", faults.is_removed)
}

fn date_text(date: Int) -> Text { time.Timestamp.from_nanos(date).format_fixed(9) }
