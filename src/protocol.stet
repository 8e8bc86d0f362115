// Reads a request, carries it out on the bench, and writes the reply. Each is one JSON object.
import json { Json, Writer }
import time
import ./bench { Bench, SkipSeconds }

type Command = time | status | temperature(Room) | skip(Skip)
Command is Json { tag = :member("op") }

type Celsius = Int where -20 <= it <= 70
data Room { celsius: Celsius }
data Skip { seconds: SkipSeconds }

// Returns none for a datagram that isn't a request. No reply has an "op", so two servers can't be
// set answering each other forever.
pub fn answer(edit bench: Bench, datagram: [u8]) -> Text? {
  request = try json.parse_object(datagram)
  if not request.at("op").has_value() { return none }

  id = request.at("id").opt_int() catch e { return bad_request(none, e).finish() }
  command = request.root().decode<Command>() catch e { return bad_request(id, e).finish() }
  run(edit bench, id, command).finish()
}

fn run(edit bench: Bench, id: Int?, command: Command) -> Writer {
  match command {
    :time => return time_reply(id, bench.stamp())
    :status => return status_reply(id, bench)
    :temperature(room) => bench.set_room(room.celsius * 10)
    :skip(skip) => if not bench.skip(skip.seconds) { return refusal(id, "past_last_date") }
  }

  success(id)
}

fn success(id: Int?) -> Writer { json.object().int("id", id).bool("ok", true) }

fn refusal(id: Int?, error: Str) -> Writer {
  json.object().int("id", id).bool("ok", false).text("error", error)
}

fn bad_request(id: Int?, problem: json.Error) -> Writer {
  refusal(id, "bad_request").text("detail", problem.public_message())
}

fn time_reply(id: Int?, stamp: Int) -> Writer {
  success(id).text("time", date_text(stamp)).put("time_ns", json.QuotedInt(stamp))
}

fn status_reply(id: Int?, bench: Bench) -> Writer {
  success(id)
    .decimal("celsius", bench.oscillator.temperature, 1)
    .text("true_time", date_text(bench.now))
    .int("true_drift_ppb", bench.oscillator.drift())
}

fn date_text(date: Int) -> Text { time.Timestamp.from_nanos(date).format_fixed(9) }
