// Reads a request, carries it out on the bench, and writes the reply. Each is one JSON object.
import json { Json }
import time
import ./bench { Bench }

type Command = time
Command is Json

// Returns none for a datagram that isn't a request. No reply has an "op", so two servers can't be
// set answering each other forever.
pub fn answer(edit bench: Bench, datagram: [u8]) -> Text? {
  request = try json.parse_object(datagram)
  if not request.at("op").has_value() { return none }

  id = request.at("id").opt_int() catch e { return bad_request(reply_to(none), e).finish() }
  reply = reply_to(id)
  command = request.at("op").decode<Command>() catch e { return bad_request(reply, e).finish() }
  run(edit bench, command, reply).finish()
}

fn run(edit bench: Bench, command: Command, take reply: json.Writer) -> json.Writer {
  match command {
    :time => {
      stamp = bench.stamp()
      reply.bool("ok", true).text("time", date_text(stamp)).put("time_ns", json.QuotedInt(stamp))
    }
  }
}

fn reply_to(id: Int?) -> json.Writer { json.object().int("id", id) }

fn bad_request(take reply: json.Writer, problem: json.Error) -> json.Writer {
  reply.bool("ok", false).text("error", "bad_request").text("detail", problem.public_message())
}

fn date_text(date: Int) -> Text { time.Timestamp.from_nanos(date).format_fixed(9) }
