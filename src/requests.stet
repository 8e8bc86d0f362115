// Reads a request to the JSON port, which is one JSON object.
import json { Json }
import ./bench { NtpFault, NtpLimit, SkipSeconds }
import ./references { Delay, Skew }
import ./selector { Dwell }
import ./vote { Source }

pub type Command =
  | time
  | status
  | follow(Target)
  | auto
  | dwell(Stay)
  | restart
  | skew(SkewBy)
  | delay(DelayBy)
  | remove(Target)
  | reconnect(Target)
  | temperature(Room)
  | skip(Skip)
  | ntp_limit(Limit)
  | ntp_fault(Staged)

Command is Json { tag = :member("op") }

pub data Target { source: Source }
pub data Stay { seconds: Dwell }
pub data SkewBy { source: Source, ns: Skew }
pub data DelayBy { source: Source, ns: Delay }
pub type Celsius = Int where -20 <= it <= 70
pub data Room { celsius: Celsius }
pub data Skip { seconds: SkipSeconds }
pub data Limit { ns: NtpLimit }
pub data Staged { fault: NtpFault }

pub type Request = valid(id: Int?, command: Command) | bad(id: Int?, detail: Text)

// Returns none for a datagram that isn't a request. No reply has an "op", so two servers can't be
// set answering each other forever.
pub fn parse(datagram: [u8]) -> Request? {
  request = try json.parse_object(datagram)
  if not request.at("op").has_value() { return none }

  id = request.at("id").opt_int() catch e { return :bad(none, e.public_message()) }
  command = request.root().decode<Command>() catch e { return :bad(id, e.public_message()) }
  :valid(id, command)
}

// Whether a copy of it should get the first reply, and do nothing. That takes an id, since a caller
// may well mean to make the same change twice.
pub fn Request.is_once_only(self) -> Bool {
  claim if self is :valid(_, :time) { not result }

  self is :valid(some(_), command) and command.is_change()
}

fn Command.is_change(self) -> Bool { self is not :time | :status }

pub spec fn Request.is_restart(self) -> Bool { self is :valid(_, :restart) }
