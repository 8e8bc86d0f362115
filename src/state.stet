// The one bench that all callers share, kept in step with this machine's steady clock. A change
// runs on a draft, so a panic fails only that request.
import shared_state { SharedState, Visitor }
import ./bench { Bench }
import ./protocol
import ./repeats { Datagram, Repeats }
import ./units { microsecond }

pub shared port Shared = SharedState<State>

pub type State { bench: Bench, caught_up_at: MonotonicTime, repeats: Repeats = Repeats() }

fn State.visit_tables(edit self, edit visitor: Visitor) { @repeats.visit_tables(edit visitor) }

// The machine's date is read only here, so a later change to it doesn't disturb the simulation.
pub fn new() -> SharedState<State> {
  bench = Bench(Clock.now().micros() * microsecond)
  shared_state.new(State { bench, caught_up_at: Clock.monotonic() }, State.visit_tables)
}

pub fn State.catch_up(edit self, now: MonotonicTime) {
  @bench.advance((now - @caught_up_at).micros() * microsecond)
  @caught_up_at = now
  @repeats.expire(now)
}

pub fn State.answer(edit self, now: MonotonicTime, datagram: Datagram) -> Text? {
  @catch_up(now)
  if @repeats.earlier_reply(datagram) is some(reply) { return reply }

  answer = try protocol.answer(edit @bench, datagram.bytes)
  if answer.is_once_only { @repeats.remember(datagram, answer.reply, now) }
  answer.reply
}
