// The one bench that all callers share, kept in step with this machine's steady clock. A change
// runs on a draft, so a panic fails only that request.
import shared_state { SharedState, Visitor }
import ./bench { Bench }
import ./ntp
import ./ntp_packet
import ./protocol { is_right_reply }
import ./repeats { Datagram, Repeats }
import ./requests { Request }
import ./units { microsecond }

pub shared port Shared = SharedState<State>

pub type State { bench: Bench, caught_up_at: MonotonicTime, repeats: Repeats = Repeats() }
  claim every method { @bench.comes_after(old @bench) }
  claim every method except [answer, respond] { @bench.boot == old @bench.boot }

  // Only the JSON port can give an order or stage a fault.
  claim every method except [answer, respond] { @bench.is_staged_as(old @bench) }

  // `answer` and `answer_ntp` are each two such steps.
  claim every method except [answer, answer_ntp] {
    @bench.recovers_from(old @bench) and @bench.holds_over_from(old @bench)
  }

fn State.visit_tables(edit self, edit visitor: Visitor) { @repeats.visit_tables(edit visitor) }

// The machine's date is read only here, so a later change to it doesn't disturb the simulation.
pub fn new() -> SharedState<State> {
  bench = Bench(Clock.now().micros() * microsecond)
  shared_state.new(State { bench, caught_up_at: Clock.monotonic() }, State.visit_tables)
}

pub fn State.catch_up(edit self, now: MonotonicTime) {
  @bench.advance((now - @caught_up_at).micros() * microsecond)
  @caught_up_at = now
  @repeats.expire(now)
}

pub fn State.answer(edit self, now: MonotonicTime, datagram: Datagram) -> Text? {
  claim if requests.parse(datagram.bytes) is some(request) {
    protocol.keeps_order_and_room(request, old @bench, @bench)
  } else {
    @bench.is_staged_as(old @bench)
  }

  @catch_up(now)
  @respond(try requests.parse(datagram.bytes), datagram)
}

fn State.respond(edit self, request: Request, datagram: Datagram) -> Text {
  // A copy gets the first reply, and does nothing. A poll is never taken for one.
  claim if request.is_once_only() and (old @repeats).earlier_reply(datagram) is some(earlier) {
    result == earlier and identical(@bench, old @bench)
  } else {
    is_right_reply(result, request, old @bench, @bench)
  }

  claim @bench.boot == old @bench.boot or request.is_restart()
  claim if request.is_once_only() { @repeats.earlier_reply(datagram) == result }

  if not request.is_once_only() { return protocol.answer(edit @bench, request) }
  if @repeats.earlier_reply(datagram) is some(earlier) { return earlier }

  reply = protocol.answer(edit @bench, request)
  @repeats.remember(datagram, reply, @caught_up_at)
  reply
}

pub fn State.answer_ntp(edit self, now: MonotonicTime, request: ntp_packet.Request) -> List<u8>? {
  @catch_up(now)
  @respond_to_ntp(request)
}

fn State.respond_to_ntp(edit self, request: ntp_packet.Request) -> List<u8>? {
  claim ntp.is_right_reply(result, request, old @bench, @bench)
  claim if result is some(packet) { ntp.is_honest(packet, @bench) }
  claim ntp.only_counts_and_reads(old @bench, @bench)

  ntp.answer(edit @bench, request)
}
