// The one bench that all callers share, kept in step with this machine's steady clock. A change
// runs on a draft, so a panic fails only that request.
import shared_state { SharedState }
import ./bench { Bench }
import ./protocol
import ./units { microsecond }

pub shared port Shared = SharedState<State>

pub type State { bench: Bench, caught_up_at: MonotonicTime }

// The machine's date is read only here, so a later change to it doesn't disturb the simulation.
pub fn new() -> SharedState<State> {
  bench = Bench(Clock.now().micros() * microsecond)
  shared_state.new(State { bench, caught_up_at: Clock.monotonic() })
}

pub fn State.catch_up(edit self, now: MonotonicTime) {
  @bench.advance((now - @caught_up_at).micros() * microsecond)
  @caught_up_at = now
}

pub fn State.answer(edit self, now: MonotonicTime, datagram: [u8]) -> Text? {
  @catch_up(now)
  protocol.answer(edit @bench, datagram)
}
