// Remembers the replies to recent changes. A datagram can arrive twice, and a caller sends it again
// if the reply is lost. Carrying it out again would skip twice, or undo a later order.
import net
import shared_state { Queue, Table, Visitor }

const kept_for = 1m
const max_kept = 10_000

pub data Datagram { sender: net.Peer, bytes: List<u8> }

data Arrival { datagram: Datagram, at: MonotonicTime }

pub type Repeats {
  replies: Table<Datagram, Text> = Table(),
  oldest_first: Queue<Arrival> = Queue(),
}

pub fn Repeats.new() -> Repeats { Repeats {} }

pub fn Repeats.visit_tables(edit self, edit visitor: Visitor) {
  @replies.visit(edit visitor)
  @oldest_first.visit(edit visitor)
}

pub fn Repeats.earlier_reply(self, datagram: Datagram) -> Text? { @replies.get(datagram) }

pub fn Repeats.remember(edit self, datagram: Datagram, reply: Str, now: MonotonicTime) {
  require not @replies.has(datagram)

  if @oldest_first.size() >= max_kept { @forget_oldest() }
  @replies.put(datagram, reply)
  @oldest_first.push_back(Arrival { datagram, at: now })
}

pub fn Repeats.expire(edit self, now: MonotonicTime) {
  while @oldest_first.first() is some(oldest) and now - oldest.at > kept_for { @forget_oldest() }
}

fn Repeats.forget_oldest(edit self) {
  if @oldest_first.pop_front() is some(oldest) { @replies.remove(oldest.datagram) }
}
