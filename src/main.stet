// master-clock --port PORT
//
// A UDP server that plays a precision clock. README.md describes its protocol.
//
// It listens only on this machine, since callers don't sign in. On an open network, a forged sender
// could also use its replies to flood someone else.

import cli
import io
import net { LocalPort }
import serving
import shared_state
import tasks
import ./bench
import ./protocol
import ./repeats { Datagram }
import ./state { Shared }

const host: Host = "127.0.0.1"
const max_request_size = 1024

data Options is cli.Cli {
  port: net.Port,  // where to listen, on this machine, or 0 for any free port
}

// A caller gets only the reply that was just made for its own datagram.
claim before Udp.reply(_, to, bytes) inside handle_datagram {
  any state.State.respond(_, request, datagram) returned reply {
    protocol.parse(datagram.bytes) == request and to == datagram.sender and bytes == "{reply}\n"
  }
}

claim never uses Udp.send

// Nothing else can start the clock afresh, and so set it back without a new boot number.
claim before state.new() { state.new never called }
claim never uses bench.Bench.new except [state.new]
claim never uses bench.Bench.restart except [state.State.respond]

fn main() -> u8 {
  Options { port } = cli.read<Options>("master-clock") catch e { return cli.report(e) }
  _serving = serving.begin()
  socket = net.listen_udp(host, port) catch e { return io.report(1, "master-clock: {e}") }
  bound_port = LocalPort.of_socket(socket) else panic("an open UDP socket has a port")
  with Shared = state.new() {
    Console.line("listening on 127.0.0.1:{bound_port}")
    was_told_to_stop = tasks.cancel_when(() => serve(socket), tick_until_told_to_stop)
    if was_told_to_stop { 0 } else { io.report(1, "master-clock: the socket failed") }
  }
}

// Each request brings the bench up to date. This keeps that quick after a long silence.
fn tick_until_told_to_stop() {
  while tasks.limit_waits(10s, () => Signal.wait_for_term()) is :timed_out {
    if tasks.is_canceled() { return }
    shared_state.change(Shared, (state, _) => state.catch_up(Clock.monotonic()))
  }
}

// Returns true if it was canceled, and false if the socket failed. There's only one worker, so that
// timestamps are sent in the order in which they were made.
fn serve(socket: net.Socket) -> Bool {
  tasks.workers<Datagram>(
    max_tasks: 1,
    limits: tasks.request_limits,
    () => next_datagram(socket),
    datagram => handle_datagram(socket, datagram),
  )
  tasks.is_canceled()
}

fn next_datagram(socket: net.Socket) -> tasks.Next<Datagram> {
  var bytes = List<u8>()

  // A longer datagram is dropped.
  match Udp.receive(socket, edit bytes, max_request_size) {
    :ok(_, sender) => :ok(Datagram { sender, bytes })
    :refused | :timed_out => :not_yet
    :closed | :canceled | :malformed => :done
  }
}

fn handle_datagram(socket: net.Socket, datagram: Datagram) {
  reply =
    shared_state.change(Shared, (state, _) => state.answer(Clock.monotonic(), datagram)) else return

  // If the reply is lost, the caller asks again.
  _ = Udp.reply(socket, datagram.sender, "{reply}\n")
}
