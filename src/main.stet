// master-clock --port PORT [--ntp-port PORT]
//
// A UDP server that plays a precision clock. README.md describes its protocol.
//
// It listens only on this machine, since callers don't sign in. On an open network, a forged sender
// could also use its replies to flood someone else.

import cli
import io
import net { LocalPort }
import semaphore
import serving
import shared_state
import tasks
import ./bench
import ./ntp_packet
import ./repeats { Datagram }
import ./requests
import ./state { Shared }

const host: Host = "127.0.0.1"
const max_request_size = 1024

data Options is cli.Cli {
  port: net.Port,       // where to listen, on this machine, or 0 for any free port
  ntp_port: net.Port?,  // where to answer NTP clients too, or 0 for any free port
}

// The two ports take turns to make a reply and send it, so that neither overtakes the other while
// its send is waiting.
shared port Turn = semaphore.Semaphore

// By the claims of these two, a caller gets only the reply that was just made for its own datagram.
claim never uses Udp.reply except [handle_datagram, handle_ntp_datagram]
claim never uses Udp.send

// Nothing else can start the clock afresh, and so set it back without a new boot number.
claim before state.new() { state.new never called }
claim never uses bench.Bench.new except [state.new]
claim never uses bench.Bench.restart except [state.State.respond]

fn main() -> u8 {
  Options { port, ntp_port } = cli.read<Options>("master-clock") catch e { return cli.report(e) }
  _serving = serving.begin()
  socket = net.listen_udp(host, port) catch e { return io.report(1, "master-clock: {e}") }
  var ntp_socket: net.Socket? = none
  if ntp_port is some(wanted) {
    ntp_socket = net.listen_udp(host, wanted) catch e { return io.report(1, "master-clock: {e}") }
  }

  with Shared = state.new() {
    Console.line("listening on 127.0.0.1:{port_of(socket)}")
    if ntp_socket is some(open) { Console.line("ntp listening on 127.0.0.1:{port_of(open)}") }
    was_told_to_stop = tasks.cancel_when(() => serve(socket, ntp_socket), tick_until_told_to_stop)
    if was_told_to_stop { 0 } else { io.report(1, "master-clock: the socket failed") }
  }
}

fn port_of(socket: net.Socket) -> Int {
  LocalPort.of_socket(socket) else panic("an open UDP socket has a port")
}

// Each request brings the bench up to date. This keeps that quick after a long silence.
fn tick_until_told_to_stop() {
  while tasks.limit_waits(10s, () => Signal.wait_for_term()) is :timed_out {
    if tasks.is_canceled() { return }
    shared_state.change(Shared, (state, _) => state.catch_up(Clock.monotonic()))
  }
}

// Returns true if it was canceled, and false if a socket failed.
fn serve(socket: net.Socket, ntp_socket: net.Socket?) -> Bool {
  if ntp_socket is some(open) {
    serve_both_ports(socket, open)
  } else {
    serve_port(socket, datagram => handle_datagram(socket, datagram))
  }

  tasks.is_canceled()
}

fn serve_both_ports(socket: net.Socket, ntp_socket: net.Socket) {
  with Turn = semaphore.Semaphore.new(1) {
    tasks.cancel_when(
      () => serve_in_turn(socket, handle_datagram),
      () => serve_in_turn(ntp_socket, handle_ntp_datagram),
    )
  }
}

fn serve_in_turn(socket: net.Socket, handle: concurrent fn(net.Socket, Datagram)) {
  serve_port(socket, datagram => {
    // The wait for a turn fails only when the server is stopping.
    semaphore.with_permit(Turn, () => handle(socket, datagram)) catch _ {}
  })
}

// There's only one worker, so that timestamps are sent in the order in which they were made.
fn serve_port(socket: net.Socket, handle: concurrent fn(Datagram)) {
  tasks.workers<Datagram>(
    max_tasks: 1,
    limits: tasks.request_limits,
    () => next_datagram(socket),
    datagram => handle(datagram),
  )
}

fn next_datagram(socket: net.Socket) -> tasks.Next<Datagram> {
  var bytes = List<u8>()

  // A longer datagram is dropped.
  match Udp.receive(socket, edit bytes, max_request_size) {
    :ok(_, sender) => :ok(Datagram { sender, bytes })
    :refused | :timed_out => :not_yet
    :closed | :canceled | :malformed => :done
  }
}

fn handle_datagram(socket: net.Socket, datagram: Datagram) {
  claim before Udp.reply(_, to, bytes) {
    any state.State.respond(_, request, answered) returned reply {
      requests.parse(answered.bytes) == request and to == answered.sender and bytes == "{reply}\n"
    }
  }

  reply =
    shared_state.change(Shared, (state, _) => state.answer(Clock.monotonic(), datagram)) else return

  // If the reply is lost, the caller asks again.
  _ = Udp.reply(socket, datagram.sender, "{reply}\n")
}

fn handle_ntp_datagram(socket: net.Socket, datagram: Datagram) {
  claim before Udp.reply(_, to, bytes) {
    any state.State.respond_to_ntp(_, answered) returned made {
      ntp_packet.parse(datagram.bytes) == answered
        and to == datagram.sender
        and made is some(packet)
        and bytes == packet
    }
  }

  claim never uses state.State.respond

  request = ntp_packet.parse(datagram.bytes) else return
  reply = shared_state.change(Shared, (state, _) => state.answer_ntp(Clock.monotonic(), request))
    else return
  _ = Udp.reply(socket, datagram.sender, reply)
}
