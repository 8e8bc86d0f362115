// Runs the real main on a simulated network and clock, and calls it as its users do.
import json
import server/scenarios { udp_connect_to, write_bytes }
import ../main
import ../ntp_client { Heard, ntp_request }

pub const all_sources: [Str; 5] = ["gps", "galileo", "ptp", "irig", "ntp"]

// Starting the server

const json_port = 8090
const ntp_port = 8123

pub const json_port_only: List<Text> = ["--port", "{json_port}"]
pub const both_ports: List<Text> = ["--port", "{json_port}", "--ntp-port", "{ntp_port}"]

pub fn with_flags(flags: [Text], scene: fn()) { scenarios.run(main.main, settings: flags, scene) }

pub fn with_server(scene: fn()) { with_flags(json_port_only, scene) }

pub fn with_ntp_server(scene: fn()) { with_flags(both_ports, scene) }

// Sending any datagram

// Returns the reply, or an empty text if none comes.
pub fn send(request: Str, caller: Str = "caller") -> Text {
  udp_connect_to(caller, json_port)
  write_bytes(caller, request, 100ms).bytes().utf8_lossy()
}

pub fn ask(request: Str, caller: Str = "caller") -> json.Doc { json.parse(send(request, caller)) }

// Returns the reply, or no bytes if none comes.
pub fn send_ntp(datagram: [u8], client: Str = "client") -> List<u8> {
  udp_connect_to(client, ntp_port)
  write_bytes(client, datagram, 100ms).bytes()
}

// Reading the clock

pub fn poll_time(caller: Str = "caller") -> json.Doc { ask(`{"op":"time"}`, caller) }

pub fn poll_ntp(client: Str = "client") -> Heard { Heard(send_ntp(ntp_request(), client)) }

pub fn timestamp(caller: Str = "caller") -> Int {
  Int(poll_time(caller).at("time_ns").decode<json.QuotedInt>())
}

pub fn source() -> Text? { poll_time().at("source").opt_text() }

pub fn status() -> json.Doc { ask(`{"op":"status"}`) }

pub fn verdicts() -> List<Text> {
  status().at("references").items().map(reference => reference.at("verdict").text())
}

// Making changes, each of which has to be accepted

pub fn follow(source: Str) { change(op("follow").text("source", source)) }

pub fn cancel_order() { change(op("auto")) }

pub fn set_dwell(seconds: Int) { change(op("dwell").int("seconds", seconds)) }

pub fn restart() { change(op("restart")) }

pub fn skew(source: Str, ns: Int) { change(op("skew").text("source", source).int("ns", ns)) }

pub fn delay(source: Str, ns: Int) { change(op("delay").text("source", source).int("ns", ns)) }

pub fn remove(sources: [Str]) {
  for source in sources { change(op("remove").text("source", source)) }
}

pub fn reconnect(sources: [Str]) {
  for source in sources { change(op("reconnect").text("source", source)) }
}

pub fn set_room(celsius: Int) { change(op("temperature").int("celsius", celsius)) }

pub fn skip_ahead(seconds: Int) { change(op("skip").int("seconds", seconds)) }

pub fn set_ntp_limit(ns: Int) { change(op("ntp_limit").int("ns", ns)) }

pub fn stage_ntp_fault(fault: Str) { change(op("ntp_fault").text("fault", fault)) }

fn op(name: Str) -> json.Writer { json.object().text("op", name) }

fn change(take request: json.Writer) {
  expect send(request.finish()) == "\{\"id\":null,\"ok\":true}\n"
}
