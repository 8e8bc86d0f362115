// What the tests send to the NTP port, and how they read a reply, without the server's code.
import codec
import ./units { second }

pub fn ntp_request(first_byte: u8 = 0x23) -> List<u8> {
  concat([[first_byte, 0, 6], List.filled(37, u8(0)), [1, 2, 3, 4, 5, 6, 7, 8]])
}

// Its times are in nanoseconds since 1900, or since NTP's last wrap.
pub data Heard {
  hex: Text,
  leap: Int,
  stratum: Int,
  dispersion: Int,
  id: Text,
  reference: Int,
  receive: Int,
  transmit: Int,
}

pub fn Heard.new(reply: [u8]) -> Heard {
  expect reply.size == 48
  Heard {
    hex: codec.hex(reply),
    leap: reply[0] >> 6,
    stratum: reply[1],
    dispersion: reply.load_be32(8),
    id: reply[12..16].utf8_lossy(),
    reference: time_at(reply, 16),
    receive: time_at(reply, 32),
    transmit: time_at(reply, 40),
  }
}

// Rounding down undoes the server's rounding up.
fn time_at(reply: [u8], at: Int) -> Int {
  Int(reply.load_be32(at)) * second + ((Int(reply.load_be32(at + 4)) * second) >> 32)
}

// What a client should hear for this date.
pub fn ntp_time(date: Int) -> Int {
  (date / second + 2_208_988_800) % 4_294_967_296 * second + date % second
}

// The whole reply that refuses `ntp_request()`.
pub fn refusal_hex(id: Str) -> Text {
  "e40006ec00000000ffffffff{codec.hex(id)}{"00".repeat(8)}0102030405060708{"00".repeat(16)}"
}
