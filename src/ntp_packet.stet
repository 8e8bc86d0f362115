// Reads and writes NTP's packets, as RFC 5905 lays them out.
import ./units { second }

const packet_size = 48
const client_mode = 3
const server_mode = 4
const precision: u8 = 0xEC  // -20, in two's complement

const seconds_from_1900_to_1970 = 2_208_988_800
pub const max_dispersion: u32 = 0xFFFF_FFFF

pub type Version = Int where 3 <= it <= 4
pub type Leap = Int where 0 <= it <= 3
pub type ReferenceId = Text where it.size == 4

// The parts of a client's packet that its reply repeats. The rest is ignored.
pub data Request { version: Version, poll: u8, transmit: u64 }

// The parts of a reply that the clock chooses.
pub data Reply {
  leap: Leap,
  stratum: u8,
  dispersion: u32,
  reference_id: ReferenceId,
  reference: u64,
  receive: u64,
  transmit: u64,
}

// Returns none for a datagram that isn't a request. No reply from either port is one, so two
// servers can't be set answering each other forever.
pub fn parse(datagram: [u8]) -> Request? {
  claim (result is not none) == (datagram.size >= 48 and (datagram[0] & 0x3F) is 0x1B | 0x23)
  claim if result is some(request) {
    request.version == ((datagram[0] >> 3) & 7)
      and request.poll == datagram[2]
      and datagram.be64(40) == request.transmit
  }

  if datagram.size < packet_size or datagram[0] % 8 != client_mode { return none }
  version = try Version.of(datagram[0] / 8 % 8)
  Request { version, poll: datagram[2], transmit: datagram.load_be64(40) }
}

pub fn encode(reply: Reply, request: Request) -> List<u8> {
  claim spells(result, reply, request)

  flags = u8(64 * reply.leap + 8 * request.version + server_mode)
  var packet: List<u8> = [flags, reply.stratum, request.poll, precision]
  packet.put_be32(0)  // the root delay
  packet.put_be32(reply.dispersion)
  packet.extend(reply.reference_id)
  packet.put_be64(reply.reference)
  packet.put_be64(request.transmit)
  packet.put_be64(reply.receive)
  packet.put_be64(reply.transmit)
  packet
}

// A unit of the fraction is less than a nanosecond, so no two dates of one era share a timestamp.
pub fn timestamp(date: Int) -> u64 {
  claim result == timestamp_of(date)

  seconds = (date.floor_div(second) + seconds_from_1900_to_1970).floor_mod(1 << 32)
  fraction = (date.floor_mod(second) * (1 << 32)).ceil_div(second)
  u64(seconds) * (1 << 32) + u64(fraction)
}

// In units of 1/65,536 s. It's rounded up, so that it never understates a bound that fits.
pub fn dispersion(error_bound: Int) -> u32 {
  require error_bound >= 0
  claim result == dispersion_of(error_bound)

  units = error_bound.mul_div(65_536, second, :ceiling) else never
  u32.of(units) else max_dispersion
}

// The rest of this file says what a client finds in a packet, without using the code above.

pub spec fn spells(packet: [u8], reply: Reply, request: Request) -> Bool {
  packet.size == 48
    and packet[0] / 64 == reply.leap
    and packet[0] / 8 % 8 == request.version
    and packet[0] % 8 == 4
    and packet[1] == reply.stratum
    and packet[2] == request.poll
    and packet[3] == 256 - 20
    and packet.load_be32(4) == 0
    and packet.load_be32(8) == reply.dispersion
    and packet[12..16] == reply.reference_id.bytes
    and packet.load_be64(16) == reply.reference
    and packet.load_be64(24) == request.transmit
    and packet.load_be64(32) == reply.receive
    and packet.load_be64(40) == reply.transmit
}

pub spec fn timestamp_of(date: Int) -> Int {
  ((date + 2_208_988_800 * second) * (1 << 32)).ceil_div(second).floor_mod(1 << 64)
}

pub spec fn dispersion_of(error_bound: Int) -> Int {
  min((error_bound * 65_536).ceil_div(second), (1 << 32) - 1)
}

// A client allows for the wrap by taking the difference as signed, which works for 68 years.
pub proof fn later_dates_have_later_timestamps(first: Int, later: Int) {
  require 0 < later - first < (1 << 31) * second
  claim 0 < (timestamp_of(later) - timestamp_of(first)).floor_mod(1 << 64) < 1 << 63
}

pub proof fn wider_bounds_have_no_less_dispersion(first: Int, later: Int) {
  require first <= later
  claim dispersion_of(first) <= dispersion_of(later)
}
