// Answers an NTP client's poll, from the same clock that `time` reads.
import ./bench { Bench }
import ./ntp_packet { ReferenceId, Reply, Request, dispersion, max_dispersion, spells, timestamp }
import ./units { second }
import ./vote { Source }

const no_warning = 0
const unsynchronized = 3

// Returns none if the client should hear nothing.
pub fn answer(edit bench: Bench, request: Request) -> List<u8>? {
  claim is_right_reply(result, request, old bench, bench)
  claim if result is some(packet) { is_honest(packet, bench) }
  claim only_counts_and_reads(old bench, bench)
  claim bench.comes_after(old bench)
  claim bench.recovers_from(old bench) and bench.holds_over_from(old bench)

  bench.count_ntp_request()
  reply = match bench.ntp_fault {
    :silent => return none
    :rate => refusal("RATE")
    :deny => refusal("DENY")
    :mended => time_reply(edit bench) else refusal("INIT")
  }

  ntp_packet.encode(reply, request)
}

// Returns none while the clock is out of service.
fn time_reply(edit bench: Bench) -> Reply? {
  claim (result is none) == (old bench.appliance.servo is none)
  claim if result is some(reply) { tells_time(reply, old bench, bench) }

  last_fix = try bench.appliance.servo?.last_fix
  receive = try bench.stamp()
  transmit = try bench.stamp()
  source = bench.appliance.selector.selected?.source
  is_over_limit = transmit.error_bound > bench.ntp_limit
  Reply {
    leap: if is_over_limit { unsynchronized } else { no_warning },
    stratum: if is_over_limit { 16 } else if source == :ntp { 2 } else { 1 },
    dispersion: dispersion(transmit.error_bound),
    reference_id: reference_id(source),
    reference: timestamp(last_fix),
    receive: timestamp(receive.time),
    transmit: timestamp(transmit.time),
  }
}

// RFC 5905 calls this a kiss-o'-death.
fn refusal(reference_id: ReferenceId) -> Reply {
  Reply {
    leap: unsynchronized,
    stratum: 0,
    dispersion: max_dispersion,
    reference_id,
    reference: 0,
    receive: 0,
    transmit: 0,
  }
}

table reference_id(source: Source?) -> ReferenceId {
  some(:gps)     => "GPS\0"
  some(:galileo) => "GAL\0"
  some(:ptp)     => "PTP\0"
  some(:irig)    => "IRIG"
  some(:ntp)     => "NTP\0"
  none           => "HOLD"
}

// The rest of this file says what a request has to tell its client, and may do to the bench.

pub spec fn is_right_reply(sent: List<u8>?, request: Request, before: Bench, after: Bench) -> Bool {
  packet = sent else return before.ntp_fault is :silent
  any reply: Reply {
    spells(packet, reply, request) and match before.ntp_fault {
      :silent => false
      :rate => refuses(reply, "RATE")
      :deny => refuses(reply, "DENY")
      :mended if before.appliance.servo is none => refuses(reply, "INIT")
      :mended => tells_time(reply, before, after)
    }
  }
}

// A reply never makes the clock look better than it is.
pub spec fn is_honest(packet: [u8], after: Bench) -> Bool {
  if packet.size != 48 { return false }
  if packet[0] / 64 == 3 { return true }
  servo = after.appliance.servo else return false
  admitted = packet.load_be32(8) * second
  servo.stated_bound <= after.ntp_limit
    and admitted >= servo.stated_bound * 65_536
    and (admitted >= (servo.dial.latest - after.now).abs() * 65_536 or after.time_to_recover() > 0)
}

// It gives no order, and stages no fault.
pub spec fn only_counts_and_reads(before: Bench, after: Bench) -> Bool {
  after.ntp_requests == before.ntp_requests + 1
    and after.is_staged_as(before)
    and after.now == before.now
    and after.boot == before.boot
    and after.appliance.selector == before.appliance.selector
}

spec fn refuses(reply: Reply, id: Str) -> Bool {
  reply.leap == 3
    and reply.stratum == 0
    and reply.dispersion == 0xFFFF_FFFF
    and reply.reference_id == id
    and reply.reference == 0
    and reply.receive == 0
    and reply.transmit == 0
}

// The transmit timestamp is the last that the clock has given, so `timestamps_keep_the_rules`
// covers it. The receive timestamp lies between that and all earlier ones.
spec fn tells_time(reply: Reply, before: Bench, after: Bench) -> Bool {
  earlier = before.appliance.servo else return false
  servo = after.appliance.servo else return false
  transmit = servo.dial.latest
  receive = transmit - 1
  source = after.appliance.selector.selected?.source
  is_ranked = if servo.stated_bound > after.ntp_limit {
    reply.leap == 3 and reply.stratum == 16
  } else {
    reply.leap == 0 and reply.stratum == 1 + Int(source is some(:ntp))
  }

  is_ranked
    and earlier.dial.latest < receive
    and servo.last_fix <= receive
    and reply.dispersion == ntp_packet.dispersion_of(servo.stated_bound)
    and reply.reference_id == reference_id(source)
    and reply.reference == ntp_packet.timestamp_of(servo.last_fix)
    and reply.receive == ntp_packet.timestamp_of(receive)
    and reply.transmit == ntp_packet.timestamp_of(transmit)
}
