// Answers an NTP client's poll, from the same clock that `time` reads.
import ./bench { Bench }
import ./ntp_packet { ReferenceId, Reply, Request, dispersion, max_dispersion, timestamp }
import ./vote { Source }

const no_warning = 0
const unsynchronized = 3

// Returns none if the client should hear nothing.
pub fn answer(edit bench: Bench, request: Request) -> List<u8>? {
  bench.count_ntp_request()
  reply = match bench.ntp_fault {
    :silent => return none
    :rate => refusal("RATE")
    :deny => refusal("DENY")
    :mended => time_reply(edit bench) else refusal("INIT")
  }

  ntp_packet.encode(reply, request)
}

// Returns none while the clock is out of service.
fn time_reply(edit bench: Bench) -> Reply? {
  last_fix = try bench.appliance.servo?.last_fix
  receive = try bench.stamp()
  transmit = try bench.stamp()
  source = bench.appliance.selector.selected?.source
  is_over_limit = transmit.error_bound > bench.ntp_limit
  Reply {
    leap: if is_over_limit { unsynchronized } else { no_warning },
    stratum: if is_over_limit { 16 } else if source == :ntp { 2 } else { 1 },
    dispersion: dispersion(transmit.error_bound),
    reference_id: reference_id(source),
    reference: timestamp(last_fix),
    receive: timestamp(receive.time),
    transmit: timestamp(transmit.time),
  }
}

// RFC 5905 calls this a kiss-o'-death.
fn refusal(reference_id: ReferenceId) -> Reply {
  Reply {
    leap: unsynchronized,
    stratum: 0,
    dispersion: max_dispersion,
    reference_id,
    reference: 0,
    receive: 0,
    transmit: 0,
  }
}

table reference_id(source: Source?) -> ReferenceId {
  some(:gps)     => "GPS\0"
  some(:galileo) => "GAL\0"
  some(:ptp)     => "PTP\0"
  some(:irig)    => "IRIG"
  some(:ntp)     => "NTP\0"
  none           => "HOLD"
}
