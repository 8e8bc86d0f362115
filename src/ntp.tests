import ./bench { NtpFault, NtpLimit }
import ./bench_helpers { new_bench, read_clock, stage_all }
import ./ntp_client { Heard, ntp_request, ntp_time, refusal_hex }
import ./steps { Amount, Pause, Step, take_step }
import ./units { microsecond, millisecond, second }
import ./vote_model { has_reference }

fn poll(edit bench: Bench) -> Heard {
  request = ntp_packet.parse(ntp_request()) else panic("it's a request")
  Heard(answer(edit bench, request) else panic("no silence was staged"))
}

test "a reply names the selected source, and is a stratum below ntp" {
  (source, id, stratum) = each(
    (Source.gps, "GPS\0", 1),
    (Source.galileo, "GAL\0", 1),
    (Source.ptp, "PTP\0", 1),
    (Source.irig, "IRIG", 1),
    (Source.ntp, "NTP\0", 2),
  )

  var bench = new_bench()
  expect bench.follow(source) is none
  heard = poll(edit bench)
  expect heard.leap == 0 and heard.id == id and heard.stratum == stratum
}

test "the reference timestamp is the clock's time at its last tick with a majority" {
  var bench = new_bench()
  first = poll(edit bench)
  expect first.reference == first.receive

  bench.advance(10_500 * millisecond)
  following = poll(edit bench)
  expect following.reference == bench.appliance.servo.map(servo => ntp_time(servo.dial.start))

  // A majority that comes and goes between two ticks doesn't count.
  stage_all(edit bench, :remove)
  bench.advance(5 * second)
  bench.stage(:gps, :reconnect)
  expect poll(edit bench).reference == following.reference

  // Nor does a tie.
  bench.stage(:gps, :skew(millisecond))
  bench.stage(:ptp, :reconnect)
  bench.advance(5 * second)
  tied = poll(edit bench)
  expect tied.id == "HOLD" and tied.stratum == 1 and tied.reference == following.reference
}

test "after a restart, a poll is refused until the clock is set, though it has a source" {
  var bench = new_bench()
  bench.restart()
  expect poll(edit bench).hex == refusal_hex("INIT")

  bench.advance(second)
  expect poll(edit bench).leap == 0
}

test "the limit is compared with the transmit timestamp's bound, to the nanosecond" {
  var bench = new_bench()
  expect bench.follow(each(Source.gps, Source.ntp)) is none
  var twin = copy bench, strict = copy bench
  receive = read_clock(edit twin)
  transmit = read_clock(edit twin)
  expect transmit.error_bound == receive.error_bound + 1

  bench.set_ntp_limit(NtpLimit(transmit.error_bound))
  strict.set_ntp_limit(NtpLimit(receive.error_bound))
  within_limit = poll(edit bench)
  expect within_limit.leap == 0
  expect poll(edit strict).hex == "e410" + within_limit.hex[4..]
}

// The steering takes its drift from the majority as each minute ends, and from gps a second later.
// The bound allows for the same range either way, but only the first is in the middle of it.
test "an hour of holdover makes a dispersion of 5, or 6 if it begins a second later" {
  (seconds, bound, units) = each((600, 65, 5), (601, 83, 6))
  var bench = new_bench()
  bench.advance(600 * second)

  // test/ntp.py makes these changes before its holdover, and relies on this test for the exact
  // figures. They don't move the clock, but each skew makes it poll, which draws on the bench's
  // noise. Without those two polls, the bound would happen to be 65 µs both times.
  bench.stage(:gps, :skew(3 * millisecond))
  expect bench.follow(:ntp) is none
  bench.stage(:gps, :skew(0))
  bench.cancel_order()

  bench.advance(seconds * second)
  stage_all(edit bench, :remove)
  bench.advance(3_600 * second)
  expect poll(edit bench).dispersion == units
  expect read_clock(edit bench).error_bound / microsecond == bound
}

// Checks an NTP reply against the two timestamps that a twin of the bench gives.
fn check_ntp_poll(edit bench: Bench, fault: NtpFault, limit: Int) {
  var twin = copy bench
  request = ntp_packet.parse(ntp_request()) else panic("it's a request")
  reply = answer(edit bench, request)
  expect (reply is none) == (fault is :silent)

  heard = Heard(reply else return)
  if fault is not :mended or twin.appliance.mode() is :out_of_service {
    expect heard.hex
      == refusal_hex(if fault is :mended { "INIT" } else { fault.name.upper_ascii() })
    return
  }

  receive = read_clock(edit twin)
  transmit = read_clock(edit twin)
  expect heard.receive == ntp_time(receive.time) and heard.transmit == ntp_time(transmit.time)
  expect heard.leap == if transmit.error_bound > limit { 3 } else { 0 }
  expect (heard.stratum == 16) == (heard.leap == 3)
  expect (heard.id == "HOLD") == not has_reference(bench)
  if transmit.error_bound >= 65_536 * second {
    expect heard.dispersion == 0xFFFF_FFFF
  } else {
    expect 0 <= heard.dispersion * second - transmit.error_bound * 65_536 < second
  }

  expect bench.stamp() == twin.stamp()
}

test "an NTP client sees the clock that `time` reads, whatever a test does" (
  steps: List<(Step, Pause, NtpFault, Amount)>,
) {
  var bench = new_bench()
  for (step, pause, drawn_fault, amount) in steps {
    limit = NtpLimit(amount.ns.clamp(1, 16 * second))
    bench.set_ntp_limit(limit)
    bench.stage_ntp_fault(drawn_fault)
    take_step(edit bench, step)
    check_ntp_poll(edit bench, drawn_fault, limit)

    bench.stage_ntp_fault(:mended)
    bench.advance(pause.ns)
    check_ntp_poll(edit bench, :mended, limit)
  }
}
