// What an NTP client sees, and the faults and the limit that a test can set for it.
import tasks
import server/scenarios
import ../ntp_client { Heard, ntp_request, ntp_time, refusal_hex }
import ../units { millisecond, second }
import ./helpers {
  all_sources, ask, follow, poll_ntp, poll_time, reconnect, remove, restart, send, send_ntp,
  set_ntp_limit, skew, skip_ahead, stage_ntp_fault, status, timestamp, verdicts, with_ntp_server,
  with_server,
}

with scenarios

test "an NTP client is told the time, in its own version" {
  with_ntp_server(() => {
    skip_ahead(600)
    heard = poll_ntp()
    expect heard.hex.starts_with("240106ec000000000000000147505300")
    expect heard.hex[48..64] == "0102030405060708"
    expect heard.reference <= heard.receive < heard.transmit

    expect send_ntp(ntp_request(0x1B))[0] == 0x1C
    for extra in [20, 976] {
      expect Heard(send_ntp(ntp_request(0xE3) + List.filled(extra, u8(7)))).hex.starts_with("24")
    }
  })
}

test "a datagram that isn't an NTP request gets no reply there, and changes nothing" {
  with_ntp_server(() => {
    for _ in 0..3 { _ = poll_ntp() }
    expect send_ntp(ntp_request()[..47]) == []
    expect send_ntp(ntp_request() + List.filled(977, u8(0))) == []
    for first_byte in [u8(0x24), 0x26, 0x13] { expect send_ntp(ntp_request(first_byte)) == [] }
    expect send_ntp(`{"op":"restart"}`.pad_end(48)) == []
    expect send_ntp(send(`{"op":"time"}`)) == []

    after = status()
    expect after.at("boot").int() == 1 and after.at("ntp_requests").int() == 3
    expect after.at("ntp_fault").text() == "none" and after.at("ntp_limit_ns").int() == second
  })
}

test "both ports show one clock" {
  with_ntp_server(() => {
    var latest = 0
    for _ in 0..20 {
      told = ntp_time(timestamp())
      heard = poll_ntp()
      expect latest < told < heard.receive < heard.transmit
      latest = heard.transmit
    }
  })
}

test "callers who ask at once on both ports each get different timestamps" {
  with_ntp_server(() => {
    stamps = simulate(only: [], () => tasks.map_index(4, i => {
      if i % 2 == 0 { return List.filled(1, ntp_time(timestamp("caller-{i}"))) }
      heard = poll_ntp("client-{i}")
      [heard.receive, heard.transmit]
    }))

    expect Set.of(stamps.flat_map(each => each)).size == 6
  })
}

test "an NTP client sees a change of source" {
  with_ntp_server(() => {
    skew("gps", 3 * millisecond)
    chosen = poll_ntp()
    expect chosen.stratum == 1 and chosen.id == "GAL\0"

    follow("ntp")
    ordered = poll_ntp()
    expect ordered.stratum == 2 and ordered.id == "NTP\0"
  })
}

test "an NTP client sees an hour of holdover" {
  with_ntp_server(() => {
    skip_ahead(600)
    remove(all_sources)
    skip_ahead(3_600)
    heard = poll_ntp()
    expect heard.hex.starts_with("2401") and heard.id == "HOLD" and heard.dispersion == 5
    expect 3_600 * second < heard.transmit - heard.reference < 3_602 * second
  })
}

test "an NTP client sees the references leap past 2036, and then the clock" {
  with_ntp_server(() => {
    for source in all_sources { skew(source, 400_000_000 * second) }
    skip_ahead(2)
    expect poll_ntp().hex.starts_with("e41006ec00000000ffffffff")

    restart()
    skip_ahead(120)
    expected = timestamp() + (2_208_988_800 - 4_294_967_296) * second
    heard = poll_ntp()
    expect heard.hex.starts_with("2401") and 0 < heard.transmit - expected < second / 2
  })
}

test "an NTP client is refused while the clock is out of service" {
  with_ntp_server(() => {
    remove(all_sources)
    restart()
    expect poll_ntp().hex == refusal_hex("INIT")

    // A staged fault comes first.
    stage_ntp_fault("deny")
    expect poll_ntp().hex == refusal_hex("DENY")
  })
}

test "over the limit, an NTP client is warned, and still told the time" {
  with_ntp_server(() => {
    skip_ahead(600)
    remove(all_sources)
    skip_ahead(3_600)
    set_ntp_limit(50_000)
    before = ntp_time(timestamp())
    heard = poll_ntp()
    expect heard.hex.starts_with("e410") and heard.id == "HOLD" and heard.dispersion == 5
    expect before < heard.receive < heard.transmit < ntp_time(timestamp())

    reconnect(all_sources)
    skip_ahead(120)
    expect poll_ntp().hex.starts_with("2401")
  })
}

test "the limit starts at a second, outlasts a restart and a late copy, and needs no NTP port" {
  with_server(() => {
    expect status().at("ntp_limit_ns").int() == second
    least = `{"op":"ntp_limit","ns":1,"id":1}`
    expect ask(least).at("ok").bool() and status().at("ntp_limit_ns").int() == 1

    set_ntp_limit(16 * second)
    restart()
    expect ask(least).at("ok").bool() and status().at("ntp_limit_ns").int() == 16 * second
  })
}

test "a test can refuse NTP clients or ignore them, and counts their requests all the same" {
  with_ntp_server(() => {
    stage_ntp_fault("rate")
    expect poll_ntp().hex == refusal_hex("RATE") and status().at("ntp_requests").int() == 1

    stage_ntp_fault("silent")
    expect send_ntp(ntp_request()) == [] and status().at("ntp_requests").int() == 2
    expect poll_time().at("ok").bool() and verdicts()[4] == "confirmed"

    stage_ntp_fault("none")
    expect poll_ntp().hex.starts_with("2401")

    restart()
    expect status().at("ntp_requests").int() == 3
  })
}

test "an NTP fault outlasts a restart and a late copy, and needs no NTP port" {
  with_server(() => {
    first = `{"op":"ntp_fault","fault":"silent","id":1}`
    expect ask(first).at("ok").bool() and status().at("ntp_fault").text() == "silent"

    stage_ntp_fault("deny")
    restart()
    expect ask(first).at("ok").bool() and status().at("ntp_fault").text() == "deny"
  })
}
