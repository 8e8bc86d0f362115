// These tests run the real main on a simulated network and clock.
import tasks
import server/scenarios { checkpoint, move_clock, send_sigterm, wait }
import ./scenarios/helpers {
  all_sources, ask, both_ports, cancel_order, delay, follow, json_port_only, poll_time, reconnect,
  remove, restart, send, set_ntp_limit, set_room, skew, skip_ahead, source, status, timestamp,
  verdicts, with_flags, with_server,
}
import ./units { millisecond, second }

with scenarios

test "the clock tells the time, and a reply has its request's id" {
  with_server(() => {
    reply = ask(`{"op":"time","id":7}`)
    expect reply.at("id").int() == 7 and reply.at("ok").bool()
    expect reply.at("time").text().starts_with("2027-03-01T09:00:")

    before = timestamp()
    wait(90s)
    expect 90 * second - millisecond < timestamp() - before < 91 * second
  })
}

test "a change to the machine's date doesn't move the clock" {
  with_server(() => {
    before = timestamp()
    move_clock(-1h)
    expect 0 < timestamp() - before < second
  })
}

test "callers who ask at once each get a different timestamp" {
  with_server(() => {
    stamps = simulate(only: [], () => tasks.map_index(4, i => timestamp("caller-{i}")))
    expect Set.of(stamps).size == 4
  })
}

test "a skewed reference is discarded until it's mended" {
  with_server(() => {
    expect source() == "gps"
    skew("gps", each(5_000, -millisecond, 1_000_000_000 * second, -1_000_000_000 * second))
    expect source() == "galileo"
    expect verdicts() == ["contradicted", "confirmed", "confirmed", "confirmed", "confirmed"]

    skew("gps", 0)
    expect source() == "gps"
  })
}

test "a delayed reference is less exact, and one that's a second late is silent" {
  with_server(() => {
    delay("gps", 2 * millisecond)
    expect source() == "galileo"
    expect status().at("references").item(0).json()
      == `{"source":"gps","verdict":"confirmed","error_ns":1000100,`
        + `"skew_ns":0,"delay_ns":2000000,"removed":false}`

    delay("gps", second)
    expect verdicts()[0] == "silent"
  })
}

test "removed references don't vote, and an even split leaves no source" {
  with_server(() => {
    remove(["gps", "galileo", "ntp"])
    expect source() == "ptp"

    skew("ptp", millisecond)
    expect source() is none
    expect verdicts() == ["silent", "silent", "unconfirmed", "unconfirmed", "silent"]

    reconnect(["ntp"])
    expect source() == "irig"
  })
}

test "a caller can order a change of source, and take the order back" {
  with_server(() => {
    follow("ptp")
    expect source() == "ptp"
    wait(5s)
    expect source() == "ptp" and status().at("ordered").text() == "ptp"

    cancel_order()
    expect source() == "gps" and not status().at("ordered").has_value()
  })
}

test "an order for a contradicted source is refused, with the disagreement shown" {
  with_server(() => {
    follow("irig")
    skew("ptp", -3 * millisecond)
    reply = ask(`{"op":"follow","source":"ptp"}`)
    expect not reply.at("ok").bool() and reply.at("error").text() == "contradicted"

    rows = reply.at("disagreement").items().list()
    expect rows.map(row => row.at("with").text()) == ["gps", "galileo", "irig", "ntp"]
    expect rows.map(row => row.at("tolerance_ns").int()) == [500, 550, 1_400, 50_400]
    for row in rows {
      expect (row.at("offset_ns").int() + 3 * millisecond).abs() <= row.at("tolerance_ns").int()
    }

    expect source() == "irig" and status().at("ordered").text() == "irig"
  })
}

test "an order can't break a tie, or name a silent source" {
  with_server(() => {
    remove(["galileo", "irig", "ntp"])
    skew("gps", millisecond)
    tie = ask(`{"op":"follow","source":"ptp"}`)
    expect tie.at("error").text() == "unconfirmed"
    expect tie.at("disagreement").items().map(row => row.at("with").text()) == ["gps"]
    expect ask(`{"op":"follow","source":"ntp"}`).at("error").text() == "silent"
    expect source() is none
  })
}

test "an order that races with a skew never leaves the skewed source selected" {
  with_server(() => {
    requests = [`{"op":"follow","source":"ptp"}`, `{"op":"skew","source":"ptp","ns":3000000}`]
    _ = simulate(only: [], () => tasks.map_index(2, i => send(requests[i], "caller-{i}")))
    expect source() == "gps"
  })
}

test "a caller sees the clock go into holdover, and its error bound grow" {
  with_server(() => {
    before = poll_time()
    expect before.at("mode").text() == "following"

    remove(all_sources)
    wait(20s)
    after = poll_time()
    expect after.at("mode").text() == "holdover" and not after.at("source").has_value()
    expect after.at("error_bound_ns").int() > before.at("error_bound_ns").int()
    expect 0 < status().at("true_error_ns").int() <= after.at("error_bound_ns").int()
  })
}

test "in a tie, a caller sees holdover and a bound that keeps growing" {
  with_server(() => {
    wait(120s)
    remove(["ntp"])
    for source in ["gps", "ptp"] { skew(source, millisecond) }

    var bound = 0
    for _ in 0..5 {
      wait(2s)
      reply = poll_time()
      expect reply.at("mode").text() == "holdover" and reply.at("error_bound_ns").int() > bound
      bound = reply.at("error_bound_ns").int()
    }
  })
}

test "after a restart, the clock is out of service until it has a reference to set itself by" {
  with_server(() => {
    before = timestamp()
    follow("irig")
    remove(all_sources)
    restart()
    wait(5s)
    expect poll_time().at("error").text() == "out_of_service"
    expect status().at("mode").text() == "out_of_service" and not status().at("ordered").has_value()

    skew("ptp", -3_600 * second)
    reconnect(["ptp"])
    wait(1s)
    expect 3_590 * second < before - timestamp() < 3_594 * second
    expect poll_time().at("boot").int() == 2
  })
}

test "a bad request is told what's wrong" {
  with_server(() => {
    request = each(
      `{"op":"dance"}`,
      `{"op":3}`,
      `{"op":"time","id":"x"}`,
      `{"op":"remove","source":"sundial"}`,
      `{"op":"skew","source":"gps","ms":5}`,
      `{"op":"skew","source":"gps","ns":1000000000000000001}`,
      `{"op":"delay","source":"gps","ns":-1}`,
      `{"op":"temperature"}`,
      `{"op":"temperature","celsius":71}`,
      `{"op":"skip","seconds":-1}`,
      `{"op":"skip","seconds":86401}`,
      `{"op":"dwell"}`,
      `{"op":"dwell","seconds":null}`,
      `{"op":"dwell","seconds":"60"}`,
      `{"op":"ntp_fault"}`,
      `{"op":"ntp_fault","fault":"slow"}`,
      `{"op":"ntp_fault","fault":"mended"}`,
      `{"op":"ntp_limit"}`,
      `{"op":"ntp_limit","ns":0}`,
      `{"op":"ntp_limit","ns":16000000001}`,
    )
    expect send(request).starts_with(`{"id":null,"ok":false,"error":"bad_request","detail":`)
  })
}

test "a datagram that isn't a request gets no reply" {
  with_server(() => {
    for noise in ["time", "[]", `{"op":`, send(`{"op":"time"}`), send(`{"op":"dance"}`)] {
      expect send(noise) == ""
    }

    expect send(`{"op":"time"}`.pad_end(max_request_size + 1)) == ""
    expect ask(`{"op":"time"}`.pad_end(max_request_size)).at("ok").bool()
  })
}

test "the server stops promptly when it's told to, with one port open or both" {
  with_flags(each(json_port_only, both_ports), () => {
    since = checkpoint()
    send_sigterm()
    expect since.exit_codes() == [0] and checkpoint().at - since.at < 1000
  })
}

test "the room and the NTP limit leave the order alone, and a restart leaves the room" {
  with_server(() => {
    follow("ptp")
    set_room(celsius: 45)
    expect status().at("ordered").opt_text() == "ptp"

    cancel_order()
    set_ntp_limit(millisecond)
    expect not status().at("ordered").has_value()

    restart()
    skip_ahead(300)
    expect status().at("celsius").float() == 45.0
  })
}
