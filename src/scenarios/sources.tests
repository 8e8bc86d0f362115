// Which source the clock selects as its references fail, and how it answers orders.
import tasks
import server/scenarios { wait }
import ../units { millisecond, second }
import ./helpers {
  ask, cancel_order, delay, follow, poll_time, reconnect, remove, restart, send, set_ntp_limit,
  set_room, skew, skip_ahead, source, status, verdicts, with_server,
}

with scenarios

test "a skewed reference is discarded until it's mended" {
  with_server(() => {
    expect source() == "gps"
    skew("gps", each(5_000, -millisecond, 1_000_000_000 * second, -1_000_000_000 * second))
    expect source() == "galileo"
    expect verdicts() == ["contradicted", "confirmed", "confirmed", "confirmed", "confirmed"]

    skew("gps", 0)
    expect source() == "gps"
  })
}

test "a delayed reference is less exact, and one that's a second late is silent" {
  with_server(() => {
    delay("gps", 2 * millisecond)
    expect source() == "galileo"
    expect status().at("references").item(0).json()
      == `{"source":"gps","verdict":"confirmed","error_ns":1000100,`
        + `"skew_ns":0,"delay_ns":2000000,"removed":false}`

    delay("gps", second)
    expect verdicts()[0] == "silent"
  })
}

test "removed references don't vote, and an even split leaves no source" {
  with_server(() => {
    remove(["gps", "galileo", "ntp"])
    expect source() == "ptp"

    skew("ptp", millisecond)
    expect source() is none
    expect verdicts() == ["silent", "silent", "unconfirmed", "unconfirmed", "silent"]

    reconnect(["ntp"])
    expect source() == "irig"
  })
}

test "ntp votes for both sides of a close split, and the bound covers both" {
  with_server(() => {
    for source in ["gps", "galileo"] { skew(source, 20_000) }
    skip_ahead(300)
    told = poll_time()
    expect told.at("source").text() == "gps" and 20_000 <= told.at("error_bound_ns").int() <= 22_000
    expect 19_900 <= status().at("true_error_ns").int() <= 20_100

    follow("gps")
    follow("ptp")
  })
}

test "a caller can order a change of source, and take the order back" {
  with_server(() => {
    follow("ptp")
    expect source() == "ptp"
    wait(5s)
    expect source() == "ptp" and status().at("ordered").text() == "ptp"

    cancel_order()
    expect source() == "gps" and not status().at("ordered").has_value()
  })
}

test "an order for a contradicted source is refused, with the disagreement shown" {
  with_server(() => {
    follow("irig")
    skew("ptp", -3 * millisecond)
    reply = ask(`{"op":"follow","source":"ptp"}`)
    expect not reply.at("ok").bool() and reply.at("error").text() == "contradicted"

    rows = reply.at("disagreement").items().list()
    expect rows.map(row => row.at("with").text()) == ["gps", "galileo", "irig", "ntp"]
    expect rows.map(row => row.at("tolerance_ns").int()) == [500, 550, 1_400, 50_400]
    for row in rows {
      expect (row.at("offset_ns").int() + 3 * millisecond).abs() <= row.at("tolerance_ns").int()
    }

    expect source() == "irig" and status().at("ordered").text() == "irig"
  })
}

test "an order can't break a tie, or name a silent source" {
  with_server(() => {
    remove(["galileo", "irig", "ntp"])
    skew("gps", millisecond)
    tie = ask(`{"op":"follow","source":"ptp"}`)
    expect tie.at("error").text() == "unconfirmed"
    expect tie.at("disagreement").items().map(row => row.at("with").text()) == ["gps"]
    expect ask(`{"op":"follow","source":"ntp"}`).at("error").text() == "silent"
    expect source() is none
  })
}

test "an order is refused with no disagreement if the others only contradict each other" {
  with_server(() => {
    skew("gps", 20_000)
    skew("galileo", -20_000)
    skew("ptp", 10_000)
    skew("irig", -10_000)
    reply = ask(`{"op":"follow","source":"ntp"}`)
    expect not reply.at("ok").bool() and reply.at("error").text() == "unconfirmed"
    expect reply.at("disagreement").json() == "[]"
    expect poll_time().at("mode").text() == "holdover"
  })
}

test "an order can name a source that's delayed by just under a second" {
  with_server(() => {
    delay("gps", second - 1)
    expect verdicts()[0] == "confirmed"
    expect status().at("references").item(0).at("error_ns").int() == 500_000_100
    follow("gps")
  })
}

test "an order that races with a skew never leaves the skewed source selected" {
  with_server(() => {
    requests = [`{"op":"follow","source":"ptp"}`, `{"op":"skew","source":"ptp","ns":3000000}`]
    _ = simulate(only: [], () => tasks.map_index(2, i => send(requests[i], "caller-{i}")))
    expect source() == "gps"
  })
}

test "the room and the NTP limit leave the order alone, and a restart leaves the room" {
  with_server(() => {
    follow("ptp")
    set_room(celsius: 45)
    expect status().at("ordered").opt_text() == "ptp"

    cancel_order()
    set_ntp_limit(millisecond)
    expect not status().at("ordered").has_value()

    restart()
    skip_ahead(300)
    expect status().at("celsius").float() == 45.0
  })
}
