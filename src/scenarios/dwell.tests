// How long the clock stays on a source, and what cuts that short.
import tasks
import server/scenarios
import ../units { millisecond }
import ./helpers {
  all_sources, ask, cancel_order, delay, follow, poll_ntp, poll_time, reconnect, remove, restart,
  send, set_dwell, skew, skip_ahead, source, status, with_ntp_server, with_server,
}

with scenarios

test "the dwell starts at 0, and then the clock goes back to a better source at once" {
  with_server(() => {
    expect status().at("dwell_seconds").int() == 0
    skip_ahead(600)
    remove(["gps"])
    expect source() == "galileo"
    reconnect(["gps"])
    expect source() == "gps"
  })
}

test "both ports name the source that's being kept, until its dwell is over" {
  with_ntp_server(() => {
    set_dwell(60)
    remove(["gps"])
    expect source() == "galileo"
    reconnect(["gps"])
    expect source() == "galileo" and status().at("source").text() == "galileo"
    expect poll_ntp().id == "GAL\0"

    skip_ahead(50)
    expect source() == "galileo"
    skip_ahead(11)
    expect source() == "gps" and poll_ntp().id == "GPS\0"
  })
}

test "a source that has had its time is left at once, and orders and a new dwell don't wait" {
  with_server(() => {
    set_dwell(60)
    skip_ahead(100)
    delay("gps", 1_000)
    expect source() == "galileo"
    delay("gps", 0)
    expect source() == "galileo"

    follow("ptp")
    expect source() == "ptp"
    cancel_order()
    expect source() == "gps"

    delay("gps", 1_000)
    expect source() == "gps"
    set_dwell(0)
    expect source() == "galileo"
    delay("gps", 0)
    expect source() == "gps"
  })
}

test "the return to an ordered source doesn't wait" {
  with_server(() => {
    set_dwell(60)
    follow("ptp")
    remove(["ptp"])
    expect source() == "gps"
    reconnect(["ptp"])
    expect source() == "ptp"
    cancel_order()
    expect source() == "gps"
  })
}

test "the dwell doesn't hold a source that the majority contradicts" {
  with_server(() => {
    set_dwell(3_600)
    skew("gps", 3 * millisecond)
    expect source() == "galileo"
    skew("gps", 0)
    expect source() == "galileo"
  })
}

test "after holdover, the clock keeps the first source that comes back" {
  with_server(() => {
    set_dwell(60)
    remove(all_sources)
    expect poll_time().at("mode").text() == "holdover"
    reconnect(["irig"])
    expect source() == "irig"
    reconnect(["gps", "galileo", "ptp", "ntp"])
    expect source() == "irig"
    skip_ahead(61)
    expect source() == "gps"
  })
}

test "a restart chooses afresh, and the dwell outlasts it, a bad request and a late copy" {
  with_server(() => {
    first = `{"op":"dwell","seconds":60,"id":1}`
    expect ask(first).at("ok").bool()
    remove(["gps"])
    reconnect(["gps"])
    expect source() == "galileo"

    restart()
    skip_ahead(2)
    expect source() == "gps" and status().at("dwell_seconds").int() == 60

    for bad in ["-1", "1.5", "3601"] {
      expect ask("\{\"op\":\"dwell\",\"seconds\":{bad}}").at("error").text() == "bad_request"
      expect status().at("dwell_seconds").int() == 60
    }

    set_dwell(3_600)
    expect ask(first).at("ok").bool() and status().at("dwell_seconds").int() == 3_600
  })
}

test "a source that's selected before the clock is back in service is kept too" {
  with_server(() => {
    set_dwell(60)
    remove(all_sources)
    restart()
    reconnect(["irig", "gps"])
    skip_ahead(2)
    expect source() == "irig"
  })
}

test "a new dwell that races with a fault ends the same way, whichever comes first" {
  with_server(() => {
    set_dwell(60)
    requests = [`{"op":"dwell","seconds":0}`, `{"op":"delay","source":"gps","ns":1000}`]
    _ = simulate(only: [], () => tasks.map_index(2, i => send(requests[i], "caller-{i}")))
    expect source() == "galileo"
  })
}
