// The timestamps and the error bound that a caller sees, through holdover and restarts.
import tasks
import server/scenarios { move_clock, wait }
import ../units { millisecond, second }
import ./helpers {
  all_sources, ask, follow, poll_time, reconnect, remove, restart, skew, status, timestamp,
  verdicts, with_server,
}

with scenarios

test "the clock tells the time, and a reply has its request's id" {
  with_server(() => {
    reply = ask(`{"op":"time","id":7}`)
    expect reply.at("id").int() == 7 and reply.at("ok").bool()
    expect reply.at("time").text().starts_with("2027-03-01T09:00:")

    before = timestamp()
    wait(90s)
    expect 90 * second - millisecond < timestamp() - before < 91 * second
  })
}

test "a change to the machine's date doesn't move the clock" {
  with_server(() => {
    before = timestamp()
    move_clock(-1h)
    expect 0 < timestamp() - before < second
  })
}

test "callers who ask at once each get a different timestamp" {
  with_server(() => {
    stamps = simulate(only: [], () => tasks.map_index(4, i => timestamp("caller-{i}")))
    expect Set.of(stamps).size == 4
  })
}

test "a caller sees the clock go into holdover, and its error bound grow" {
  with_server(() => {
    before = poll_time()
    expect before.at("mode").text() == "following"

    remove(all_sources)
    wait(20s)
    after = poll_time()
    expect after.at("mode").text() == "holdover" and not after.at("source").has_value()
    expect after.at("error_bound_ns").int() > before.at("error_bound_ns").int()
    expect 0 < status().at("true_error_ns").int() <= after.at("error_bound_ns").int()
  })
}

test "in a tie, a caller sees holdover and a bound that keeps growing" {
  with_server(() => {
    wait(120s)
    remove(["ntp"])
    for source in ["gps", "ptp"] { skew(source, millisecond) }

    var bound = 0
    for _ in 0..5 {
      wait(2s)
      reply = poll_time()
      expect reply.at("mode").text() == "holdover" and reply.at("error_bound_ns").int() > bound
      bound = reply.at("error_bound_ns").int()
    }
  })
}

test "after a restart, the clock is out of service until it has a reference to set itself by" {
  with_server(() => {
    before = timestamp()
    follow("irig")
    remove(all_sources)
    restart()
    wait(5s)
    expect poll_time().at("error").text() == "out_of_service"
    expect status().at("mode").text() == "out_of_service" and not status().at("ordered").has_value()

    skew("ptp", -3_600 * second)
    reconnect(["ptp"])
    wait(1s)
    expect 3_590 * second < before - timestamp() < 3_594 * second
    expect poll_time().at("boot").int() == 2
  })
}

test "out of service, status has null for all that the clock doesn't know" {
  with_server(() => {
    remove(all_sources)
    restart()
    shown = status()
    expect shown.at("mode").text() == "out_of_service"
    for field in ["source", "drift_ppb", "drift_error_ppb", "true_error_ns"] {
      expect shown.root().json().contains("\"{field}\":null")
    }

    expect verdicts() == ["silent", "silent", "silent", "silent", "silent"]
    for reference in shown.at("references").items() {
      expect reference.json().contains(`"error_ns":null`) and reference.at("removed").bool()
    }
  })
}
