// The drift that `status` shows, and the holdover that follows from it.
import server/scenarios { wait }
import ../units { millisecond, second }
import ./helpers {
  all_sources, ask, delay, follow, reconnect, remove, restart, set_room, skew, skip_ahead, status,
  timestamp, with_server,
}

with scenarios

// The clock knows its drift at 25 °C, and cancels it through an hour of holdover.
fn check_holds_over() {
  before = status()
  expect 1_750 <= before.at("drift_ppb").int() <= 1_850

  remove(all_sources)
  skip_ahead(3_600)
  expect (status().at("true_error_ns").int() - before.at("true_error_ns").int()).abs() < 200_000
}

test "a test can warm the room, and skip ahead" {
  with_server(() => {
    before = timestamp()
    set_room(celsius: 45)
    skip_ahead(3_600)
    expect 3_600 * second < timestamp() - before < 3_601 * second
    expect status().at("celsius").float() == 45.0
    expect 598 <= status().at("true_drift_ppb").int() <= 602
    expect 590 <= status().at("drift_ppb").int() <= 610
    expect status().at("drift_error_ppb").int() < 20
  })
}

test "the drift is learned in the coldest room and the hottest, and a colder one is refused" {
  with_server(() => {
    for bad in [`{"op":"temperature","celsius":-21}`, `{"op":"temperature","celsius":25.5}`] {
      expect ask(bad).at("error").text() == "bad_request"
    }

    set_room(celsius: -20)
    skip_ahead(700)
    expect status().at("celsius").json() == "-20.0"
    expect 4_450 <= status().at("drift_ppb").int() <= 4_550

    set_room(celsius: 70)
    skip_ahead(1_100)
    expect status().at("celsius").json() == "70.0"
    expect -950 <= status().at("drift_ppb").int() <= -850
  })
}

test "status shows the drift that the clock has learned, even while most references are vague" {
  with_server(() => {
    for source in ["ptp", "irig", "ntp"] { delay(source, millisecond) }

    wait(300s)
    expect 1_790 <= status().at("drift_ppb").int() <= 1_810
  })
}

test "a creep is unlearned in three minutes, and the drift in a warmer room is then learned" {
  with_server(() => {
    remove(["galileo", "ptp", "irig", "ntp"])
    for count in 1..=300 {
      skew("gps", count * 1_000)
      skip_ahead(1)
    }

    skew("gps", 0)
    reconnect(all_sources)
    skip_ahead(180)
    expect 1_750 <= status().at("drift_ppb").int() <= 1_850

    set_room(celsius: 45)
    skip_ahead(400)
    expect 550 <= status().at("drift_ppb").int() <= 650
  })
}

test "a restart forgets the drift" {
  with_server(() => {
    skip_ahead(600)
    restart()
    skip_ahead(30)
    expect status().at("drift_ppb").int() == 0
  })
}

test "the drift is kept when a delayed gps is unplugged, mended and plugged back in" {
  with_server(() => {
    remove(["galileo", "ptp", "irig"])
    delay("gps", 60_000)
    skip_ahead(600)
    remove(["gps"])
    skip_ahead(2)
    delay("gps", 0)
    reconnect(["gps"])
    skip_ahead(60)
    check_holds_over()
  })
}

test "the drift is kept through orders from a delayed gps to ntp and back" {
  with_server(() => {
    delay("gps", 60_000)
    skip_ahead(630)
    follow("ntp")
    skip_ahead(2)
    follow("gps")
    skip_ahead(30)
    check_holds_over()
  })
}

test "the drift is kept when the clock is ordered onto ntp, and ntp is then delayed" {
  with_server(() => {
    skip_ahead(600)
    follow("ntp")
    skip_ahead(10)
    delay("ntp", 100_000)
    skip_ahead(60)
    check_holds_over()
  })
}

test "the drift is kept when the clock falls back to a delayed ntp" {
  with_server(() => {
    delay("ntp", 100_000)
    skip_ahead(600)
    remove(["gps", "galileo", "ptp", "irig"])
    skip_ahead(90)
    check_holds_over()
  })
}

test "the drift is kept through a second on a wrong survivor" {
  with_server(() => {
    skip_ahead(600)
    remove(["galileo", "ptp", "irig", "ntp"])
    skew("gps", 1_000)
    skip_ahead(1)
    skew("gps", 0)
    reconnect(all_sources)
    skip_ahead(30)

    // The bound still goes back to 10 parts per million.
    shown = status()
    expect shown.at("drift_error_ppb").int() == 10_000 + shown.at("drift_ppb").int()
    check_holds_over()
  })
}

test "the drift is kept through a skew of gps that a delayed ntp lets by" {
  with_server(() => {
    remove(["galileo", "ptp", "irig"])
    delay("ntp", millisecond)
    skip_ahead(600)
    skew("gps", 10_000)
    skip_ahead(60)
    check_holds_over()
  })
}

test "the drift is kept through a step that's lost in ntp's noise" {
  with_server(() => {
    skip_ahead(600)
    remove(["gps", "galileo", "ptp", "irig"])
    skip_ahead(10)
    if each(true, false) { skew("ntp", 100_000) } else { delay("ntp", 200_000) }
    skip_ahead(60)
    check_holds_over()
  })
}
