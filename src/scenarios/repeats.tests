// What the server does with a datagram that arrives more than once.
import server/scenarios { wait }
import ../units { millisecond, second }
import ./helpers { ask, follow, restart, send, skew, source, status, timestamp, with_server }

with scenarios

// The selected source and the temperature, once the crystal has had time to move a degree.
fn effect_of(request: Str) -> (Text?, F64) {
  expect ask(request).at("ok").bool()
  wait(11s)
  (source(), status().at("celsius").float())
}

test "a change with an id is made once, however often it arrives in a minute" {
  with_server(() => {
    skip = `{"op":"skip","seconds":3600,"id":1}`
    start = timestamp()
    expect send(skip) == send(skip)
    expect (timestamp() - start) / (3_600 * second) == 1

    _ = send(skip, "another caller")
    expect (timestamp() - start) / (3_600 * second) == 2

    wait(61s)
    _ = send(skip)
    expect (timestamp() - start) / (3_600 * second) == 3
  })
}

test "a late copy of an order neither undoes a later one nor overturns a refusal" {
  with_server(() => {
    skew("irig", millisecond)
    orders = [`{"op":"follow","source":"ptp","id":1}`, `{"op":"follow","source":"irig","id":2}`]
    replies = orders.map(request => send(request))
    skew("irig", 0)
    follow("galileo")

    expect orders.map(request => send(request)) == replies
    expect source() == "galileo"
  })
}

test "a late copy of any other change doesn't undo a later one, even one with the same id" {
  with_server(() => {
    (first, later) = each(
      (
        `{"op":"skew","source":"gps","ns":9000,"id":1}`,
        `{"op":"skew","source":"gps","ns":0,"id":1}`,
      ),
      (
        `{"op":"delay","source":"gps","ns":9000,"id":1}`,
        `{"op":"delay","source":"gps","ns":0,"id":1}`,
      ),
      (`{"op":"remove","source":"gps","id":1}`, `{"op":"reconnect","source":"gps","id":1}`),
      (`{"op":"reconnect","source":"gps","id":1}`, `{"op":"remove","source":"gps","id":1}`),
      (`{"op":"auto","id":1}`, `{"op":"follow","source":"ptp","id":1}`),
      (`{"op":"temperature","celsius":24,"id":1}`, `{"op":"temperature","celsius":25,"id":1}`),
    )

    after_first = effect_of(first)
    after_later = effect_of(later)
    expect after_later != after_first and effect_of(first) == after_later
  })
}

test "a poll, or a change without an id, is never taken for a copy" {
  with_server(() => {
    poll = `{"op":"time","id":1}`
    expect ask(poll).at("time").text() < ask(poll).at("time").text()

    for _ in 0..2 { restart() }
    expect status().at("boot").int() == 3
  })
}
