# Master clock appliance

A UDP server that plays a precision clock, so that you can test what depends on one. It votes among
five simulated references, steers a drifting oscillator toward the one that it selects, learns that
drift, and states how wrong it may be. A test can skew, delay or remove any reference, heat the
room, and skip ahead to see what follows.

## Try it

    stet build
    tmp/main --port 9123

It listens on 127.0.0.1 only. With `--port 0` it picks a port and prints it. In another bash shell:

    exec 3<>/dev/udp/127.0.0.1/9123
    ask() { echo "$1" >&3; dd bs=2k count=1 <&3 2>/dev/null; }

    ask '{"op":"skip","seconds":120}'   # Give it time to learn its drift.
    ask '{"op":"time"}'                 # It follows gps, with a bound of about 450 ns.

    ask '{"op":"skew","source":"gps","ns":3000000}'
    ask '{"op":"time"}'                 # It has moved to galileo.
    ask '{"op":"follow","source":"gps"}'   # Refused, with the disagreement shown.

    for s in gps galileo ptp irig ntp; do ask '{"op":"remove","source":"'$s'"}'; done
    ask '{"op":"temperature","celsius":45}'
    ask '{"op":"skip","seconds":3600}'
    ask '{"op":"time"}'                 # In holdover, it admits to 5.7 ms.
    ask '{"op":"status"}'               # It's really 4.2 ms slow.

## Protocol

A request is one JSON object in one datagram, and so is its reply. A datagram gets no reply if it's
over 1,024 bytes, isn't a JSON object with an `op`, or repeats a field's name.

| `op` | Fields | What it does |
|-|-|-|
| `time` | | Returns a timestamp, its error bound and the selected source. |
| `status` | | Returns each reference's verdict and faults, the learned drift, and the simulation's true time, error and drift. |
| `follow` | `source` | Orders a change of source. Whenever no majority confirms that source, the clock chooses for itself, and it goes back when one does. |
| `auto` | | Cancels the order. The clock then selects the most exact reading in the largest group that agrees. |
| `restart` | | Takes the clock out of service until a majority agrees at one of its ticks, which are a second apart, and then sets it in one step. |
| `skew` | `source`, `ns` | Makes a reference wrong by this much, up to 10^18 either way. 0 mends it. |
| `delay` | `source`, `ns` | Delays its answers, which makes it late and less exact by half as much. From a second up, it's silent. 0 mends it. |
| `remove`, `reconnect` | `source` | Unplugs a reference, or plugs it back in. |
| `temperature` | `celsius` | Sets the room, in whole degrees from -20 to 70. The crystal follows at 0.1 °C a second. |
| `skip` | `seconds` | Simulates up to 86,400 seconds at once, as far as the year 2200. |

The sources are `gps` (±100 ns), `galileo` (±150 ns), `ptp` (±400 ns), `irig` (±1 µs) and `ntp`
(±50 µs). The reply to `time` looks like this:

    {"id":null,"ok":true,"time":"2027-01-07T21:50:41.588382996Z","time_ns":"1799358641588382996",
     "error_bound_ns":458,"mode":"following","source":"gps","boot":1}

`mode` is `following`, or `holdover` if no majority agrees, and then `source` is null. `boot` counts
the starts. Timestamps increase within one boot, but a restart may set the clock back. So may a new
run of the server, whose `boot` is 1 again.

A refusal has `"ok":false` and an `error`:

| `error` | Why |
|-|-|
| `contradicted` | A majority contradicts the ordered source. `disagreement` has a row for each opponent, such as `{"with":"ptp","offset_ns":2999849,"tolerance_ns":500}`: how far the source is ahead of it, and how much their errors could explain. |
| `unconfirmed` | No majority confirms or contradicts it, as in a tie. This has a `disagreement` too, which is empty if the others only contradict each other. |
| `silent` | The ordered source isn't answering. |
| `out_of_service` | The clock has restarted, and hasn't been set yet. |
| `past_last_date` | The skip would go past the start of 2200. |
| `bad_request` | `detail` says what's wrong. |

A request may have an integer `id`, which its reply repeats. Give each change a new one, and it's
safe to send again: for a minute, the same bytes from the same address and port get the first reply
and do nothing. A new socket may be given the port of one that has just closed, so start each
caller's ids at a random number. The server remembers the last 10,000 changes, from all callers.
`time` and `status` are always answered afresh. UDP can reorder replies, so use ids to put
timestamps in the order that you asked for them.

## What's proved, and what's only tested

Proved, for any run of requests, from a parsed request to the JSON that's sent back:
- Within one boot, each timestamp is later than all before it. A poll is refused only until the
  clock has been set, and is never answered from memory.
- Only a `restart` request replaces the appliance, and then `boot` rises by one.
- From one reply to a later one in the same boot, the error bound doesn't shrink, unless a majority
  agreed at one of the clock's ticks between them. So a tie counts as having no reference. None
  agrees while no reference answers.
- A fault, a temperature or a skip is staged as it was asked for, unless it's a remembered copy. From
  then on, the clock votes on one reading from each reference that answers, with its skew and delay.
- The selected source is one of a majority that agree, and never one that a majority contradicts.
  There's none just when no majority agrees, and a poll's `mode` and `source` say so.
- An order is carried out just when its source is one of such a majority. Any other is refused with
  the right `error`, and changes nothing. A `disagreement` names exactly the readings that
  contradict the source, each with its offset and tolerance. The exception is a remembered copy of
  an order, which does nothing and gets the remembered reply.
- Until an order is replaced, canceled or lost in a restart, the clock follows that source whenever
  a majority confirms it.
- The true time is within the stated bound, unless time has passed while more than half of the
  answering references were skewed. It's within it again after a restart, or after three minutes in
  which more than half of them have no skew, whatever their delays and the temperature do.
- While more than half of the answering references have no fault, they agree on a time, and it's no
  vaguer than a healthy ntp's reading.
- From tick to tick, the clock gains or loses at most 1 part in 1,900 of the true time.

Where the proofs stop:
- They're about this simulation. The true time is the bench's, and the drift and noise are those of
  its oscillator and references.
- The claims take the poll's timeout, the last date and each source's accuracy from the code. That
  those have the values above is only tested.
- They say what a reply holds if one is sent, and not that one is. They trust Stet's `shared_state`
  to keep the state from one request to the next.

Checked as it runs: no number overflows or leaves its range. A check that fails is a panic, and
never a wrong answer.

Only tested:
- Reading a request, the names of a reply's fields, and how `time` spells the date in `time_ns`.
- The replies to `status` and to a bad request, and that a delay makes a reading late as well as
  less exact.
- That the bound is small, how closely the clock follows its source and learns its drift, how evenly
  timestamps advance between ticks, and which source it prefers when it chooses for itself.
- That the bench keeps up with real time, which datagrams are remembered and for how long, and
  callers who act at once.

## The code

- **The appliance** (src/appliance.stet) never sees the true time. `vote` and `selector` choose the
  source, `servo` steers the `dial` and states the bound, and `drift` learns what the
  `datasheet` leaves open.
- **The bench** (src/bench.stet) has the true time, the `oscillator` and the `references`.
- **The server** is `main`, `state`, `protocol`, `replies` and `repeats`.

To read the proofs from the top, start with the claims in src/main.stet, `protocol.is_right_reply`
and `bench.timestamps_keep_the_rules`.

NOTES.md has the open questions about the spec, and the rules that must always hold.
