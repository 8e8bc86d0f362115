# Master clock appliance

This UDP server plays a precision clock, so that you can test the servers that depend on one. It
keeps time by five simulated references, and gives each timestamp with an *error bound*, which says
how wrong it may be. A test can make any reference wrong, delay it or unplug it, heat the room, and
skip ahead to see what follows. The test does that in JSON, and the servers under test can poll the
same clock over NTP.

## Try it

Build the server and start it:

    stet build
    tmp/main --port 9123 --ntp-port 9124

It listens on 127.0.0.1 only. Give 0 for either port, and it picks one and prints it. Without
`--ntp-port`, it opens no NTP port. In another bash shell, make one reference wrong, and then unplug
them all:

    exec 3<>/dev/udp/127.0.0.1/9123
    ask() { echo "$1" >&3; dd bs=2k count=1 <&3 2>/dev/null; }

    ask '{"op":"skip","seconds":120}'   # Give it two minutes to settle.
    ask '{"op":"time"}'                 # It follows gps, with a bound of about half a microsecond.

    ask '{"op":"skew","source":"gps","ns":3000000}'
    ask '{"op":"time"}'                 # It has moved to galileo.
    ask '{"op":"follow","source":"gps"}'   # It refuses, and shows how the others disagree.

    for s in gps galileo ptp irig ntp; do ask '{"op":"remove","source":"'$s'"}'; done
    ask '{"op":"temperature","celsius":45}'
    ask '{"op":"skip","seconds":3600}'
    ask '{"op":"time"}'                 # After an hour on its own, it admits to 5.7 ms.
    ask '{"op":"status"}'               # It's really 4.2 ms slow.

Then poll it as an NTP client does:

    exec 4<>/dev/udp/127.0.0.1/9124
    poll() { printf '\x23%47s' | tr ' ' '\0' >&4; dd bs=48 count=1 <&4 2>/dev/null | od -An -v -tx1; }

    poll                                # 24 01: no warning, stratum 1. 48 4f 4c 44 is HOLD.
    ask '{"op":"ntp_limit","ns":1000000}'
    poll                                # e4 10: its bound is over 1 ms, so it's unsynchronized.

## How the clock works

The clock counts the seconds of a crystal oscillator. It polls its references at each *tick*, which
is the start of one of those seconds, and whenever a test changes one of them. Each reference that
answers gives a *reading*, which is a time, give or take an error. The references are `gps`
(±100 ns), `galileo` (±150 ns), `ptp` (±400 ns), `irig` (±1 µs) and `ntp` (±50 µs).

The clock then takes a vote. Readings *agree* if there's an instant that all of them allow, and two
*contradict* each other if there isn't. A *majority* is more than half of the references that answer.
The vote gives each reference a *verdict*:

| Verdict | Meaning |
|-|-|
| `confirmed` | A majority *confirms* it: it's one of a majority that agree. Its own vote counts. |
| `contradicted` | A majority contradicts it. |
| `unconfirmed` | No majority confirms or contradicts it, as in a tie. |
| `silent` | It isn't answering, because it's unplugged, or delayed by a second or more. |

The clock selects one confirmed reference as its *source*, and steers toward it gradually. It prefers
the most exact reading in the largest group that agrees. A caller can *order* it to follow another
source, or set a *dwell*, which is how long it stays on a source before it moves to one that it
prefers.

The oscillator runs a little fast or slow, depending on its temperature. That's its *drift*, in parts
per billion (ppb), or nanoseconds a second. The clock learns the drift from its references, and
cancels it. When no majority agrees, the clock has no source and is in *holdover*: it keeps time by
the oscillator alone, and its error bound grows.

## Protocol

A request is one JSON object in one datagram, and so is its reply. A datagram gets no reply if it's
over 1,024 bytes, isn't a JSON object with an `op`, or repeats a field's name.

| `op` | Fields | What it does |
|-|-|-|
| `time` | | Returns a timestamp, its error bound and the selected source. |
| `status` | | Returns the clock's state, each reference's verdict and faults, and the simulation's true time, error and drift. |
| `follow` | `source` | Orders a change of source. Whenever no majority confirms that source, the clock chooses for itself, and it goes back when one does. |
| `auto` | | Cancels the order. The clock then selects the source that it prefers. |
| `dwell` | `seconds` | Sets how long the clock stays on a source, in whole seconds from 0 to 3,600. It starts at 0, and outlasts a `restart`. |
| `restart` | | Takes the clock out of service until a majority agrees at a tick, and then sets it in one step. |
| `skew` | `source`, `ns` | Makes a reference wrong by this much, up to 10^18 either way. 0 mends it. |
| `delay` | `source`, `ns` | Delays its answers, which makes it late and less exact by half as much. From a second up, it's silent. 0 mends it. |
| `remove`, `reconnect` | `source` | Unplugs a reference, or plugs it back in. |
| `temperature` | `celsius` | Sets the room, in whole degrees from -20 to 70. The crystal follows at 0.1 °C a second. |
| `skip` | `seconds` | Simulates up to 86,400 seconds at once, as far as the year 2200. |
| `ntp_fault` | `fault` | Stages `silent`, `rate` or `deny` on the NTP port. `none` mends it. |
| `ntp_limit` | `ns` | Sets the error bound over which NTP clients are warned, from 1 ns to 16 seconds. It starts at one second. |

### The reply to `time`

It looks like this:

    {"id":null,"ok":true,"time":"2027-01-07T21:50:41.588382996Z","time_ns":"1799358641588382996",
     "error_bound_ns":458,"mode":"following","source":"gps","boot":1}

`mode` is `following`, or `holdover` if no majority agrees, and then `source` is null. `boot` counts
the starts. Timestamps increase within one boot, but a restart may set the clock back. So may a new
run of the server, whose `boot` is 1 again.

### The reply to `status`

| Field | Meaning |
|-|-|
| `id`, `ok`, `boot` | These are as in the reply to `time`. |
| `mode` | It's `following`, `holdover` or `out_of_service`. |
| `source` | The selected source, or null if no majority agrees. |
| `ordered` | The source that the clock has been ordered to follow, or null. |
| `dwell_seconds` | The dwell. |
| `drift_ppb` | The drift that the clock has learned, or 0 if it has none yet. It's positive if the oscillator is fast. |
| `drift_error_ppb` | How far from that the error bound allows the drift to be. |
| `celsius` | The crystal's temperature, to a tenth of a degree. It lags the room's. |
| `true_time` | The simulation's true time, which the clock never sees. |
| `true_error_ns` | How far the clock really is ahead of that. It's negative if the clock is behind. |
| `true_drift_ppb` | The oscillator's real drift. |
| `ntp_fault`, `ntp_limit_ns` | The NTP port's staged fault, and its limit. |
| `ntp_requests` | How many NTP requests have come since the server began, answered or not. |
| `references` | A row for each of the five. |

While the clock is out of service, `drift_ppb`, `drift_error_ppb` and `true_error_ns` are null. A
reference's row has its verdict, its reading's error, which is null if it's silent, and the faults
that a test has given it:

    {"source":"gps","verdict":"confirmed","error_ns":100,"skew_ns":0,"delay_ns":0,"removed":false}

### Refusals

A refusal has `"ok":false` and an `error`:

| `error` | Why |
|-|-|
| `contradicted` | A majority contradicts the ordered source. `disagreement` has a row for each opponent, such as `{"with":"ptp","offset_ns":2999849,"tolerance_ns":500}`: how far the source is ahead of it, and how much their errors could explain. |
| `unconfirmed` | No majority confirms or contradicts it, as in a tie. This has a `disagreement` too, which is empty if the others only contradict each other. |
| `silent` | The ordered source isn't answering. |
| `out_of_service` | The clock has restarted, and hasn't been set yet. |
| `past_last_date` | The skip would go past the start of 2200. |
| `bad_request` | `detail` says what's wrong. |

### Sending a request again

A request may have an integer `id`, which its reply repeats. Give each change a new one, and it's
safe to send again: for a minute, the same bytes from the same address and port get the first reply
and do nothing. A new socket may be given the port of one that has just closed, so start each
caller's ids at a random number. The server remembers the last 10,000 changes, from all callers.
`time` and `status` are always answered afresh. UDP can reorder replies, so use ids to put
timestamps in the order that you asked for them.

## Staying on a source

With gps skewed by 500 ns, noise moves the clock between gps and galileo every other second or so.
After `{"op":"dwell","seconds":60}`, it moves once a minute at most.

Once the clock has selected a source, it keeps it until that many of its ticks have passed, even if
it would now prefer another. It steers by that source, and `time`, `status` and NTP replies all name
it. After that, or with a dwell of 0, it chooses afresh at every poll, whatever it chose before.

- The count begins again at every change of source, whatever caused it, and not when the same source
  is chosen again. A new dwell applies at once, to the count that's already running.
- Orders don't wait. `follow` and `auto` act at once, and so does the return to an ordered source.
- A source is left at once if it stops answering, or if no majority confirms it. So the dwell never
  holds one that the majority contradicts, and a tie still means holdover.
- After holdover or a restart, the clock chooses afresh.

## Learning the drift

The clock measures its drift against the majority's time, and also against its source alone. A
measurement is *good* if its error is at most 70 ppb at the present temperature. One takes a minute,
or 26 minutes on ntp. Once the clock has a good one, **it takes two good measurements in a row to
change it.** A step in a reference's time can spoil only one of them.

So at a steady temperature, `drift_ppb` stays within 50 of the real drift through a change of source,
or a single step of any size. One that's wrong or out of date comes within 50 after three quiet
minutes on one source, or 80 on ntp. Only a restart erases it.

The rule has two limits:
- **Steps that go the same way in two measurements in a row can be taken for drift,** if the clock
  doesn't see them. It can miss a step of under seven times the accuracy of what it's measuring
  against, which is 0.7 µs for gps alone, 7 µs for irig and 350 µs for ntp. It can also miss up to
  about 12 µs that's added every second, or a step that's made during holdover. A change between
  references with different skews counts as a step.
- **Until it has a good measurement, the clock takes the sharpest that it has,** so one unseen step
  can count. That's so after a start, a restart or a change of temperature, for no longer than those
  three or 80 minutes.

## NTP

A request has 48 to 1,024 bytes, mode 3, and version 3 or 4. Anything else gets no reply, and isn't
counted. A reply is RFC 5905's 48 bytes, always made afresh:

| Field | Value |
|-|-|
| Leap, mode, precision, root delay | 0, 4, -20 and 0. |
| Version, poll, origin | The request's version, poll and transmit field. |
| Reference id | `GPS`, `GAL`, `PTP`, `IRIG` or `NTP` for the selected source, or `HOLD` in holdover. |
| Stratum | 2 for `NTP`, and otherwise 1. |
| Receive, transmit | Two timestamps of the clock that `time` reads. Seconds count from 1900 and wrap in 2036, and fractions round up. |
| Reference timestamp | The clock's time at the last tick when a majority agreed. |
| Root dispersion | The transmit timestamp's error bound, rounded up to units of 1/65,536 s, or all ones if that doesn't fit. |

So **NTP can't state a bound under about 15 µs.** Ask `time` for the exact one.

The first of these that applies changes the reply:
1. An `ntp_fault` is in force. `silent` sends nothing, and `rate` and `deny` send a refusal with the
   id `RATE` or `DENY`.
2. The clock is out of service: a refusal with the id `INIT`.
3. The error bound, before rounding, is over the `ntp_limit`: leap 3 and stratum 16, with the rest
   as usual.

A refusal has leap 3, stratum 0, a dispersion of all ones, and zero for the reference, receive and
transmit timestamps. The fault and the limit outlast a `restart`, and affect neither `time` nor the
reference called `ntp`.

## What's proved, and what's only tested

The three rules in SPEC.md are proved for any run of requests. Within one boot, timestamps increase,
and the error bound never shrinks while the clock has no reference. An order to follow a contradicted
source is refused, with the disagreement shown. It's also proved that the true time is within the
bound unless most references have been wrong, that the clock follows only a confirmed source and
keeps to its dwell, and that an NTP reply never makes the clock look better than it is.

How well the clock performs is only tested: how small its bound is, how closely it follows its
source, and how soon and how well it learns its drift. So are the reading of JSON requests, the reply
to `status`, and the sockets. The rest of this section has the details.

### Proved of the JSON port

A remembered copy of a change is the exception to the rules on changes: it does nothing, and gets the
first reply.

The time:
- Within one boot, each timestamp is later than all before it. A `time` request is refused only
  while the clock is out of service, and never gets a remembered reply.
- Only a `restart` request restarts the clock, and then `boot` rises by one.
- Within one boot, from tick to tick, the clock gains or loses at most 1 part in 1,900 of the true
  time.

The error bound:
- Within one boot, the bound shrinks between two replies only if a majority agreed at a tick between
  them. So it can't shrink during a tie, or while no reference answers.
- The true time is within the bound, unless time has passed while more than half of the answering
  references were skewed.
- Once more than half of them have no skew again, the true time is back within the bound after three
  minutes or a restart, whatever their delays and the temperature do.

The drift:
- Once the clock has learned a drift, only a restart leaves it with none.
- Of two good measurements in a row, if either is within 40 ppb of the real drift, they leave a good
  one that's within 50 ppb still within 50. If both are, the one that's kept is within 40.

The references:
- A `skew`, `delay`, `remove`, `reconnect` or `skip` does what it asks. The clock votes on one
  reading from each reference that answers, with its skew and delay.
- Only a `temperature` request changes the room, and as it asks.
- While more than half of the answering references have no fault, a majority agrees on the time, to
  within a healthy ntp's accuracy.

The source:
- The selected source is one of a majority that agree, and never one that a majority contradicts.
  The clock has a source whenever a majority agrees, and the reply to `time` has the right `mode`
  and `source`.
- An order is carried out if a majority confirms its source. Any other is refused with the right
  `error`, and changes nothing. A `disagreement` names exactly the readings that contradict the
  source, each with its offset and tolerance.
- While an order is in force, its source is selected whenever a majority confirms it.
- Only `follow`, `auto` and `restart` change the order.

The dwell:
- Only a `dwell` request changes the dwell, and as it asks. The count of ticks begins again when the
  source changes or the clock restarts, and at no other time.
- Until the dwell is over, a source that a majority confirms is left only for an ordered source, an
  `auto` or a restart. A majority always confirms a source that answers with no skew, if more than
  half of the answering references have none, whatever their delays.
- Once the dwell is over, or if it's 0, the source depends only on the references' latest readings
  and any order. The same is true just after an `auto` or a restart.

### Proved of the NTP port

These hold from a datagram's bytes to the bytes that are sent back:
- A datagram that's too short, or has the wrong mode or version, gets no reply. Any reply is as the
  section on NTP says, except that the spelling of the sources' ids and `HOLD` is only tested.
- A reply with leap 0 comes only from a clock that's in service and within the limit, and its
  dispersion is at least the error bound.
- Within one boot, a receive or transmit timestamp is later than all that were made before it, for
  either port. NTP's rounding and wrap keep that order, for timestamps under 68 years apart. The
  dispersion beside them shrinks only if the error bound does.
- No NTP request changes the order, the room or the dwell, stages a fault or restarts the clock. Only
  `ntp_fault` and `ntp_limit` requests change the NTP fault and limit, and as they ask.

### Where the proofs stop

- They're about this simulation: its true time, its oscillator's drift and its references' noise.
- They say what carrying out a request does. That the server carries out each request just once, and
  changes no other setting as it takes in a JSON request, is only tested, except for the order and
  the room.
- They say which source is selected and named. That the clock steers by it is only tested.
- They say which measurement of the drift is kept. That a step spoils only one, that the others are
  good and within 40 ppb, and that the clock cancels the one that's kept, are only tested. So the 50
  ppb and the three or 80 minutes are tested, and not proved.
- They take from the code the delay at which a reference is silent, the last date and each source's
  accuracy. That those have the values above is only tested. They also take the code's word for
  which measurements are good.
- They say what a reply holds if one is sent, and not that one is. They trust Stet's `shared_state`
  to keep the state from one request to the next.

The server checks as it runs that no number overflows or leaves its range. A check that fails is a
panic, and never a wrong answer.

### Only tested

- JSON requests are read as described, a reply's fields have the right names, and `time` writes its
  date correctly.
- The replies to `status` and to a bad request are right.
- The crystal follows the room, and a delay makes a reading late as well as less exact.
- The bound is small, the clock follows its source and learns its drift closely, and timestamps
  advance evenly between ticks. When the clock chooses for itself, it prefers the right source.
- The dwell and the NTP limit have the ranges and the starting values above.
- The simulation keeps up with real time, the right datagrams are remembered for the right time, and
  callers can act at once.
- The ports open, each speaks its own protocol, requests are limited to 1,024 bytes, and replies
  leave in the order in which they were made.

## The code

- **The appliance** (src/appliance.stet) never sees the true time. `vote` and `selector` choose the
  source, `servo` steers the `dial` and states the bound, and `drift` learns what the
  `datasheet` leaves open.
- **The bench** (src/bench.stet) has the true time, the `oscillator` and the `references`.
- **The server** is `main` and its shared `state`. On the JSON port, `requests` reads a request,
  `protocol` carries it out, `replies` writes the reply, and `repeats` remembers it. `ntp` and
  `ntp_packet` answer the NTP port.

To read the proofs from the top, start with the claims in src/main.stet, `protocol.is_right_reply`,
`ntp.answer` and `bench.timestamps_keep_the_rules`.

NOTES.md has the open questions about the spec, and the rules that must always hold.

## The tests

`stet prove --thorough` checks the proofs, and `stet test --thorough --scripts` runs all the tests.

- **A module's own tests** are beside it, as src/vote.tests is beside src/vote.stet.
- **Tests of the whole bench** are in src/ too, and share `bench_helpers`. `bench` has chosen cases of
  the steering and the error bound. `rules` checks the main rules through generated `steps`, with the
  slow `vote_model`, and `source_model` checks the choice of source. `recovery` checks the error
  bound after wrong references, and `learning` checks the learned drift.
- **Tests of the whole server,** on a simulated network, are in src/scenarios/ by subject, beside
  their `helpers`. src/main.tests has bad datagrams and stopping.
- **The scripts** in test/ run the built server on real sockets, and share test/helpers.py.
