# Reviews

## 2027-01-08, at 3549158

I found one bug, and no break of SPEC.md's three rules or of the dwell's two.

### Bug: a small delay on ntp spoils the learned drift

Send these to a new server, without pausing:

    {"op":"skip","seconds":600}
    {"op":"follow","source":"ntp"}
    {"op":"skip","seconds":10}
    {"op":"delay","source":"ntp","ns":100000}
    {"op":"skip","seconds":60}
    {"op":"status"}

Then remove all five references, skip 3,600 seconds, and ask for `status` and `time`.

**The right answer** is a `drift_ppb` of about 1,800 still, and a holdover that ends about 55 µs
late, as it began. NOTES.md says that on ntp the steering "keeps an earlier, sharper measurement,
unless that's contradicted". Nothing contradicts it here: no reference is skewed, the temperature is
steady, ntp's error allows for its delay, and all five are `confirmed` at every second of it.

**The program** gives the middle row. A delay ten times as long does the drift no harm.

| Delay | `drift_ppb` (really 1,798) | Late before the holdover | Late after it | Bound after it |
|-|-|-|-|-|
| none | 1,799 | 3 µs | 1 µs | 66 µs |
| 100 µs | **2,269** | 55 µs | **1,745 µs** | 1,810 µs |
| 1 ms | 1,799 | 503 µs | 501 µs | 566 µs |

- It needs no order, and no change of delay. Delay ntp by 100,000 ns, skip 600, remove the other
  four and skip 90. `drift_ppb` is 2,274, and an hour of holdover then ends 1,759 µs late.
- It happened at all 57 moments at which I began the delay, in the first 400 seconds on ntp. Delays
  from 100 to 250 µs did it, by up to 2,285 ppb, and those of 50 and 300 µs didn't.
- If the clock stays on ntp, the drift takes about a quarter of an hour to come right. The stated
  bound still covers the error.

### For the owner to decide

README.md or NOTES.md allows each of these, but each could hurt a user. I saw them all.

1. **A wrong majority gets a narrow bound, even a majority of one.** With gps alone and skewed by a
   second, the clock ends up a second off, states 115 ns, and sends leap 0. Should it need more than
   one reference to state that?
2. **The reference id can still flicker under a dwell.** With a dwell of 60, only gps and ptp
   answering, and gps skewed by 500 ns, the clock went between gps and holdover 165 times in five
   minutes. That's the open question in NOTES.md.
3. **So it can under an order.** With a dwell of 60, all five answering, an order to follow gps, and
   gps skewed by 1,100 ns, it went between gps and galileo 156 times in five minutes. The ticket
   says that the return to an ordered source doesn't wait. Should it?
4. **The dwell keeps a badly delayed source.** With a dwell of 3,600 running on gps, delay gps by
   900 ms and skip 1,000. The clock is 450 ms late beside four healthy references. Its bound says
   so, but that's under the usual NTP limit, so clients get leap 0 and stratum 1.
5. **Two wrong references can beat three right ones.** With gps and galileo both 20 µs off, ntp
   agrees with both sides. The clock follows gps and runs 20 µs fast, within its bound.
6. **A remembered reply can say `ok` for what wasn't done.** Of 1,000 restarts with id 1, each from a
   new socket, 24 did nothing. A copy of `follow gps` got `ok` while gps was contradicted.
7. **Any local caller can hold up the others.** After 200 day-long skips were sent, another caller's
   `time` took 5.5 seconds.

### What I tried, on the built server

- 1.4 million random changes, with skews, delays and skips at the rules' edges. After each, I checked
  both ports for the timestamps' order, the bound, the rate of correction, orders and the dwell.
- Odd numbers and JSON, datagrams from 0 to 65,507 bytes, and every first byte of an NTP request.
- A holdover to the last day of 2199, polled each day, and then the largest skews both ways.
- Six callers at once on both ports, callers that leave before their reply, and repeats at the edges
  of the minute and of the 10,000 changes.
- Pausing the server, stopping it while busy, running it again, ports in use, and README.md's demo.

### What the claims permit

In a scratch copy, `stet prove` still passed with each of these slips. README.md now says so.

| Slip | Do the tests catch it? |
|-|-|
| `temperature` cancels the order, if the dwell is 0. | No |
| `ntp_limit` orders the clock to follow irig. | No |
| `restart` puts the room back to 25 °C. | No |
| The crystal ignores the room. | Yes |
| The clock steers by the majority's time, and not by the source that it names. | Yes |
| Each JSON request clears the dwell and the NTP fault, and is then carried out twice. | Yes |
| Each NTP request is counted twice. | Yes |
