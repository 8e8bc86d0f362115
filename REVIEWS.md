# Reviews

## 2027-01-08, at 3549158

I found one bug, and no break of SPEC.md's three rules or of the dwell's two.

### Bug: a small delay on ntp spoils the learned drift

Send these to a new server, without pausing:

    {"op":"skip","seconds":600}
    {"op":"follow","source":"ntp"}
    {"op":"skip","seconds":10}
    {"op":"delay","source":"ntp","ns":100000}
    {"op":"skip","seconds":60}
    {"op":"status"}

Then remove all five references, skip 3,600 seconds, and ask for `status` and `time`.

**The right answer** is a `drift_ppb` of about 1,800 still, and a holdover that ends about 55 µs
late, as it began. NOTES.md says that on ntp the steering "keeps an earlier, sharper measurement,
unless that's contradicted". Nothing contradicts it here: no reference is skewed, the temperature is
steady, ntp's error allows for its delay, and all five are `confirmed` at every second of it.

**The program** gives the middle row. A delay ten times as long does the drift no harm.

| Delay | `drift_ppb` (really 1,798) | Late before the holdover | Late after it | Bound after it |
|-|-|-|-|-|
| none | 1,799 | 3 µs | 1 µs | 66 µs |
| 100 µs | **2,269** | 55 µs | **1,745 µs** | 1,810 µs |
| 1 ms | 1,799 | 503 µs | 501 µs | 566 µs |

- It needs no order, and no change of delay. Delay ntp by 100,000 ns, skip 600, remove the other
  four and skip 90. `drift_ppb` is 2,274, and an hour of holdover then ends 1,759 µs late.
- It happened at all 57 moments at which I began the delay, in the first 400 seconds on ntp. Delays
  from 100 to 250 µs did it, by up to 2,285 ppb, and those of 50 and 300 µs didn't.
- If the clock stays on ntp, the drift takes about a quarter of an hour to come right. The stated
  bound still covers the error.

### For the owner to decide

README.md or NOTES.md allows each of these, but each could hurt a user. I saw them all.

1. **A wrong majority gets a narrow bound, even a majority of one.** With gps alone and skewed by a
   second, the clock ends up a second off, states 115 ns, and sends leap 0. Should it need more than
   one reference to state that?
2. **The reference id can still flicker under a dwell.** With a dwell of 60, only gps and ptp
   answering, and gps skewed by 500 ns, the clock went between gps and holdover 165 times in five
   minutes. That's the open question in NOTES.md.
3. **So it can under an order.** With a dwell of 60, all five answering, an order to follow gps, and
   gps skewed by 1,100 ns, it went between gps and galileo 156 times in five minutes. The ticket
   says that the return to an ordered source doesn't wait. Should it?
4. **The dwell keeps a badly delayed source.** With a dwell of 3,600 running on gps, delay gps by
   900 ms and skip 1,000. The clock is 450 ms late beside four healthy references. Its bound says
   so, but that's under the usual NTP limit, so clients get leap 0 and stratum 1.
5. **Two wrong references can beat three right ones.** With gps and galileo both 20 µs off, ntp
   agrees with both sides. The clock follows gps and runs 20 µs fast, within its bound.
6. **A remembered reply can say `ok` for what wasn't done.** Of 1,000 restarts with id 1, each from a
   new socket, 24 did nothing. A copy of `follow gps` got `ok` while gps was contradicted.
7. **Any local caller can hold up the others.** After 200 day-long skips were sent, another caller's
   `time` took 5.5 seconds.

### What I tried, on the built server

- 1.4 million random changes, with skews, delays and skips at the rules' edges. After each, I checked
  both ports for the timestamps' order, the bound, the rate of correction, orders and the dwell.
- Odd numbers and JSON, datagrams from 0 to 65,507 bytes, and every first byte of an NTP request.
- A holdover to the last day of 2199, polled each day, and then the largest skews both ways.
- Six callers at once on both ports, callers that leave before their reply, and repeats at the edges
  of the minute and of the 10,000 changes.
- Pausing the server, stopping it while busy, running it again, ports in use, and README.md's demo.

### What the claims permit

In a scratch copy, `stet prove` still passed with each of these slips. README.md now says so.

| Slip | Do the tests catch it? |
|-|-|
| `temperature` cancels the order, if the dwell is 0. | No |
| `ntp_limit` orders the clock to follow irig. | No |
| `restart` puts the room back to 25 °C. | No |
| The crystal ignores the room. | Yes |
| The clock steers by the majority's time, and not by the source that it names. | Yes |
| Each JSON request clears the dwell and the NTP fault, and is then carried out twice. | Yes |
| Each NTP request is counted twice. | Yes |

## 2027-01-08, again, at a4c2534

I found one more bug in the learned drift, and a wrong figure in NOTES.md.

### Bug: a jump in gps's time is learned as drift, while the clock follows gps

The bug above has ntp as the source, and a delay on it. This one needs neither. Send each case to a
new server, without pausing. The temperature is steady, and the real drift is about 1,800 ppb.

**A. gps is unplugged, mended and plugged back in, with only ntp beside it.**

    {"op":"remove","source":"galileo"}
    {"op":"remove","source":"ptp"}
    {"op":"remove","source":"irig"}
    {"op":"delay","source":"gps","ns":60000}
    {"op":"skip","seconds":600}
    {"op":"remove","source":"gps"}
    {"op":"skip","seconds":2}
    {"op":"delay","source":"gps","ns":0}
    {"op":"reconnect","source":"gps"}
    {"op":"skip","seconds":60}

**B. Two orders, with four healthy references.** Delay gps by 60,000 ns, skip 630, follow ntp,
skip 2, follow gps, and skip 30.

**C. A small skew, with no change of source.** Remove galileo, ptp and irig, delay ntp by
1,000,000 ns, skip 600, skew gps by 10,000 ns, and skip 60.

After each, ask for `status`. Then remove all five, skip 3,600 seconds, and ask again.

**The right answer** is a `drift_ppb` within 50 of 1,800. Neither the crystal's rate nor gps's has
changed, and the clock had already learned the drift. NOTES.md says that it's within 50 ns a second
after three minutes on a source, "however vague the others are", and in C the clock has been on gps
for eleven. Before three minutes, as in A and B, it should keep what it had learned.

**The program** gives the rows in bold. Under each is a near miss, which it gets right.

| Case | `drift_ppb` | Error after the holdover |
|-|-|-|
| **A** | **1,315** | **1,747 µs fast** |
| A, with gps left plugged in | 1,799 | 4 µs fast |
| **B** | **2,298** | **1,823 µs late** |
| B, with no order to follow ntp | 1,800 | 30 µs late |
| **C** | **1,633** | **612 µs fast** |
| C, with twice the skew | 1,801 | 16 µs fast |

- Begun at each second of a minute, A and B went wrong 54 times of 60, and C every time.
- In A, delays of 10, 60 and 99 µs did it, by up to 827 ppb, and so did 30 or 300 seconds unplugged.
  In C, skews from 4 to 12 µs did.
- C needs no skew or removal. Delay galileo, ptp and irig by 1 ms, skip 600, delay gps by 16,000 ns
  and skip 60: `drift_ppb` is 1,932.
- The wrong drift lasts a minute while the references answer, but for the whole of a holdover that
  begins in that minute. The stated bound still covers the error.

### A wrong figure in NOTES.md

It says that an hour of holdover after healthy references gives a bound of "about 65 or 83 µs". On a
new server, skip each of 600 to 779 seconds, remove all five and skip 3,600. The bound ran from 65 to
76 µs, and was 65 in just 3 of the 180. The owner asks for no exact figure, so only the note is off.

### More for the owner to decide

README.md or NOTES.md allows these too. I saw them all.

8. **A healthy reference that disagrees doesn't widen the bound.** With gps alone and skewed by a
   second, restart, skip 600, and reconnect galileo. That's a tie. A day later the clock is still a
   second off, states 0.7 ms, and sends leap 0.
9. **One second on a wrong survivor erases the learned drift.** After 600 healthy seconds, leave gps
   alone and skewed by 1,000 ns for one second, and then mend everything. `drift_ppb` is 0 half a
   minute later, and an hour of holdover from there ends 6.5 ms fast. Without the skew, it's 4 µs off.
10. **A clock that was set wrongly stays wrong until it's restarted.** Restart with gps alone and a
    minute fast, skip 2, and mend everything. A day later it's following gps, and is 16.8 seconds
    fast. The bound and leap 3 say so. Should it restart by itself?
11. **A repeated `auto` defeats the dwell.** With a dwell of 60, gps skewed by 500 ns and no order, an
    `auto` each second made 154 changes of source in five minutes.
12. **An unknown field is ignored.** `{"op":"restart","ID":1}`, sent twice, restarts twice.

### What I tried, on the built server

- The learned drift, which isn't proved. After 19,000 random histories, it was within 24 ppb once the
  clock had had three quiet minutes on one source, or 80 on ntp. Another 19,000 looked for what
  spoils a drift that's already learned. Without a skew or a delay, none moved it by 150 ppb.
- `status` against a model after each of 136,000 changes: the order, and each reference's faults and
  error. Also that the crystal reaches the room that was set, and `celsius` as it passes zero.
- 20,000 dates from 1995 to 2058 on both ports, against Python's calendar.
- Real time, with no skips: a dwell running out, a restart, and the rate of correction between ticks.
- Floods of each port with polls, junk and oversized datagrams, and of changes with ids. The other
  port answered within 6 ms, and the clock stayed within 2 µs of the machine's pace. Memory stopped
  at 25 MB, and fell back to 3 MB when it was idle.
- The same id and port from two addresses, and wrong command lines.
