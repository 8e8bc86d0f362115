# Notes

## Open questions
None.

## Rules that must always hold
1. While the clock is in service, every timestamp is later than all that it has given in that boot,
   on either port, allowing for NTP's wrap. That covers an NTP reply's receive and transmit
   timestamps, which a refusal doesn't have.
2. Without a reference, the stated error bound never shrinks, and nor does the dispersion beside an
   NTP timestamp.
3. An order to follow a source that the majority contradicts is refused, with the disagreement
   shown, and changes nothing.
4. The clock never follows a source that the majority contradicts, even one that it was ordered to,
   or one whose dwell isn't over.
5. The true time is within the stated bound, unless most of the references that answered have been
   wrong. Three minutes in which most are right make up for that, even if they're delayed.
6. The clock never jumps while it's in service. It corrects by about half a millisecond a second at
   most.
7. An NTP reply never makes the clock look better than it is. One with leap 0 comes only from a clock
   that's in service and within the limit, and its dispersion is at least the error bound.
8. Only `follow`, `auto` and `restart` change the order, and only `temperature` changes the room.
   Nothing sent to the NTP port can change either, or stage a fault.
9. While most answering references have no fault, the time that they agree on is never vaguer than
   ntp's reading.
10. The clock never leaves a source before its dwell is over just because it now prefers another,
    unless it's ordered to.
11. At a steady temperature, a drift that's been learned rightly stays within 50 ppb of the real one
    through any change of source, and any single step in a reference's time, within the limit that
    README.md gives.
12. A drift that was learned wrongly, or has really changed, comes within 50 ppb after three quiet
    minutes on one source, or 80 on ntp.

## Other rules
- The clock follows a lone survivor, even a wrong one, and states its narrow bound.
- A vague reference may vote for both sides. If gps and galileo are both 20 µs off, ntp agrees with
  them and with the other two. So the clock follows gps, with a bound that covers both sides, and
  accepts an order to.
- In rule 5, half of the references isn't "most", and a vague or delayed one counts as right. So with
  only gps and ntp answering, the bound is ntp's 50 to 75 µs, and not gps's 150 ns.
- In rule 3, a late copy isn't a new order. So its remembered reply can say `ok` even if the
  majority now contradicts the source.
- However large its error bound grows, the clock stays in service and says so.
- Any caller of the JSON port may give orders and stage faults, or hold up the others, NTP clients
  too, with long skips.
- A skew that's smaller than the other references' errors goes unnoticed.
- The error bound covers every time that no majority rules out, and not just what the selected
  source allows. With five healthy references it's about 450 ns. With two, it's the vaguer one's.
- A fault changes the selected source at once, unless the dwell holds the source. After a fault, an
  order or a new dwell, the steering and the error bound follow at the next tick.
- A source that's selected between two ticks is kept for up to a second less than the dwell.
- `auto` chooses afresh even if there's no order to cancel.
- A source that's selected after a restart begins its dwell then, before the clock is in service.
- Until the drift has been measured for a minute, the bound assumes up to 10 parts per million. It
  goes back to that whenever the majority's time jumps.
- The bound allows for whatever drift the references last measured. So in holdover it grows by about
  1.7 µs a second after a minute on ntp alone, and by about 12 µs after one in which most were
  delayed by a millisecond.
- An hour of holdover needn't give an exact bound. After 600 to 779 seconds of healthy references
  it's from 65 to 76 µs, depending on the second in which it begins. At other times, noise can take
  it to about 90.
- In holdover the clock keeps cancelling its learned drift, but stops any correction in progress.
- A restart forgets the order. The references' faults and the temperature stay.
- An NTP reply's receive and transmit timestamps are read in the same instant, so they're a
  nanosecond apart. The limit is compared with the transmit timestamp's bound.
- The NTP port can't be the JSON port. If either can't be opened, neither line is printed.
- Nothing is saved. The true time starts from the machine's date, and ignores later changes to it.
