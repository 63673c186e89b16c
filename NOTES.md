# Notes

## Open questions

- **Must some of what led up to the trigger always survive?** The run-on gets its whole share first.
  So it may overwrite all of the lead-up if the share is 100%, or if the last record before the
  trigger doesn't fit in the rest of the ring. The alternative is to freeze early to keep that
  record.
- **What if the ride goes quiet after the trigger?** The share is measured in bytes, and the
  recorder has no clock, so it would wait. The control program calls `freeze` when it has no more to
  say. The alternative is a time limit, for which each call would have to be given the time.

## Rules that must always hold

1. Whatever survives reads back whole, in order and exactly as written, even where it meets the end
   of the ring.
2. Only the oldest records are lost, and only as many as the new one needs room for.
3. Every record offered is either still held, or counted as overwritten or refused.
4. After a trigger, recording uses no more than its share of the ring, however many more triggers
   come, so the rest is left for what led up to the stop.
5. Once the ring is frozen, later writes and triggers can't disturb its contents.
6. Appending allocates nothing, and stays quick over tens of millions of records.
7. Unless the program calls `freeze`, a ring never freezes with more than half of its share unused,
   except where under 4 bytes of the share are left.
8. `:too_late` always means that the ring is frozen.
9. A record that's too large for the whole ring is only counted, and never freezes it.
10. `was_triggered` is true exactly when some call of `trigger` has returned true.

## Other rules

- Records may be empty.
- The share is rounded down to whole bytes.
- A frozen recorder can't be rearmed. To record again, make a new one.
- Records that are offered to a frozen recorder still add to `offered` and `refused`. One that's too
  large for the ring is still called `:too_large`, and any other is `:too_late`, however much of the
  share is unused.
- A recorder has one owner and no lock, so a program with several writers has to take turns.
