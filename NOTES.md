# Notes

## Open questions

- **What if a record doesn't fit in what's left of the share after a trigger?** The spec doesn't
  say. It's refused, and the ring freezes at once, so the log never skips a long fault report and
  carries on with the wheel speeds behind it. The cost is that one long report can end the
  recording early, so choose a share that's much larger than the longest report.
- **What if the ride goes quiet after the trigger?** The share is measured in bytes, and the
  recorder has no clock, so it would wait. The control program calls `freeze` when it has no more
  to say.

## Rules that must always hold

1. Whatever survives reads back whole, in order and exactly as written, even where it meets the end
   of the ring.
2. Only the oldest records are lost, and only as many as the new one needs room for.
3. Every record offered is either still held, or counted as overwritten or refused.
4. After a trigger, recording uses no more than its share of the ring, however many more triggers
   come, so the rest is left for what led up to the stop.
5. Once the ring is frozen, later writes and triggers can't disturb its contents.
6. Appending allocates nothing, and stays quick over tens of millions of records.

## Other rules

- Records may be empty.
- The share is rounded down to whole bytes. At 100%, the run-on may overwrite all that came before
  the trigger.
- A frozen recorder can't be rearmed. To record again, make a new one.
- Records that are offered to a frozen recorder still add to `offered` and `refused`.
- A recorder has one owner and no lock, so a program with several writers has to take turns.
