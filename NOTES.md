# Notes

## Rules that must always hold

A recording begins with `new`, or with a `rearm` that returns true. Rules 1 to 7 apply to each
recording by itself, from its start.

1. Whatever survives reads back whole, in order and exactly as written, even where it meets the end
   of the ring.
2. Only the oldest records are lost, and only as many as the new one needs room for.
3. Every record offered is either still held, or counted as overwritten or refused.
4. After a trigger, recording uses no more than its share of the ring, however many more triggers
   come, so the rest is left for what led up to the stop.
5. Unless the program calls `freeze`, a ring never freezes with more than half of its share unused,
   except where under 4 bytes of the share are left.
6. `:too_late` always means that the ring is frozen. Once it is, later writes and triggers can't
   disturb its contents, and only `rearm` thaws it.
7. `was_triggered` is true exactly when some call of `trigger` has returned true.
8. Only a frozen recorder can begin a save. One that's taken to its end opens as exactly the log
   that the recorder held when it began, whatever the pieces' sizes and the calls between them.
9. Giving up returns true just when a save is under way, and ends that save, so the program can then
   save again or rearm. The pieces already taken never open as a log. With no save under way, it
   changes nothing.
10. Neither saving nor giving up a save ever changes the records, counts or phase.
11. Opening never panics, and refuses any log that's been cut short or has one byte changed.
12. Rearming is refused only while recording or saving, and then changes nothing. Otherwise it
    returns true and discards the recording, whether or not that was read or saved.
13. A rearmed recorder answers every later call just as a new one of the same capacity and share
    would, however many times it's been rearmed. So no earlier record is ever read back or counted.
14. Appending, saving, giving up and rearming allocate nothing, and each fits in a control loop:
    - Appending stays quick over tens of millions of records.
    - Beginning a save costs about as much as reading the counts, and a piece takes time in
      proportion to its own size, however large the ring or the record.
    - The time to give up doesn't depend on the size of the ring or the log.
    - Rearming takes under a millisecond for a ring of 256 MiB.
15. Opening takes time and memory in proportion to the bytes given, whatever numbers they state.
16. The package touches no files, and the demo never replaces one.
17. The demo's `show` marks a stop exactly once in a log that was triggered, and never in another.
18. `show` never shows printable text as a reading. A record that's printable from its first byte to
    its last is always shown whole, as an unknown record's text. That goes for the ride's own
    records too, but none is all printable in a ride's first 621 days.

## Other rules

- Records may be empty.
- The share is rounded down to whole bytes.
- A recorder has one owner and no lock, so a program with several writers has to take turns.
- A log that isn't impossible opens even if no recorder would have written it, such as one that has
  overwritten records and holds none.
- The demo's `show` gives each record one line. Printable text is UTF-8 with no control characters
  (such as tabs and line endings), line or paragraph separators, or marks that change its direction.
- The demo exits with 2 for wrong arguments, and with 1 for any other failure, including output that
  it can't write. It says why on standard error. A reader that closes the pipe early, as `head`
  does, ends it quietly, by SIGPIPE.
