# Notes

## Open questions

None.

## Rules that must always hold

A recording begins with `new`, or with a `rearm` that returns true. The rules on records, counts, the
trigger and the share apply to each recording by itself, from its start.

1. Whatever survives reads back whole, in order and exactly as written, even where it meets the end
   of the ring.
2. Only the oldest records are lost, and only as many as the new one needs room for.
3. Every record offered is either still held, or counted as overwritten or refused.
4. After a trigger, recording uses no more than its share of the ring, however many more triggers
   come, so the rest is left for what led up to the stop.
5. Once the ring is frozen, later writes and triggers can't disturb its contents. Only `rearm` thaws
   it.
6. Appending allocates nothing, and stays quick over tens of millions of records.
7. Unless the program calls `freeze`, a ring never freezes with more than half of its share unused,
   except where under 4 bytes of the share are left.
8. `:too_late` always means that the ring is frozen.
9. A record that's too large for the whole ring is only counted, and never freezes it.
10. `was_triggered` is true exactly when some call of `trigger` has returned true in this recording.
11. The run-on gets its whole share, even if that costs all of the lead-up.
12. The recorder has no clock. If the ride goes quiet after a trigger, or offers only records that
    are skipped, it waits for the control program to call `freeze`.
13. Only a frozen recorder can begin a save. One that's taken to its end, and not given up, opens as
    exactly the log that the recorder held when it began, whatever the pieces' sizes and the calls
    between them.
14. Saving never changes the records, counts or phase.
15. Saving allocates nothing. Beginning costs about as much as reading the counts, and a piece takes
    time in proportion to its own size, however large the ring or the record.
16. Opening never panics, and refuses any log that's been cut short or has one byte changed.
17. Opening takes time and memory in proportion to the bytes given, whatever numbers they state.
18. The package touches no files, and the demo never replaces one.
19. Rearming is refused only while recording or saving, and then changes nothing. Otherwise it
    returns true and discards the recording, whether or not that was read or saved.
20. A rearmed recorder answers every later call just as a new one of the same capacity and share
    would, however many times it's been rearmed.
21. No record from before a rearm is ever read back or counted as part of the new recording.
22. Rearming allocates nothing, and takes under a millisecond for a ring of 256 MiB.
23. Giving up returns true just when a save is under way, and ends that save, so the program can
    then save again or rearm. Otherwise it changes nothing.
24. Giving up a save never changes the records, counts or phase, and the pieces already taken from
    it never open as a log.
25. Giving up allocates nothing, and its time doesn't depend on the size of the ring or the log.
26. The demo's `show` marks a stop exactly once in a log that was triggered, and never in another.
27. `show` never shows printable text as a reading. A record that's printable from its first byte to
    its last is always shown whole, as an unknown record's text.

## Other rules

- Records may be empty.
- The share is rounded down to whole bytes.
- Records that are offered to a frozen recorder still add to `offered` and `refused`. One that's too
  large for the ring is still called `:too_large`, and any other is `:too_late`, however much of the
  share is unused.
- A recorder has one owner and no lock, so a program with several writers has to take turns.
- A save is under way from when it begins until its last byte has been taken or it's given up. A
  short piece leaves the rest of the buffer as it was.
- A log opens unless README.md calls it impossible, even if no recorder would have written it, such
  as one that has overwritten records and holds none.
- The demo's `show` gives each record one line. Printable text is UTF-8 with no control characters
  (such as tabs and line endings), line or paragraph separators, or marks that change its direction.
- Rule 27 goes for the ride's own records too, but none is all printable in a ride's first 621 days.
- The demo exits with 2 for wrong arguments, and with 1 for any other failure, including output that
  it can't write. It says why on standard error. A reader that closes the pipe early, as `head`
  does, ends it quietly, by SIGPIPE.
