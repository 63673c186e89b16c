# Reviews

## 2027-01-06, at eb0125b (a second look)

**One small bug, in the demo. None found in the package.**

### Bugs

1. **The demo exits with 101 when it can't write its output.** Run `tmp/demo save ride.log`, and then
   `tmp/demo show ride.log > /dev/full`, which stands for a full disk. It should exit with 1, since
   NOTES.md says "2 for wrong arguments, and with 1 for any other failure". It printed "The program
   couldn't write its standard output." and exited with 101. No data is lost.

### What I tried

- Read the package's code and the demo's against SPEC.md, the ticket, README.md and NOTES.md.
- A `save` whose write fails, under a file size limit of 0. It exits with 1, and leaves no file.
- File names that aren't UTF-8, including two that differ only in the bad byte. They're kept exactly,
  and aren't mixed up. `-`, and names with a newline or a backslash, are saved as given. An empty
  name and one that ends in a slash are refused with 1.
- Appending in each phase, from an outside program: 10 million records of 8 to 32 bytes each time,
  in 256 MiB. A record took 8 ns when armed, 14 ns when triggered and 4 ns when frozen.
- Copying a recorder in the middle of a save, and then rearming and overwriting the original. The
  copy refused to rearm, and finished the same log, which opened.
- Saving 4 MiB a byte at a time, as 174,759 records and as one. Each took under 0.14 s, and opened.

## 2027-01-06, at 28e1711 (after `rearm` was added)

**No bug found.**

### What I tried

- A separate program that imports the package, against a Python model of README.md's rules. They
  agreed on every answer, including where `parts()` divides a record. That was 1,800 recorders, 10.6
  million appends and 6,598 rearms that succeeded, among triggers, freezes, refused rearms and saves
  that were whole, partial or begun again. Rings had 4 to 200,000 bytes, and records were aimed at
  the ring's end, each 32 KiB of it, and the end and the half of the share.
- 240,000 forged logs with a right checksum, against a Python reader. They agreed on the 63,735 that
  open, and on the reason for each of the rest. Logs that were stored inside a log opened too.
- Four recordings in one ring of 256 MiB. Each rearm took 18 to 25 µs, and memory stayed at 257 MiB.
  Keeping a `Record` across a rearm doesn't compile.
- README.md's first example, the four benches, and slow/largest.stet with its ring of 4 GiB.
- The demo, with files that exist, links, dangling links, folders, odd and long names, a pipe, 20
  saves to one name at once, logs that were cut short or doubled, terminal controls in records,
  records of 256 MiB, and 4 million empty ones.

### For the owner to decide

I saw each of these. None breaks SPEC.md, README.md or NOTES.md, but each could hurt a user.

1. **A save that's abandoned keeps the next stop from being recorded.** Freeze, begin a save, take
   one piece and give up, as on a full disk. `rearm` and `trigger` then return false, and a fault
   report is `:too_late`. The ticket has every frozen recorder rearm, and this is NOTES.md's open
   question. The way out that README.md gives, to take the rest and drop it, cost 65,536 pieces of
   4 KiB and 170 to 620 ms for a full ring of 256 MiB. The ticket was filed over a delay of 57 ms.
   Should there be a call to give up a save?
2. **The demo's `show` doesn't mention a stop that has no records after it.** Take 4 bytes at 0%,
   offer an empty record, trigger and save (the ticket's case 4). `show` prints no EMERGENCY STOP
   line, and its output is the same as for that log with no trigger. The line is also missing for
   65,536 bytes at 5%, with only reports of 4,000 bytes between the trigger and `freeze`. The demo's
   own ride never writes such a log. Should `show` say that there was a trigger?
3. **`show` turns some plain text into readings that were never made.** `Wheel 3 stuck` is shown as
   `181858442.4 s  wheels 1308.8 2947.2 3006.8 2749.1 km/h`, `Main brake failed` as
   `54410684.9 s  brake failed`, and `MAYDAY` as `109499833.7 s  Y`. NOTES.md allows this for records
   of the ride's shape. But that takes in any line of 5 to 255 bytes that begins with `M`, and
   README.md's own example records plain text. Should `show` have a way to print records as they are?
4. **A stray `rearm` can still cost a stop, between the freeze and `begin_save`.** There it returns
   true, and the records are gone unread. The ticket asks for that, but README.md and rule 19 of
   NOTES.md repeat its words that "a stray call can't cost the recording of a stop".

README.md's three limits, which the owner has already settled, behave as it says: a long report can
be lost, the run-on can push out all of the lead-up, and skipped records never freeze the ring.
