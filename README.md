# flightrec

This Stet package is a flight recorder for a roller coaster's control program. The program feeds it
records of any length, from wheel speeds to fault reports, and it keeps the newest in one fixed ring
of bytes and counts those that it loses. At an emergency stop the program triggers it. It then
records a little longer and freezes, so that engineers can see what happened just before and just
after the stop.

## A whole example

This program records a stop, saves its log, opens that log and prints it. To run it, make a project
with `stet new . tool empty`, and add the package with
`stet add PATH/TO/THIS/FOLDER coaster/flightrec`. Put the program in src/main.stet, and type
`stet run`.

```stet
import coaster/flightrec { Recorder, SavedLog }

fn main() {
  // A real ring would be a few megabytes. Half of this one may be filled after the trigger.
  var recorder = Recorder.new(100, percent_after: 50)

  // Record a stop.
  for speed in [98, 101, 104, 83] { _ = recorder.append("wheels at {speed} km/h") }
  _ = recorder.trigger()
  _ = recorder.append("FAULT: bearing seized")
  _ = recorder.append("train at rest")
  recorder.freeze()  // The ride has gone quiet, so don't wait for that half to fill.

  // Save its log. A real program would write one piece to a file on each turn of its loop.
  var buffer = [u8(0); 64], saved = List<u8>()
  if not recorder.begin_save() { panic("only a frozen recorder can be saved") }
  while recorder.save_remaining() > 0 {
    size = recorder.save_piece(edit buffer)
    saved.extend(buffer[..size])
  }

  // Open the log and print it, as any other program could.
  log = SavedLog.open(saved)
  for record in log.records() {
    side = if record.is_after_trigger { "after" } else { "before" }
    Console.print("{side}: {record.bytes().utf8_lossy()}")
  }

  counts = log.counts()
  Console.print("{counts.offered} offered, {counts.held} held, {counts.overwritten} overwritten")
}
```

The two oldest readings were overwritten to make room, so it prints this:

```text
before: wheels at 104 km/h
before: wheels at 83 km/h
after: FAULT: bearing seized
after: train at rest
6 offered, 4 held, 2 overwritten
```

## What you can rely on

These promises are proved, for every size of ring and record:

- The records that survive read back whole, in order and exactly as written. Only the oldest are
  overwritten, and every record offered is counted as held, overwritten or refused.
- After a trigger, recording uses no more than the share of the ring that you chose. Once the ring
  is frozen, only rearming changes its records.
- A save that's taken to its end opens as exactly the log from when it began. A log that's been cut
  short or has one byte changed never opens.
- A rearmed recorder shows nothing of the recording before.
- Appending, saving and rearming allocate nothing. No call panics, unless `new` is given a number
  that's out of range, memory runs out, or `append` is offered its 2^63rd record.

No speed is proved. Where `parts()` divides a record is only tested, and so is the demo.
[What's proved](#whats-proved) and [What's only tested](#whats-only-tested) give the exact terms.

## Recording

`Recorder.new(capacity, percent_after)` allocates a ring of 4 bytes to 4 GiB. `percent_after`, from
0 to 100, sets its *share*, which is how much of it may be filled after a trigger. `new` panics if
either is out of range, so check a number from outside with `Capacity.of(n)` or `Percent.of(n)`,
which return none instead.

`append(bytes)` copies a record in, and pushes out as many of the oldest as it needs room for. A
record takes up its own size plus 4 bytes, in both the ring and the share, and nothing is wasted at
the ring's end. The call returns one of three outcomes:

- `:stored` means that the record is in the ring.
- `:too_large` means that it's over `max_record_size()`, whatever the phase, or that it's too long
  for the share as described below. It's only counted, as refused. It uses none of the share, pushes
  nothing out and leaves no mark in the log where it would have been.
- `:too_late` means that the ring is frozen. Any record that isn't too large for the ring then gets
  this answer, however much of the share is unused, and is still counted as offered and refused.

A recorder begins in the phase `:armed`, and `trigger()` makes it `:triggered`. Only a recording's
first trigger counts, and a later one, or one after a freeze, returns false. The records before the
trigger are the *lead-up*, and those after it are the *run-on*. The ring becomes `:frozen` when the
share has under 4 bytes left, or at once when you call `freeze()`. Until then, a record that fits in
the ring but not in what's left of the share is refused:

- If more than half of the share is unused, it's `:too_large`, and recording goes on.
- If half or less is unused, it's `:too_late`, and the ring freezes.

### Limits

- **A long report can be lost.** One that's too large for the whole ring is only counted, in any
  phase, and never freezes it. After a trigger it also has to fit in what's left of the share, so
  make the share much larger than your longest report.
- **The run-on gets its whole share, even if that costs all of the lead-up.** That can happen if the
  share is 100%, or if the last record before the trigger doesn't fit in the rest of the ring. So
  leave the rest much larger than your longest report too.
- **The recorder has no clock.** If the ride goes quiet after a trigger, or offers only records that
  are skipped as `:too_large`, the ring doesn't freeze until your program calls `freeze`.

## Reading

You can read a recorder in any phase, and its fields cost nothing to read.

| Call or field | What it gives |
|-|-|
| `records()` | It iterates over what's held, oldest first. A record has `size()`, `is_after_trigger`, `bytes()` for a copy, and `parts()` for two slices of the ring itself. |
| `counts()` | It returns `offered`, `held`, `overwritten` and `refused`. The first and the last are also fields. |
| `phase` | It's `:armed`, `:triggered` or `:frozen`. |
| `was_triggered` | It's true once a call of `trigger` has returned true in this recording. So it tells an emergency stop from a ring that was only frozen by hand, even if nothing was stored afterwards. |
| `share`, `share_left` | They're the whole share and its unused part, in bytes. Freezing doesn't clear `share_left`. |

## Saving a log

A frozen recorder gives out its log in pieces, so that the control loop can take one on each turn.
The package touches no files, so where the pieces go is up to you.

- `begin_save()` begins a save, or starts it over. It returns false, and changes nothing, unless the
  ring is frozen.
- `save_piece(edit buffer)` fills a buffer of any size with the next bytes, and returns how many.
  Only the last piece may be short, and it leaves the rest of the buffer as it was.
- `save_remaining()` returns how many bytes remain.

A save is *under way* from when it begins until its last byte has been taken or it's given up. At
any other time, `save_piece` and `save_remaining` return 0. You may make other calls between the
pieces, and the saved counts are those from when the save began.

### Giving up a save

If you can't finish a save, as when the disk is full, call `give_up_save()`. It ends the save and
returns true. The recorder stays frozen, with its records and counts, so you can save again from the
start, or rearm. What you'd already taken is cut short, and won't open. With no save under way, the
call returns false and changes nothing.

## Opening a log

`SavedLog.open(bytes)` reads a log back in any program, or fails with a `BadLog`, whose reasons are
under [The format of a log](#the-format-of-a-log). The log has `records()`, `counts()`, `capacity`,
`share`, `share_left` and `was_triggered`, and can only be read. It keeps the list of bytes that
it's given, or a copy if you still use them, and needs no other memory.

Its records and counts are a `Record` and a `Counts`, like a recorder's, so the same code prints
both. To take either's `records()`, ask for an `Iterator of Record`.

## Rearming

When the ride reopens, call `rearm()` to begin another recording in the same ring. It returns true,
and the recorder is then like a new one of the same capacity and share. It's `:armed` and holds no
records, its four counts are 0, `was_triggered` is false and the whole share is unused. You can do
this any number of times. The old bytes aren't wiped from memory, but no call gives them back.

```stet
if recorder.rearm() {
  _ = recorder.append("gates open")
}
```

`rearm` returns false, and changes nothing, in just two cases:

- The recorder is still `:armed` or `:triggered`.
- A save is under way, so the rest of its log is still in the ring. Finish it or give it up first.

**Otherwise it discards the recording, whether or not that was read or saved.** A program may read a
stop without saving it, so the recorder can't tell whether you're done with one. A `rearm` between
the freeze and `begin_save`, or after giving up a save, returns true, and the records are gone.

## The demo

The program in demo/ records a simulated ride until a wheel bearing seizes, and prints the log:

    stet build demo/main.stet -o tmp/demo && tmp/demo

`tmp/demo save FILE` writes that log to a new file instead, and `tmp/demo show FILE` prints any
saved log. If the log was triggered, an EMERGENCY STOP line comes before the first record from after
the trigger, or after all the records if there's none.

A record that's printable text from its first byte to its last is always shown whole, as an unknown
record's text. Any other is shown as the ride's if it has the ride's shape, and otherwise in hex.
That leaves a limit: another program's record that isn't all printable, and has the ride's shape, is
still shown as the ride's. A tab or a line ending is enough to make a text not printable.

## The format of a log

Numbers are unsigned and little-endian.

| Offset | Bytes | What |
|-|-|-|
| 0 | 4 | The letters `RCFR` |
| 4 | 1 | The version, which is 1 |
| 5 | 1 | `was_triggered`, as 1 or 0 |
| 6 | 8 | The capacity |
| 14 | 8 | The share |
| 22 | 8 | Records held |
| 30 | 8 | How many of those came after the trigger, which are the last ones |
| 38 | 8 | Records overwritten |
| 46 | 8 | Records refused |
| 54 | | Each held record, oldest first: its size in 4 bytes, and then its bytes |
| | 4 | The CRC-32 (gzip's) of all that came before |

Bad bytes give no records, and the first of these reasons that applies:

- `:not_a_log`: they don't begin with `RCFR`.
- `:unknown_version`: they have a version byte, and it isn't 1.
- `:damaged`: the log is cut short, has bytes left over, fails its checksum or is impossible.

A log is impossible just where:

- the trigger's byte is over 1, or is 0 with records after the trigger;
- the capacity is outside 4 bytes to 4 GiB;
- the share exceeds the capacity;
- more records came after the trigger than are held;
- held, overwritten and refused add up to 2^63 or more;
- the records, at their size plus 4 each, exceed the capacity, or those after the trigger exceed the
  share.

The checksum catches accidents. It can't show that nobody has edited a log on purpose.

## Speed

A ride's day is 50 million records through 4 MiB, most of 8 to 32 bytes and some of up to 4,000,
with the counts read after every 100,000. It takes about 0.25 s, or 5 ns a record, in 4.4 MB.

- `append` never reads the records that it overwrites (ring.stet says how), so its time doesn't
  depend on them. It's quickest for records of 8 to 256 bytes, and is inlined into its caller.
- `counts()` and `records()` find the oldest record by walking at most 32 KiB of the ring, which
  takes about 2 µs on that day. They work in any phase, so a status display can call them.
- Besides the ring, a recorder keeps 16 bytes for each 32 KiB of it.
- `begin_save()` makes the same walk as `counts()`. A piece of 4,096 bytes then takes 1 to 10 µs,
  however large the ring or the record. Opening a log of 4 MiB takes up to 4 ms.
- `give_up_save()` only forgets the save's place, so its time doesn't depend on the ring or the log.
- `rearm()` resets those 16 bytes for each 32 KiB, and leaves the ring's own bytes alone. It takes
  up to about 60 µs for a ring of 256 MiB, and about 0.3 ms for a full one of 4 GiB.

To time your own machine on ten such days, on some very different loads, on saving and on rearming:

    stet build bench/day.stet -o tmp/day && time tmp/day
    stet build bench/odd.stet -o tmp/odd && tmp/odd
    stet build bench/save.stet -o tmp/save && tmp/save
    stet build bench/rearm.stet -o tmp/rearm && tmp/rearm

## What's proved

These hold for every size of ring and record, and any order of calls.

### Recording

Within one recording, which begins with `new` or with a `rearm` that returns true:

- `records()` gives the records that `append` called `:stored`: whole, in order and exactly as
  written, even where they meet the end of the ring. That covers `bytes()`, `size()` and the two
  `parts()` joined together.
- Only the oldest are missing, and only as many as have to go for the rest to fit.
- A record is marked `is_after_trigger` exactly when it was stored after the trigger.
- `was_triggered` is true exactly when some call of `trigger` has returned true.
- Nothing that's stored after a trigger is ever overwritten. Nor are the newest records from before
  it, for as far back as they fit in the ring less the share.
- Each record offered is counted exactly once. `held` is the number that `records()` gives,
  `overwritten` is the rest of those stored, and a refused record leaves the ring as it was.
- A record is stored exactly when it fits in the ring, the ring isn't frozen and, after a trigger,
  it fits in what's left of the share.
- The records stored after a trigger, at their size plus 4 each, add up to no more than the share,
  however many triggers follow.
- A refused record is `:too_large` or `:too_late` just as described above, and `:too_late` always
  means that the ring is frozen.
- Unless you call `freeze`, the ring freezes exactly when described above. That's never with more
  than half of the share unused, except where under 4 bytes of it are left.
- After a trigger, records that each take up at most half of the share always freeze the ring, by
  the time that they add up to more than the share.
- Once the ring is frozen, no call but `rearm` thaws it, or changes its records or their marks.
  Records that are offered to it are still counted, as refused.

### Saving, giving up and opening

- A save begins exactly when the ring is frozen, and saving never changes the records, counts or
  phase. Each piece fills the buffer unless fewer bytes remain, and leaves the rest of it alone.
- A save that's taken to its end is in the format above, and opens as exactly the log that the
  recorder held when it began, with the same records, marks, counts, `capacity`, `share`,
  `share_left` and `was_triggered`. The pieces may have any sizes, and any call may come between
  them except `begin_save`, which starts the save over, and `give_up_save`.
- `give_up_save` does just what [Giving up a save](#giving-up-a-save) says, and leaves no bytes to
  take. A new save then gives the whole log, or the recorder can be rearmed and record the next
  stop.
- The pieces that were taken from a save that's given up, joined together, never open as a log.
- Bytes open exactly when they're a possible log in that format, and any others are refused for the
  reason given above. A log that's been cut short or has one byte changed never opens.

### Rearming

- `rearm` is refused in just the two cases above, and then changes nothing.
- A rearmed recorder answers every later call just as a new one of the same capacity and share
  would. That covers the calls' results, a save's pieces, the records, their marks, the counts and
  the fields, but not where `parts()` divides a record.
- After a rearm, only records that were offered since are read back or counted.

### Work, memory and panics

No limit on time is proved.

- To find the oldest record, `counts()`, `records()` and `begin_save()` read at most 8,192 records'
  sizes, each within 32 KiB of where the next record will go.
- `save_piece` never repeats that search, and visits at most one record for every 4 bytes of its
  buffer, and two more. Opening visits at most one record for every 2 bytes given.
- `give_up_save` doesn't walk the records, or write out the rest of the log.
- Of the package's own calls, only `new` and `bytes()` allocate, apart from any copy that's made to
  pass `open` its bytes.
- Every call ends, and so does each step through the records. None panics, unless `new` is given a
  capacity or a percentage that's out of range, memory runs out, or `append` is offered its 2^63rd
  record.

### Where the proofs are

The claims are in flightrec.stet and the parts that it names. history.stet and log_format.stet
define the words that they use, so read those too. proved.stet follows whole rides and saves through
the public calls. The proofs assume that nothing outside Stet changes the recorder's memory, and
that Stet's own CRC-32 keeps its claims.

## What's only tested

- It's only tested where `parts()` divides a record, that the second part is empty unless the end of
  the ring cuts it, and that a rearmed recorder divides its records where a new one would.
- It's only tested that rearming a ring of 256 MiB takes under a millisecond, with or without giving
  up a save first, as the quickest of five tries.
- The demo's ride, its record format, its printed log, its `save` and `show`, and its exit codes are
  only tested. So it isn't proved that `show` marks a stop exactly when there was one, or that it
  never shows printable text as a reading.

The tests also try the proved rules on running code. They compare the recorder with a plain list,
try every position of the wrap in small rings, and read back every size up to 100,000 bytes and some
of 16 MiB or more. They check the counts throughout a run of 50 million records, and every byte that
survives it. They compare saved logs with known bytes, and open damaged and forged ones. They make
several recordings in one ring, of up to 256 MiB.
slow/largest.stet, which the gate doesn't run, tries the largest ring, record and log, and rearms
it.

The times and the memory under Speed are only measured by hand, so nothing fails if appending,
saving, opening or rearming gets a few times slower.

Stet won't release a program that says `must not panic` and calls `records()`, since it doesn't use
the package's claims to prove that line. `must only panic explicitly` works.

## Working on the package

`stet prove --thorough` proves the claims, and `stet test --thorough --scripts` runs the tests.

| Where | What's there |
|-|-|
| flightrec.stet | It has the recorder, its rules and the calls that record. The other calls are in its parts: record.stet, reading.stet, saving.stet, opening.stet and rearming.stet. |
| ring.stet, copying.stet | They keep the records in the ring. |
| log_format.stet, log_writer.stet | They define a log's bytes, and write them in pieces. |
| framing.stet | It has the 4 bytes that a record takes up in both the ring and a log. |
| proofs/ | It has the lemmas. |
| test/api/ | Its tests see only what a user does, and include the plain model. A module's own tests are beside it. |
| test/, slow/ | Their scripts run built programs, mostly at full size. |
| test_support/ | It has the helpers that tests and scripts share. |
