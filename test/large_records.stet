// Reads back records of sizes that the other tests don't reach: every size up to 100,000 bytes, and
// some of 16 MiB or more, which need all four bytes of a link.
import flightrec { Counts, Recorder, SavedLog }
import random
import /test_support/helpers { check_counts, save_whole }

const swept_sizes = 100_000
const huge_sizes = [0x01_00_00_00, 0x01_02_03_04]
const huge_capacity = 20 << 20

fn store(edit recorder: Recorder, record: [u8]) {
  if recorder.append(record) != :stored { panic("a record of {record.size} bytes was refused") }
}

// Checks that the recorder holds just these records, and has overwritten any others.
fn check(recorder: Recorder, expected: [[u8]]) {
  var held = 0
  for record in recorder.records() {
    written = expected.get(held) else panic("more than {expected.size} records are held")
    (front, back) = record.parts()
    if record.size() != written.size
        or front != written[..front.size]
        or back != written[front.size..] {
      panic("a record of {written.size} bytes has changed")
    }

    held += 1
  }

  if held != expected.size { panic("{held} records are held, and not {expected.size}") }

  offered = recorder.offered
  check_counts(recorder.counts(), Counts { offered, held, overwritten: offered - held, refused: 0 })
}

// Each long record is followed by a spacer, which makes the pair fill the ring but for one byte.
fn check_every_size(noise: [u8]) {
  var recorder = Recorder.new(swept_sizes + 9, percent_after: 0)
  for size in 0..=swept_sizes {
    record = noise[size..2 * size]
    spacer = noise[..swept_sizes - size]
    store(edit recorder, record)
    store(edit recorder, spacer)
    check(recorder, [record, spacer])
  }
}

// The huge record's link starts `before_end` bytes before the end of the ring.
fn check_huge(huge: [u8], before_end: Size, noise: [u8]) {
  var recorder = Recorder.new(huge_capacity, percent_after: 0)
  brief = "wheels".bytes
  store(edit recorder, noise[..huge_capacity - before_end - (4 + brief.size) - 4])
  for record in [brief, huge, brief] { store(edit recorder, record) }
  check(recorder, [brief, huge, brief])
  check_saved(edit recorder, [brief, huge, brief])
}

// The buffer is larger than the log, so that's taken in one piece.
fn check_saved(edit recorder: Recorder, expected: [[u8]]) {
  recorder.freeze()
  log = SavedLog.open(save_whole(edit recorder, buffer_size: huge_capacity + 100))
  if log.records().map(record => record.parts().0) != expected { panic("the saved log differs") }
}

fn main() {
  var rng = random.new(1)
  noise = rng.bytes(huge_capacity)

  check_every_size(noise)
  for size in huge_sizes {
    for before_end in 0..=5 { check_huge(noise[1..1 + size], before_end, noise) }
  }

  Console.print("Every record was intact.")
}
