// Fills the largest ring with the largest record, across the ring's end, saves and opens its log,
// gives up another save and rearms it. It needs 12 GiB of memory, so it's kept out of test/.
import flightrec { Counts, Recorder, SavedLog }
import /test_support/helpers { check_counts, save_whole }

// The largest record is skipped while over half of the share is unused, and too late at just half.
fn check_overrun(largest: [u8]) {
  var recorder = Recorder.new(1 << 32, percent_after: 100)
  _ = recorder.trigger()
  _ = recorder.append(largest[..(1 << 31) - 8])
  if recorder.append(largest) != :too_large { panic("the overrun wasn't skipped") }
  if recorder.append("") != :stored { panic("the recording didn't go on") }
  if recorder.append(largest) != :too_late { panic("the overrun didn't freeze the ring") }
}

fn save_and_open(edit recorder: Recorder) -> SavedLog {
  bytes = save_whole(edit recorder)
  if bytes.size != (1 << 32) + 58 { panic("the largest log has another size") }

  SavedLog.open(bytes)
}

fn check_most_records() {
  var recorder = Recorder.new(1 << 32, percent_after: 0)
  for _ in 0..=1 << 30 { _ = recorder.append("") }
  recorder.freeze()

  log = save_and_open(edit recorder)
  check_counts(log.counts(), recorder.counts())
  if log.records().count() != 1 << 30 { panic("the log has lost a record") }
}

fn check_rearmed(edit recorder: Recorder, largest: [u8]) {
  if not recorder.rearm() or not recorder.trigger() { panic("the ring wasn't rearmed") }
  if recorder.records().count() != 0 { panic("an old record is still held") }
  if recorder.append(largest) != :stored { panic("the share wasn't renewed") }

  record = recorder.records().first() else panic("the new record is gone")
  if record.parts().0 != largest { panic("the new record changed") }

  check_counts(recorder.counts(), Counts { offered: 1, held: 1, overwritten: 0, refused: 0 })
}

fn main() {
  check_most_records()

  noise = List.filled_by((1 << 32) - 3, i => u8(i % 251))
  largest = noise[1..]
  check_overrun(largest)

  var recorder = Recorder.new(1 << 32, percent_after: 100)
  if largest.size != recorder.max_record_size() { panic("the largest record has another size") }

  _ = recorder.append("moves the next record off the start of the ring")
  _ = recorder.trigger()
  if recorder.append(noise) != :too_large { panic("one byte too many wasn't refused") }
  if recorder.append(largest) != :stored { panic("the largest record was refused") }
  if recorder.phase != :frozen { panic("the share is spent, but the ring isn't frozen") }

  record = recorder.records().first() else panic("the record is gone")
  (front, back) = record.parts()
  if front != largest[..front.size] or back != largest[front.size..] { panic("the record changed") }

  expected = Counts { offered: 3, held: 1, overwritten: 1, refused: 1 }
  check_counts(recorder.counts(), expected)
  Console.print("Read back {front.size.with_commas()} + {back.size} bytes.")

  log = save_and_open(edit recorder)
  saved = log.records().first() else panic("the log has no record")
  if saved.parts().0 != largest or not saved.is_after_trigger { panic("the saved record changed") }
  if log.share_left != 0 { panic("the log's share isn't spent") }
  check_counts(log.counts(), expected)
  Console.print("Saved and opened them.")

  if not recorder.begin_save() or not recorder.give_up_save() { panic("no save was given up") }
  check_rearmed(edit recorder, noise[..largest.size])
  Console.print("Gave up a save, rearmed the ring, and filled it again.")
}
