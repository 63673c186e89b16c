// Saves a full ring of 4 MiB in pieces while records are still being offered, and opens the log.
import flightrec { Counts, Recorder, SavedLog }
import random
import /test_support/helpers { check_counts, lines_of, offer_numbered, save_in_turns, save_whole }

fn check_many_records() {
  var recorder = Recorder.new(4 << 20, percent_after: 25)
  offer_numbered(edit recorder, 1_000_000, size: 12)
  _ = recorder.trigger()
  offer_numbered(edit recorder, 100_000, size: 12)

  var sizes = List<Int>()
  bytes = save_in_turns(edit recorder, 4096, (edit saving, size) => {
    sizes.push(size)
    offer_numbered(edit saving, 1, size: 12)
  })

  if sizes != List.filled(1024, 4096) + [58] { panic("the pieces have the wrong sizes") }

  log = SavedLog.open(bytes)
  counts = Counts { offered: 1_100_000, held: 262_144, overwritten: 803_392, refused: 34_464 }
  check_counts(log.counts(), counts)

  saved = lines_of(log.records())
  if saved != lines_of(recorder.records()) { panic("the log's records aren't the recorder's") }

  marks = List.filled(262_144 - 65_536, false) + List.filled(65_536, true)
  if saved.map(record => record.1) != marks { panic("the trigger has moved") }
}

// If a piece's time depended on the size of its record, this would take hours.
fn check_byte_by_byte() {
  var recorder = Recorder.new(16 << 20, percent_after: 0), rng = random.new(1)
  record = rng.bytes(recorder.max_record_size())
  offer_numbered(edit recorder, 1000, size: 12)
  _ = recorder.append(record)
  recorder.freeze()

  log = SavedLog.open(save_whole(edit recorder, buffer_size: 1))
  if log.records().map(saved => saved.bytes()) != [record] { panic("the long record has changed") }
}

fn main() {
  check_many_records()
  check_byte_by_byte()
  Console.print("Both logs were intact.")
}
