// Saves a full ring of 4 MiB in pieces while records are still being offered, and opens the log.
import flightrec { Counts, Recorder, SavedLog }
import random

fn offer(edit recorder: Recorder, count: Int) {
  for _ in 0..count { _ = recorder.append(recorder.offered.zero_pad(12)) }
}

fn check_many_records() {
  var recorder = Recorder.new(4 << 20, percent_after: 25)
  offer(edit recorder, 1_000_000)
  _ = recorder.trigger()
  offer(edit recorder, 100_000)
  if not recorder.begin_save() { panic("the save didn't begin") }

  var buffer = [u8(0); 4096], bytes = List<u8>(), sizes = List<Int>()
  while recorder.save_remaining() > 0 {
    size = recorder.save_piece(edit buffer)
    sizes.push(size)
    bytes.extend(buffer[..size])
    offer(edit recorder, 1)
  }

  if sizes != List.filled(1024, 4096) + [58] { panic("the pieces have the wrong sizes") }

  log = SavedLog.open(bytes)
  counts = Counts { offered: 1_100_000, held: 262_144, overwritten: 803_392, refused: 34_464 }
  if log.counts() != counts { panic("{log.counts()} should be {counts}") }

  saved = log.records().map(record => (record.bytes(), record.is_after_trigger))
  held = recorder.records().map(record => (record.bytes(), record.is_after_trigger))
  if saved != held { panic("the log's records aren't the recorder's") }

  marks = List.filled(262_144 - 65_536, false) + List.filled(65_536, true)
  if saved.map(record => record.1) != marks { panic("the trigger has moved") }
}

// If a piece's time depended on the size of its record, this would take hours.
fn check_byte_by_byte() {
  var recorder = Recorder.new(16 << 20, percent_after: 0), rng = random.new(1)
  record = rng.bytes(recorder.max_record_size())
  offer(edit recorder, 1000)
  _ = recorder.append(record)
  recorder.freeze()
  _ = recorder.begin_save()

  var buffer = [u8(0); 1], bytes = List<u8>()
  while recorder.save_piece(edit buffer) == 1 { bytes.push(buffer[0]) }

  log = SavedLog.open(bytes)
  if log.records().map(saved => saved.bytes()) != [record] { panic("the long record has changed") }
}

fn main() {
  check_many_records()
  check_byte_by_byte()
  Console.print("Both logs were intact.")
}
