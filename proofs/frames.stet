// Where each record's frame lies in the ring's bytes, and why a push leaves the others whole.
part of ring

// The ring's bytes in one line, starting at `from`. From the head, that's oldest to newest.
spec fn unrolled(bytes: [u8], from: Int) -> [u8] {
  require 0 <= from <= bytes.size

  bytes[from..] + bytes[..from]
}

// How far the head has moved since it was at the start of this record's frame.
spec fn age(history: [[u8]], number: Int) -> Int {
  opaque

  require 0 <= number <= history.size
  claim result >= 4 * (history.size - number)
  claim if number == history.size { result == 0 }

  space_for(history[number..])
}

// The size of the record before this one, or 0 for the first.
spec fn size_before(history: [[u8]], number: Int) -> u32 {
  require 0 <= number <= history.size

  if number == 0 { 0 } else { u32.wrap(history[number - 1].size) }
}

spec fn frame_of(history: [[u8]], number: Int) -> [u8] {
  require 0 <= number < history.size

  (size_before(history, number + 1) ^ size_before(history, number)).le_bytes() + history[number]
}

// Each frame that the head hasn't come round to again is as it was written.
spec fn has_frames(line: [u8], history: [[u8]]) -> Bool {
  opaque

  every number in 0..history.size {
    if age(history, number) <= line.size {
      appears_at(line, frame_of(history, number), line.size - age(history, number))
    }
  }
}

proof fn push_adds_to_ages(history: [[u8]], record: [u8]) {
  claim every number in 0..=history.size {
    age(history + [record], number) == age(history, number) + record_overhead + record.size
  }
}

proof fn push_keeps_frames(line: [u8], history: [[u8]], record: [u8]) {
  require has_frames(line, history), record_overhead + record.size <= line.size

  spec frame = frame_of(history + [record], history.size)
  claim has_frames(line[record_overhead + record.size..] + frame, history + [record])

  push_adds_to_ages(history, record)
}
