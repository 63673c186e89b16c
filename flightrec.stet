// A flight recorder: a fixed ring of variable-length records that overwrites the oldest and counts
// what it loses.

pub module

import ./ring { Ring }

// The bytes that each record takes up in the ring, beyond its own.
pub const record_overhead = ring.link_size

// The size of the ring in bytes, from 4 to 4 GiB.
pub type Capacity = ring.Capacity

pub type Recorder { ring: Ring, too_large: Int = 0 } where too_large >= 0

// What became of a record that was offered.
pub type Outcome =
  | stored
  | too_large  // It wouldn't fit even in an empty ring.

// Every record that was offered is in exactly one of `held`, `overwritten` and `refused`.
pub data Counts { offered: Int, held: Int, overwritten: Int, refused: Int }

// Allocates the ring, which is all the memory that the recorder will ever use.
pub fn Recorder.new(capacity: Capacity) -> Recorder { Recorder { ring: Ring.new(capacity) } }

pub fn Recorder.max_record_size(self) -> Size { @ring.capacity() - record_overhead }

// Copies a record into the ring, pushing out as many of the oldest as it needs room for. A record
// that's refused is counted, and pushes out nothing.
pub fn Recorder.append(edit self, record: [u8]) -> Outcome {
  if record.size > @max_record_size() {
    @too_large += 1
    return :too_large
  }

  @ring.push(record)
  :stored
}

// Visits every record that's held, so keep it out of the control loop.
pub fn Recorder.counts(self) -> Counts {
  held = @ring.reader().remaining
  refused = @too_large
  Counts { offered: @ring.pushed + refused, held, overwritten: @ring.pushed - held, refused }
}

// Returns the records that are held, oldest first, without copying them.
pub fn Recorder.records(self) -> Records { Records { reader: @ring.reader() } }

pub type Records { reader: ring.Reader }

pub Records is Iterator {
  fn next(edit self) -> Record? {
    (front, back) = try @reader.next()
    Record { front, back }
  }
}

// One record, borrowed from the ring.
pub type Record { front: [u8], back: [u8] }

pub fn Record.size(self) -> Int { @front.size + @back.size }

// Returns a copy of the record, exactly as it was written.
pub fn Record.bytes(self) -> List<u8> { concat([@front, @back]) }

// Returns the record in two parts, without copying it. The second part is empty unless the end of
// the ring cuts the record.
pub fn Record.parts(self) -> ([u8], [u8]) { (@front, @back) }
