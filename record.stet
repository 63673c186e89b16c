// What a recorder and an opened log both give out, so that the same code can print either.
part of flightrec

// Every record that was offered is in exactly one of `held`, `overwritten` and `refused`.
pub data Counts { offered: Int, held: Int, overwritten: Int, refused: Int }

// How a claim describes a record: by its `bytes` and `is_after_trigger`.
pub type Entry = history.Entry

// One record, borrowed from the ring or from a saved log.
pub type Record { front: [u8], back: [u8], pub readonly is_after_trigger: Bool }

pub spec fn Record.entry(self) -> Entry {
  Entry { bytes: @front + @back, is_after_trigger: @is_after_trigger }
}

pub fn Record.size(self) -> Int {
  claim never allocates
  claim never panics
  claim terminates
  claim result == @entry().bytes.size

  @front.size + @back.size
}

// Returns a copy of the record, exactly as it was written.
pub fn Record.bytes(self) -> List<u8> {
  claim never panics
  claim terminates
  claim result == @entry().bytes

  concat([@front, @back])
}

// Returns the record in two parts, without copying it. The second part is empty unless the end of
// the ring cuts the record.
pub fn Record.parts(self) -> ([u8], [u8]) {
  claim never allocates
  claim never panics
  claim terminates
  claim result.0 + result.1 == @entry().bytes

  (@front, @back)
}
