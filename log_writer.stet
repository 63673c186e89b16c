// Writes a frozen ring's log a piece at a time, straight from the ring.
//
// A piece is a window on the log, and gets whatever falls in it of the header, the records and the
// checksum. Between pieces a save keeps its place in the ring, so it never has to search again.

import crc
import ./framing { record_overhead }
import ./history { space_for }
import ./log_format { Contents, Header, checksum_size, header_size }
import ./ring { Bookmark, Reader, Ring }

pub type Save {
  header: Header,  // As it was when the save began, since a frozen recorder still counts refusals.
  size: Size,      // Of the whole log.
  taken: Size = 0,
  checksum: u32 = 0,              // Of the header and the records, as far as they've been taken.
  bookmark: Bookmark,             // The first record that hasn't been taken in full.
  record_at: Size = header_size,  // Where that record's size comes in the log.
  contents: ProofOnly<Contents>,
} where taken <= size
  claim @header.describes(@contents)
  claim @size == @contents.encoding().size and @size <= header_size + (1 << 32) + checksum_size
  claim @checksum == crc.crc32_of(0, @contents.encoding()[..min(@taken, @size - checksum_size)])
  claim @bookmark.remaining <= @header.held
  claim is_next_record(@contents, @header.held - @bookmark.remaining, @record_at, @taken)

// Record `number` starts at `record_at`, and is the first that isn't all within `taken` bytes.
spec fn is_next_record(contents: Contents, number: Int, record_at: Int, taken: Int) -> Bool {
  require 0 <= number <= contents.records.size

  record_at == header_size + space_for(contents.records[..number])
    and record_at <= max(taken, header_size)
    and if contents.records.get(number) is some(record) {
      taken < record_at + record_overhead + record.size
    }
}

pub spec fn Save.untaken(self) -> [u8] { @contents.encoding()[@taken..] }

// The save's records are the ring's newest, and its bookmark is good there.
pub spec fn Save.is_of<sector_size>(self, ring: Ring<sector_size>) -> Bool {
  opaque

  ring.has_place(@bookmark) and @contents.records == ring.history.last_items(@header.held)
}

pub fn Save.new<sector_size>(
  header: Header,
  ring: Ring<sector_size>,
  oldest: Bookmark,
  contents: ProofOnly<Contents>,
) -> Save {
  proved require ring.has_place(oldest), header.describes(contents)
  proved require contents.records == ring.history.last_items(oldest.remaining)
  claim result.is_of(ring) and result.untaken() == contents.encoding()

  // The records take up as much of the log as of the ring, since their overhead is the same.
  size = header_size + ring.space_from(oldest) + checksum_size
  Save { header, size, bookmark: oldest, contents }
}

pub fn Save.remaining(self) -> Size { @size - @taken }

// Fills all of `piece` with the log's next bytes.
pub fn Save.fill<sector_size>(edit self, ring: Ring<sector_size>, edit piece: [u8]) {
  require piece.size <= @remaining()
  proved require @is_of(ring)
  claim @is_of(ring)
  claim piece == (old self).untaken()[..piece.size]
  claim @untaken() == (old self).untaken()[piece.size..]
  claim Reader.next.calls.size <= piece.size / record_overhead + 2

  @write_header(edit piece)
  (bookmark, record_at) = @write_records(ring, edit piece)
  @checksum = @write_checksum(edit piece)
  @bookmark = bookmark
  @record_at = record_at
  @taken += piece.size
}

// The next piece matches the log, as far as the log's byte `end`.
spec fn Save.is_right_up_to(self, piece: [u8], end: Int) -> Bool {
  require piece.size <= @size - @taken

  every i in 0..min(piece.size, end - @taken) { piece[i] == @contents.encoding()[@taken + i] }
}

// Each of the next three writes whatever falls in the next piece of its own part of the log. They
// leave it to `fill` to move the save on, since its claims only hold between pieces.
fn Save.write_header(self, edit piece: [u8]) {
  proved require piece.size <= @remaining()
  claim @is_right_up_to(piece, header_size)

  if @taken < header_size { copy_overlap(edit piece, @taken, @header.encode(), 0) }
}

// Returns what `bookmark` and `record_at` should be after this piece.
fn Save.write_records<sector_size>(
  self,
  ring: Ring<sector_size>,
  edit piece: [u8],
) -> (Bookmark, Size) {
  proved require piece.size <= @remaining(), @is_of(ring), @is_right_up_to(piece, header_size)
  claim @is_right_up_to(piece, @size - checksum_size)
  claim ring.has_place(result.0) and result.0.remaining <= @header.held
  claim is_next_record(@contents, @header.held - result.0.remaining, result.1, @taken + piece.size)
  claim Reader.next.calls.size <= piece.size / record_overhead + 2

  spec records = @contents.records
  end = @taken + piece.size
  var bookmark = @bookmark, record_at = @record_at, reader = ring.reader_at(@bookmark)
  while reader.next() is some((front, back)) {
    invariant ring.has_place(bookmark) and identical(reader, ring.reader_at(bookmark))
    invariant Reader.next.calls.size == 0
      or @taken + (Reader.next.calls.size - 1) * record_overhead < record_at <= end
    invariant record_at == header_size + space_for(records[..records.size - bookmark.remaining])

    // The piece is right as far as the bookmark's record.
    invariant @is_right_up_to(piece, record_at)

    spec number = records.size - bookmark.remaining
    prove front + back == records[number]  // The ring gives the record that the log has next.
    proof log_format.record_in_encoding(@contents, number)
    record_end = write_record(edit piece, @taken, front, back, record_at)
    prove @is_right_up_to(piece, record_end)  // So the piece is now right one record further.
    if record_end > end { break }

    record_at = record_end
    bookmark = reader.bookmark()
  }

  (bookmark, record_at)
}

// Returns what `checksum` should be after this piece, which already has its header and records.
fn Save.write_checksum(self, edit piece: [u8]) -> u32 {
  proved require piece.size <= @remaining(), @is_right_up_to(piece, @size - checksum_size)
  spec log = @contents.encoding()
  claim @is_right_up_to(piece, @size)
  claim result == crc.crc32_of(0, log[..min(@taken + piece.size, @size - checksum_size)])

  checksum_at = @size - checksum_size
  var checksum = @checksum
  if @taken < checksum_at {
    checked = piece.first_items(checksum_at - @taken)

    // Carrying a checksum on gives that of all the bytes so far.
    proof crc.crc32_of_concatenation(0, log[..@taken], checked)
    checksum = crc.crc32(checksum, checked)
  }

  if @taken + piece.size > checksum_at {
    copy_overlap(edit piece, @taken, checksum.le_bytes(), checksum_at)
  }

  checksum
}

// Copies as much of a record and its size as falls in `piece`. Returns where it ends in the log.
fn write_record(
  edit piece: [u8],
  piece_at: Size,
  front: [u8],
  back: [u8],
  record_at: Size,
) -> Size {
  proved require record_at + record_overhead + front.size + back.size <= header_size + (1 << 32)
  proved require record_at >= header_size

  front_at = record_at + record_overhead
  back_at = front_at + front.size
  size = u32(front.size + back.size)

  // The two tests are only for speed, since `copy_overlap` would find nothing to copy.
  if piece_at < front_at {
    copy_overlap(edit piece, piece_at, size.le_bytes(), record_at)
  }

  copy_overlap(edit piece, piece_at, front, front_at)
  if not back.is_empty() { copy_overlap(edit piece, piece_at, back, back_at) }
  back_at + back.size
}

// Copies as much of `part` as falls in `piece`, given where each of them starts in the log.
fn copy_overlap(edit piece: [u8], piece_at: Size, part: [u8], part_at: Size) {
  claim every i, byte in piece {
    byte == (part.get(piece_at + i - part_at) else (old piece)[i])
  }

  start = max(piece_at, part_at)
  end = min(piece_at + piece.size, part_at + part.size)
  if start < end {
    piece[start - piece_at..end - piece_at].copy_from(part[start - part_at..end - part_at])
  }
}
