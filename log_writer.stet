// Writes a frozen ring's log a piece at a time, straight from the ring.
//
// A piece is a window on the log, and gets whatever falls in it of the header, the records and the
// checksum. Between pieces a save keeps its place in the ring, so it never has to search again.

import crc
import ./framing { record_overhead }
import ./history { space_for }
import ./log_format { Contents, Header, checksum_size, header_size }
import ./ring { Bookmark, Reader, Ring }

pub type Save {
  header: Header,  // As it was when the save began, since a frozen recorder still counts refusals.
  size: Size,      // Of the whole log.
  taken: Size = 0,
  checksum: u32 = 0,              // Of the header and the records, as far as they've been taken.
  bookmark: Bookmark,             // The first record that hasn't been taken in full.
  record_at: Size = header_size,  // Where that record's size comes in the log.
  contents: ProofOnly<Contents>,
} where taken <= size
  claim @header.describes(@contents)
  claim @size == @contents.encoding().size and @size <= header_size + (1 << 32) + checksum_size
  claim @checksum == crc.crc32_of(0, @contents.encoding()[..min(@taken, @size - checksum_size)])
  claim @bookmark.remaining <= @header.held
  claim @record_at
    == header_size + space_for(@contents.records[..@header.held - @bookmark.remaining])
  claim @record_at <= max(@taken, header_size)
  claim if @contents.records.get(@header.held - @bookmark.remaining) is some(record) {
    @taken < @record_at + record_overhead + record.size
  }

pub spec fn Save.untaken(self) -> [u8] { @contents.encoding()[@taken..] }

// The save's records are the ring's newest, and its bookmark is good there.
pub spec fn Save.is_of<sector_size>(self, ring: Ring<sector_size>) -> Bool {
  opaque

  ring.has_place(@bookmark) and @contents.records == ring.history.last_items(@header.held)
}

pub fn Save.new<sector_size>(
  header: Header,
  ring: Ring<sector_size>,
  oldest: Bookmark,
  contents: ProofOnly<Contents>,
) -> Save {
  proved require ring.has_place(oldest), header.describes(contents)
  proved require contents.records == ring.history.last_items(oldest.remaining)
  claim result.is_of(ring) and result.untaken() == contents.encoding()

  // The records take up as much of the log as of the ring, since their overhead is the same.
  size = header_size + ring.space_from(oldest) + checksum_size
  Save { header, size, bookmark: oldest, contents }
}

pub fn Save.remaining(self) -> Size { @size - @taken }

// Fills all of `piece` with the log's next bytes.
pub fn Save.fill<sector_size>(edit self, ring: Ring<sector_size>, edit piece: [u8]) {
  require piece.size <= @remaining()
  proved require @is_of(ring)
  claim @is_of(ring)
  claim piece == (old self).untaken()[..piece.size]
  claim @untaken() == (old self).untaken()[piece.size..]
  claim Reader.next.calls.size <= piece.size / record_overhead + 2

  spec records = @contents.records
  spec log = @contents.encoding()
  proof log_format.parts_of_encoding(@contents)
  if @taken < header_size { copy_overlap(edit piece, @taken, @header.encode(), 0) }

  end = @taken + piece.size
  var reader = ring.reader_at(@bookmark)
  while reader.next() is some((front, back)) {
    invariant ring.has_place(@bookmark) and identical(reader, ring.reader_at(@bookmark))
    invariant Reader.next.calls.size == 0
      or @taken + (Reader.next.calls.size - 1) * record_overhead < @record_at <= end

    // The piece is right as far as the bookmark's record.
    invariant @record_at == header_size + space_for(records[..records.size - @bookmark.remaining])
    invariant every i in 0..min(piece.size, @record_at - @taken) { piece[i] == log[@taken + i] }

    spec number = records.size - @bookmark.remaining
    prove front + back == records[number]
    proof log_format.record_in_encoding(@contents, number)
    front_at = @record_at + record_overhead
    back_at = front_at + front.size
    copy_overlap(edit piece, @taken, u32(front.size + back.size).le_bytes(), @record_at)
    copy_overlap(edit piece, @taken, front, front_at)
    copy_overlap(edit piece, @taken, back, back_at)
    prove every i in 0..min(piece.size, back_at + back.size - @taken) {
      piece[i] == log[@taken + i]
    }

    if back_at + back.size > end { break }

    @record_at = back_at + back.size
    @bookmark = reader.bookmark()
  }

  checksum_at = @size - checksum_size
  if @taken < checksum_at {
    // Carrying a checksum on gives that of all the bytes so far.
    proof crc.crc32_of_concatenation(0, log[..@taken], piece.first_items(checksum_at - @taken))
    @checksum = crc.crc32(@checksum, piece.first_items(checksum_at - @taken))
  }

  copy_overlap(edit piece, @taken, @checksum.le_bytes(), checksum_at)
  @taken = end
}

// Copies as much of `part` as falls in `piece`, given where each of them starts in the log.
fn copy_overlap(edit piece: [u8], piece_at: Size, part: [u8], part_at: Size) {
  claim every i, byte in piece {
    byte == (part.get(piece_at + i - part_at) else (old piece)[i])
  }

  start = max(piece_at, part_at)
  end = min(piece_at + piece.size, part_at + part.size)
  if start < end {
    piece[start - piece_at..end - piece_at].copy_from(part[start - part_at..end - part_at])
  }
}
