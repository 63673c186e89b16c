// Writes a frozen ring's log a piece at a time, straight from the ring.
//
// A piece is a window on the log, and gets whatever falls in it of the header, the records and the
// checksum. Between pieces a save keeps its place in the ring, so it never has to search again.

import crc
import ./log_format { Header, checksum_size, header_size, prefix_size }
import ./ring { Bookmark, Ring }

pub type Save {
  header: Header,  // As it was when the save began, since a frozen recorder still counts refusals.
  size: Size,      // Of the whole log.
  taken: Size = 0,
  checksum: u32 = 0,              // Of the header and the records, as far as they've been taken.
  bookmark: Bookmark,             // The first record that hasn't been taken in full.
  record_at: Size = header_size,  // Where that record's size comes in the log.
} where taken <= size

pub fn Save.new<sector_size>(header: Header, ring: Ring<sector_size>, oldest: Bookmark) -> Save {
  Save { header, size: header_size + ring.space_from(oldest) + checksum_size, bookmark: oldest }
}

pub fn Save.remaining(self) -> Size { @size - @taken }

// Fills all of `piece` with the log's next bytes.
pub fn Save.fill<sector_size>(edit self, ring: Ring<sector_size>, edit piece: [u8]) {
  require piece.size <= @remaining()

  if @taken < header_size { copy_overlap(edit piece, @taken, @header.encode(), 0) }

  end = @taken + piece.size
  var reader = ring.reader_at(@bookmark)
  while reader.next() is some((front, back)) {
    front_at = @record_at + prefix_size
    back_at = front_at + front.size
    copy_overlap(edit piece, @taken, u32(front.size + back.size).le_bytes(), @record_at)
    copy_overlap(edit piece, @taken, front, front_at)
    copy_overlap(edit piece, @taken, back, back_at)
    if back_at + back.size > end { break }

    @record_at = back_at + back.size
    @bookmark = reader.bookmark()
  }

  checksum_at = @size - checksum_size
  if @taken < checksum_at {
    @checksum = crc.crc32(@checksum, piece.first_items(checksum_at - @taken))
  }

  copy_overlap(edit piece, @taken, @checksum.le_bytes(), checksum_at)
  @taken = end
}

// Copies as much of `part` as falls in `piece`, given where each of them starts in the log.
fn copy_overlap(edit piece: [u8], piece_at: Size, part: [u8], part_at: Size) {
  start = max(piece_at, part_at)
  end = min(piece_at + piece.size, part_at + part.size)
  if start < end {
    piece[start - piece_at..end - piece_at].copy_from(part[start - part_at..end - part_at])
  }
}
