// The bytes of a saved log, as README.md gives them: a header, the records and a checksum.

part proofs/encoding

import crc
import ./history { space_for }

pub const magic = "RCFR"
pub const version: u8 = 1
pub const header_size = 54
pub const checksum_size = 4

// Each record comes after its size, which takes this many bytes.
pub const prefix_size = 4

pub type Count = Int where it >= 0

pub data Header {
  was_triggered: Bool,
  capacity: Count,
  share: Count,
  held: Count,
  after_trigger: Count,  // How many of the held records came after the trigger.
  overwritten: Count,
  refused: Count,
}

// All that a log says.
pub spec data Contents {
  was_triggered: Bool,
  capacity: Int,
  share: Int,
  records: List<List<u8>>,
  after_trigger: Int,
  overwritten: Int,
  refused: Int,
}

// The format, for the claims on saving and opening.
pub spec fn Contents.encoding(self) -> [u8] {
  opaque

  claim result.size == header_size + space_for(@records) + checksum_size

  checked = header_for(self) + body_for(@records)
  checked + crc.crc32_of(0, checked).le_bytes()
}

pub spec fn header_for(contents: Contents) -> [u8] {
  opaque

  claim result.size == header_size

  ['R', 'C', 'F', 'R', 1, u8(contents.was_triggered)]
    + u64.wrap(contents.capacity).le_bytes()
    + u64.wrap(contents.share).le_bytes()
    + u64.wrap(contents.records.size).le_bytes()
    + u64.wrap(contents.after_trigger).le_bytes()
    + u64.wrap(contents.overwritten).le_bytes()
    + u64.wrap(contents.refused).le_bytes()
}

pub spec fn body_for(records: [[u8]]) -> [u8] {
  opaque

  claim result.size == space_for(records)

  first = records.first() else return []
  u32.wrap(first.size).le_bytes() + first + body_for(records[1..])
}

pub spec fn Header.describes(self, contents: Contents) -> Bool {
  @was_triggered == contents.was_triggered
    and @capacity == contents.capacity
    and @share == contents.share
    and @held == contents.records.size
    and @after_trigger == contents.after_trigger
    and @overwritten == contents.overwritten
    and @refused == contents.refused
}

pub fn Header.encode(self) -> [u8; header_size] {
  claim every contents: Contents {
    if @describes(contents) { result == header_for(contents) }
  }

  var bytes = [u8(0); header_size]
  bytes[..4].copy_from(magic)
  bytes[4] = version
  bytes[5] = u8(@was_triggered)
  bytes.store_le64(6, u64(@capacity))
  bytes.store_le64(14, u64(@share))
  bytes.store_le64(22, u64(@held))
  bytes.store_le64(30, u64(@after_trigger))
  bytes.store_le64(38, u64(@overwritten))
  bytes.store_le64(46, u64(@refused))
  bytes
}

// Reads what follows the version. It's none if a field has a value that a Header can't hold.
pub fn Header.decode(bytes: [u8]) -> Header? {
  require bytes.size >= header_size

  if bytes[5] > 1 { return none }

  Header {
    was_triggered: bytes[5] == 1,
    capacity: try Count.of(bytes.load_le64(6)),
    share: try Count.of(bytes.load_le64(14)),
    held: try Count.of(bytes.load_le64(22)),
    after_trigger: try Count.of(bytes.load_le64(30)),
    overwritten: try Count.of(bytes.load_le64(38)),
    refused: try Count.of(bytes.load_le64(46)),
  }
}

// It's false if there isn't room for both a header and a checksum.
pub fn has_right_checksum(log: [u8]) -> Bool {
  checksum_at = log.size - checksum_size
  checksum_at >= header_size and log.load_le32(checksum_at) == crc.crc32(0, log[..checksum_at])
}

// The part of a log that has the records.
pub fn body_of(log: [u8]) -> [u8] {
  require log.size >= header_size + checksum_size

  log[header_size..log.size - checksum_size]
}

// Returns the first record and all that follows it, or none if there isn't a whole one.
pub fn cut_record(body: [u8]) -> ([u8], [u8])? {
  end = prefix_size + Int(try body.le32(0))
  if end > body.size { return none }

  (body[prefix_size..end], body[end..])
}

// Returns what follows the first `count` records, or none as soon as the bytes run out.
pub fn skip_records(body: [u8], count: Count) -> [u8]? {
  var rest = body
  for _ in 0..count { rest = (try cut_record(rest)).1 }
  rest
}
